import test_tabs { css, open_tab, role }
import ../helpers { go_to_round, open_and_send, open_morning, pick, scoreboard, shape, slip }
import ../rules/helpers as rule_helpers { butter_run }

with test_tabs

// This is README.md's example, step for step.
test "a knock and a fallback to the dairy mend round 1's second morning" {
  tab = open_tab("/")
  tab.click(slip(3))
  expect tab.is_visible("Add after “Go to Mrs. Pell’s cottage”")
  tab.click(role(:button, "Knock"))
  tab.click(slip(1))
  tab.click(role(:button, "Do all of these"))
  expect tab.is_visible("Add inside “Do all of these”")
  pick(tab, "Go to…", "the dairy")
  pick(tab, "Swap…", "the eggs for butter")
  expect shape(tab) == "1 -2 --3 --8 --4 --5 -9 --10 --11 6 7"

  tab.click("Send Pim out")
  expect scoreboard(tab) == "★★✗✗✗✗✗✗✗✗"
  expect tab.count(css(".comic [data-place=dairy]")) == 0
  open_morning(tab, 2)
  expect tab.texts(css(".stamp")) == ["Butter at 7:45"]
  expect tab.texts(css(".obeying")) == [
    "Go to Mrs. Pell’s cottage",
    "Knock",
    "or else Go to the dairy",
    "Swap the eggs for butter",
    "Go to the bakery",
    "Hand over the butter",
  ]
}

test "a card can be added at the end, and its blank changed" {
  tab = open_tab("/")
  tab.click(slip(3))
  tab.click("or at the end")
  pick(tab, "Go to…", "the green")
  pick(tab, "Change…", "the pond")
  expect shape(tab) == "1 -2 --3 --4 --5 6 7 8"
  tab.click("Send Pim out")
  expect tab.texts(css(".stamp")) == ["Butter at 7:35, 1 absurdity"]
  expect tab.texts(css(".absurd mark")) == ["Go to the pond"]
  expect scoreboard(tab) == "?!✗✗✗✗✗✗✗✗✗"
}

test "a group can be changed to the other kind" {
  tab = open_tab("/")
  tab.click(slip(2))
  pick(tab, "Change…", "Try these until one works")
  expect tab.texts(slip(5)) == ["or else Borrow the butter"]
}

test "a card that's added to a folded group is shown" {
  tab = open_tab("/")
  tab.click(slip(2))
  tab.press("left")
  expect shape(tab) == "1 -2 6 7"
  tab.click(role(:button, "Knock"))
  expect shape(tab) == "1 -2 --3 --4 --5 --8 6 7"
}

test "the deck runs out at 99 cards, and the deepest errand can still be sent" {
  set_time_limit(120s)
  groups = List.filled_by(98, at => {
    parent: Text = if at == 0 { "null" } else { "{at}" }
    `{"face":{"group":"do_all"},"id":` + "{at + 1}" + `,"parent":` + parent + "}"
  })

  tab = open_tab("/")
  tab.store(:local, "errand", `{"errand":[` + groups.join(",") + "]}")
  tab.click(role(:button, "Knock"))
  expect tab.is_visible("The baker has only 99 cards.") and tab.is_disabled(role(:button, "Knock"))
  tab.click("Send Pim out")
  expect tab.is_visible("You work here, Pim.")
}

test "a group that was left empty is highlighted, with a reason that agrees with its mark" {
  tab = open_tab("/")
  tab.click(slip(3))
  tab.click(role(:button, "Try these until one works"))
  tab.click("Send Pim out")
  expect tab.texts(css(".blame mark")) == ["Try these until one works"]
  expect tab.texts(css(".blame mark + p"))
    == ["This failed, and there was nothing left to fall back on."]
  expect tab.attribute(css(".culprit"), "data-card") == "8"
  expect tab.texts(css(".culprit .verdict")) == ["✗"]
}

test "the card that's highlighted can be an earlier one than he was obeying" {
  tab = open_tab("/")
  tab.click(slip(5))
  pick(tab, "Go to…", "the parsonage")
  pick(tab, "Borrow…", "the goat")
  tab.click("Send Pim out")
  expect tab.texts(css(".absurd .obeying")) == ["Go to the bakery"]
  expect tab.texts(css(".absurd mark")) == ["Borrow the goat"]
  expect tab.texts(css(".comic .verdict")).join("") == "✓✓✓✓✓✓✗"
  expect tab.texts(css(".loans li"))
    == ["Butter to Mrs. Pell (inside the goat)", "Goat to Parson Quill (with Pim)"]
}

test "the Wait card says that it lasts until a note's time, and the comic shows that it does" {
  tab = open_and_send(butter_run(:dairy, [:knock, :wait], [:swap(:eggs)]))
  tab.click(slip(4))
  expect tab.texts(css(".card-tools p")) == [
    "He waits up to an hour, or till the time on this door’s note if he has knocked. "
      + "Fails if nobody is free by then.",
  ]

  go_to_round(tab, "42")
  tab.click("Send Pim out")
  open_morning(tab, 2)
  expect tab.texts(css(".stamp")) == ["Butter at 8:50"]
  expect tab.texts(css(".comic time")).join(" ") == "7:00 7:10 7:15 8:30 8:30 8:35 8:45 8:50 8:50"
  expect tab.texts(css(".comic .verdict")).join("") == "✓✗✓✓✓✓"
  expect tab.is_visible("75 minutes later, Farmer Dunn appears.")
  expect tab.is_visible("A note said that Farmer Dunn would be back at 8:30.")
  tab.click("Ask the baker for a hint")
  expect tab.has_text(css("details p"), "until 8:30, so knock at the dairy to read the note.")
}
