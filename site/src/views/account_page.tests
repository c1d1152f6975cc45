import test_tabs { css, in_row, open_tab }
import ../helpers {
  ask_for_answer, copy_answer, open_and_send, open_morning, pick, scoreboard, shape, slip,
}
import ../rules/errand { Errand }
import ../rules/helpers as rule_helpers { one_of }
import ../rules/plan { Order, Ware }
import ../rules/samples { write_out }

with test_tabs

test "there's no account until Pim has been out" {
  tab = open_tab("/")
  tab.click("Account")
  expect tab.is_visible("The baker will draw up the account once you’ve sent Pim out.")
}

test "the first draft's account has every loan, wherever the thing was left" {
  tab = open_tab("/")
  tab.click("Send Pim out")
  tab.click("Account")
  expect tab.texts(css(".loans li")) == [
    "Butter to Mrs. Pell (with the baker)",
    "Bowl to Mrs. Pell (left at the cottage)",
    "Nothing",
    "Nothing",
    "Bowl to Mrs. Pell (left at the cottage)",
    "Nothing",
    "Bowl to Mrs. Pell (left at the cottage)",
    "Nothing",
    "Bowl to Mrs. Pell (left by the pond)",
    "Bowl to Mrs. Pell (left at the cottage)",
  ]
  expect tab.texts(css(".absurdities")).join(" ") == "0 3 1 1 3 1 3 1 1 3"
  expect tab.texts(css(".butter-time"))[..2] == ["7:35", "None"]
  expect tab.texts(css(".totals dd")) == ["1 of 10", "17", "6", "7"]
  expect tab.count(css(".finale [data-thing=butter]")) == 1
}

test "a morning with three loans has all three in its tally and in the account" {
  tab = open_and_send(write_out([
    :card(:go(:parsonage)), :card(:borrow(:goat)), :card(:borrow(:spectacles)),
  ]))
  owed: List<Text> = [
    "Bowl to Mrs. Pell (with Pim)",
    "Goat to Parson Quill (with Pim)",
    "Spectacles to Parson Quill (with Pim)",
  ]
  expect tab.texts(css(".tally .loans li")) == owed
  tab.click("Account")
  expect tab.texts(in_row("1. An Ordinary Day", css(".loans li"))) == owed

  // The bowl is always owed. The parson lends on six mornings, when he has both goat and
  // spectacles.
  expect tab.count(css(".loans li")) == 22 and tab.texts(css(".totals dd"))[2] == "22"
}

test "spectacles that were left on the green are in the tally and in the account" {
  tab = open_and_send(write_out([
    :card(:go(:parsonage)),
    :card(:borrow(:spectacles)),
    :card(:go(:green)),
    :card(:hand_over(:named(:spectacles))),
  ]))
  expect tab.texts(css(".whereabouts li")) == [
    "Mrs. Pell’s butter with Mrs. Pell",
    "The dairy’s butter with Farmer Dunn",
    "The bakery’s eggs with Pim",
    "The blue bowl with Pim",
    "The goat with Parson Quill",
    "The spectacles left on the green",
  ]
  tab.click("Account")
  expect tab.texts(in_row("1. An Ordinary Day", css(".loans li")))
    == ["Bowl to Mrs. Pell (with Pim)", "Spectacles to Parson Quill (left on the green)"]
}

test "the baker's errand wins, and its account still has the loans" {
  tab = open_tab("/")
  copy_answer(tab)
  tab.click("Send Pim out")
  expect scoreboard(tab) == "★★★★★★★★★★"
  open_morning(tab, 10)
  tab.click("See the final account")

  // He borrows on every morning but the second and fourth, and on three Mrs. Pell is in town.
  expect tab.texts(css(".totals dd")) == ["10 of 10", "0", "11", "37"]
  expect tab.texts(css(".loans li"))[10..]
    == ["Bowl to Mrs. Pell (with Pim)", "Eggs to Parson Quill (with Farmer Dunn)"]
  expect tab.has_text(css(".finale"), "Ten mornings of butter, and no nonsense!")
}

test "declining the answer leaves the errand alone" {
  tab = open_tab("/")
  ask_for_answer(tab)
  tab.press("escape")
  expect shape(tab) == "1 -2 --3 --4 --5 6 7"
}

test "an errand with no cards can be sent, and clearing it can be undone" {
  tab = open_tab("/")
  pick(tab, "More", "Clear all the cards")
  tab.click("Send Pim out")
  expect tab.count(css(".comic li")) == 2
  tab.click("Account")
  expect tab.texts(css(".totals dd")) == ["0 of 10", "0", "10", "0"]
  tab.click("Undo")
  expect tab.is_visible("7 cards")
}

test "a morning's tally has each object once, and only what Pim came across" {
  tab = open_tab("/")
  open_morning(tab, 6)
  tab.click("Send Pim out")
  expect tab.texts(css(".whereabouts li")) == [
    "The parson’s butter with Parson Quill",
    "The bakery’s eggs with Pim",
    "The blue bowl with Mrs. Pell",
    "The goat left at the dairy",
    "The spectacles with Parson Quill",
  ]
  expect tab.texts(css(".facts li"))
    == ["He saw that the baker was at the bakery.", "He saw that Mrs. Pell was at the cottage."]
}

test "a tally doesn't end by saying that the goat has gone, once he has put her back" {
  goat = Ware.named(:goat)
  tab = open_and_send(write_out([
    :card(:go(:cottage)),
    :card(:fetch(goat)),
    :card(:hand_over(goat)),
  ]))
  open_morning(tab, 2)
  expect tab.texts(css(".facts li")).last() == "He saw that the goat was at the cottage."
}

test "the baker's challenge can be met, since waiting makes the knock at the dairy needless" {
  tab = open_tab("/")
  tab.resize(1280, 1600)
  copy_answer(tab)
  tab.click(slip(15))
  tab.click("Remove")
  tab.click("Account")
  tab.click("Send Pim out")
  expect tab.has_text(css(".finale"), "Flawless, and shorter than my own 37 cards.")
  tab.click("7. Market Day")
  expect tab.texts(css(".stamp")) == ["Butter at 7:55"]
  expect tab.is_visible("A note said that Mrs. Pell was on the green.")
}

test "butter every morning isn't a win if there was nonsense too" {
  tab = open_tab("/")
  copy_answer(tab)
  pick(tab, "Go to…", "the bakery")
  tab.click("Account")
  tab.click("Send Pim out")
  expect tab.texts(css(".totals dd")) == ["10 of 10", "10", "11", "38"]
  expect tab.has_text(css(".finale"), "If only the neighbors would stop laughing.")
}

// He tries the dairy, and then the cottage, where he has these ways to be let in.
fn dairy_then_cottage(tries: [Order]) -> Errand {
  write_out([
    :try_each([
      :all([:card(:go(:dairy)), one_of([:knock, :wait]), :card(:swap(:eggs))]),
      :all([
        :card(:go(:cottage)),
        one_of(tries),
        :card(:hand_over(:named(:bowl))),
        :card(:borrow(:butter)),
      ]),
    ]),
    :card(:go(:bakery)),
    :card(:hand_over(:named(:butter))),
  ])
}

test "the baker's verdict changes after no mornings of butter, and after four" {
  (errand, buttered, verdict) = each(
    (write_out([]), "0 of 10", "“Ten mornings of dry bread. I don’t blame the boy.”"),
    (
      dairy_then_cottage([:knock, :help]),
      "4 of 10",
      "“Some butter is better than none, I suppose.”",
    ),
    (
      dairy_then_cottage([:knock, :help, :find(:pell)]),
      "5 of 10",
      "“We’re getting somewhere. But I bake every day.”",
    ),
  )
  tab = open_and_send(errand)
  tab.click("Account")
  expect tab.texts(css(".totals dd"))[0] == buttered and tab.texts(css(".finale p")) == [verdict]
}
