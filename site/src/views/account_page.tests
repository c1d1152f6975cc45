import test_tabs { css, open_tab }
import ../helpers { copy_answer, open_and_send, open_morning, pick, scoreboard, slip }
import ../rules/errand { Errand }
import ../rules/helpers as rule_helpers { one_of }
import ../rules/plan { Order }
import ../rules/samples { write_out }

with test_tabs

test "there's no account until Pim has been out" {
  tab = open_tab("/")
  tab.click("Account")
  expect tab.is_visible("The baker will draw up the account once you’ve sent Pim out.")
}

test "the first draft's account has every loan, wherever the thing was left" {
  tab = open_tab("/")
  tab.click("Send Pim out")
  tab.click("Account")
  expect tab.texts(css(".loans li")) == [
    "Butter to Mrs. Pell (with the baker)",
    "Bowl to Mrs. Pell (left at the cottage)",
    "Nothing",
    "Nothing",
    "Bowl to Mrs. Pell (left at the cottage)",
    "Nothing",
    "Bowl to Mrs. Pell (left at the cottage)",
    "Nothing",
    "Bowl to Mrs. Pell (left by the pond)",
    "Bowl to Mrs. Pell (left at the cottage)",
  ]
  expect tab.texts(css(".absurdities")).join(" ") == "0 3 1 1 3 1 3 1 1 3"
  expect tab.texts(css(".butter-time"))[..2] == ["7:35", "None"]
  expect tab.texts(css(".totals dd")) == ["1 of 10", "17", "6", "7"]
  expect tab.count(css(".finale [data-thing=butter]")) == 1
}

test "the account of a win still has the loans" {
  tab = open_tab("/")
  copy_answer(tab)
  tab.click("Send Pim out")
  expect scoreboard(tab) == "★★★★★★★★★★"
  open_morning(tab, 10)
  tab.click("See the final account")

  // He borrows on every morning but the second and fourth, and on three Mrs. Pell is in town.
  expect tab.texts(css(".totals dd")) == ["10 of 10", "0", "11", "37"]
  expect tab.texts(css(".loans li"))[10..]
    == ["Bowl to Mrs. Pell (with Pim)", "Eggs to Parson Quill (with Farmer Dunn)"]
  expect tab.has_text(css(".finale"), "Ten mornings of butter, and no nonsense!")
}

test "an errand with no cards can be sent, and clearing it can be undone" {
  tab = open_tab("/")
  pick(tab, "More", "Clear all the cards")
  tab.click("Send Pim out")
  expect tab.count(css(".comic li")) == 2
  tab.click("Account")
  expect tab.texts(css(".totals dd")) == ["0 of 10", "0", "10", "0"]
  tab.click("Undo")
  expect tab.is_visible("7 cards")
}

test "the baker's challenge can be met, since waiting makes the knock at the dairy needless" {
  tab = open_tab("/")
  tab.resize(1280, 1600)
  copy_answer(tab)
  tab.click(slip(15))
  tab.click("Remove")
  tab.click("Account")
  tab.click("Send Pim out")
  expect tab.has_text(css(".finale"), "Flawless, and shorter than my own 37 cards.")
  tab.click("7. Market Day")
  expect tab.texts(css(".stamp")) == ["Butter at 7:55"]
  expect tab.is_visible("A note said that Mrs. Pell was on the green.")
}

test "butter every morning isn't a win if there was nonsense too" {
  tab = open_tab("/")
  copy_answer(tab)
  pick(tab, "Go to…", "the bakery")
  tab.click("Account")
  tab.click("Send Pim out")
  expect tab.texts(css(".totals dd")) == ["10 of 10", "10", "11", "38"]
  expect tab.has_text(css(".finale"), "If only the neighbors would stop laughing.")
}

// He tries the dairy, and then the cottage, where he has these ways to be let in.
fn dairy_then_cottage(tries: [Order]) -> Errand {
  write_out([
    :try_each([
      :all([:card(:go(:dairy)), one_of([:knock, :wait]), :card(:swap(:eggs))]),
      :all([
        :card(:go(:cottage)),
        one_of(tries),
        :card(:hand_over(:named(:bowl))),
        :card(:borrow(:butter)),
      ]),
    ]),
    :card(:go(:bakery)),
    :card(:hand_over(:named(:butter))),
  ])
}

test "the baker's verdict changes after no mornings of butter, and after four" {
  (errand, buttered, verdict) = each(
    (write_out([]), "0 of 10", "“Ten mornings of dry bread. I don’t blame the boy.”"),
    (
      dairy_then_cottage([:knock, :help]),
      "4 of 10",
      "“Some butter is better than none, I suppose.”",
    ),
    (
      dairy_then_cottage([:knock, :help, :find(:pell)]),
      "5 of 10",
      "“We’re getting somewhere. But I bake every day.”",
    ),
  )
  tab = open_and_send(errand)
  tab.click("Account")
  expect tab.texts(css(".totals dd"))[0] == buttered and tab.texts(css(".finale p")) == [verdict]
}
