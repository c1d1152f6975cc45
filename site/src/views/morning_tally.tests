import test_tabs { css, in_row, open_tab }
import ../helpers { open_and_send, open_morning }
import ../rules/plan { Ware }
import ../rules/samples { write_out }

with test_tabs

test "a morning's tally has each object once, and only what Pim came across" {
  tab = open_tab("/")
  open_morning(tab, 6)
  tab.click("Send Pim out")
  expect tab.texts(css(".whereabouts li")) == [
    "The parson’s butter with Parson Quill",
    "The bakery’s eggs with Pim",
    "The blue bowl with Mrs. Pell",
    "The goat left at the dairy",
    "The spectacles with Parson Quill",
  ]
  expect tab.texts(css(".facts li"))
    == ["He saw that the baker was at the bakery.", "He saw that Mrs. Pell was at the cottage."]
}

test "a tally doesn't end by saying that the goat has gone, once he has put her back" {
  goat = Ware.named(:goat)
  tab = open_and_send(write_out([
    :card(:go(:cottage)),
    :card(:fetch(goat)),
    :card(:hand_over(goat)),
  ]))
  open_morning(tab, 2)
  expect tab.texts(css(".facts li")).last() == "He saw that the goat was at the cottage."
}

test "a morning with three loans has all three in its tally and in the account" {
  tab = open_and_send(write_out([
    :card(:go(:parsonage)), :card(:borrow(:goat)), :card(:borrow(:spectacles)),
  ]))
  owed: List<Text> = [
    "Bowl to Mrs. Pell (with Pim)",
    "Goat to Parson Quill (with Pim)",
    "Spectacles to Parson Quill (with Pim)",
  ]
  expect tab.texts(css(".tally .loans li")) == owed
  tab.click("Account")
  expect tab.texts(in_row("1. An Ordinary Day", css(".loans li"))) == owed

  // The bowl is always owed. The parson lends on six mornings, when he has both goat and
  // spectacles.
  expect tab.count(css(".loans li")) == 22 and tab.texts(css(".totals dd"))[2] == "22"
}

test "spectacles that were left on the green are in the tally and in the account" {
  tab = open_and_send(write_out([
    :card(:go(:parsonage)),
    :card(:borrow(:spectacles)),
    :card(:go(:green)),
    :card(:hand_over(:named(:spectacles))),
  ]))
  expect tab.texts(css(".whereabouts li")) == [
    "Mrs. Pell’s butter with Mrs. Pell",
    "The dairy’s butter with Farmer Dunn",
    "The bakery’s eggs with Pim",
    "The blue bowl with Pim",
    "The goat with Parson Quill",
    "The spectacles left on the green",
  ]
  tab.click("Account")
  expect tab.texts(in_row("1. An Ordinary Day", css(".loans li")))
    == ["Bowl to Mrs. Pell (with Pim)", "Spectacles to Parson Quill (left on the green)"]
}
