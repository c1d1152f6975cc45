import test_tabs { BrowserTab, css, open_tab, role }
import ./helpers { copy_answer, saved_text }

with test_tabs

fn count(tab: BrowserTab) -> Text { tab.texts(css(".card-count")).join("") }

fn add_two_cards(tab: BrowserTab) {
  for card in ["Knock", "Lend a hand"] { tab.click(role(:button, card)) }
}

test "Undo brings my errand back from behind another tab's edits" {
  set_time_limit(120s)
  (one, two) = (open_tab("/"), open_tab("/"))
  add_two_cards(one)
  mine = one.texts(css(".slip"))
  copy_answer(one)
  two.click(role(:button, "Never mind"))
  two.click("Undo")
  for cards in ["38 cards", "37 cards", "9 cards"] {
    expect one.is_enabled("Undo")
    one.click("Undo")
    expect count(one) == cards and count(two) == cards
  }

  expect one.texts(css(".slip")) == mine and two.texts(css(".slip")) == mine
  two.click("Undo")
  expect count(one) == "37 cards" and count(two) == "37 cards"
}

test "Undo brings my errand back after a clearing of the desk that this tab missed" {
  tab = open_tab("/")
  add_two_cards(tab)
  tab.store(:local, "errand", saved_text(Errand()), is_heard: false)
  tab.click(role(:button, "Knock"))
  expect count(tab) == "0 cards" and tab.is_enabled("Undo")
  for (button, cards) in [("Undo", "9 cards"), ("Redo", "0 cards"), ("Undo", "9 cards")] {
    tab.click(button)
    expect count(tab) == cards
  }

  // The Knock that was dropped left no step.
  tab.click("Undo")
  expect count(tab) == "8 cards"
}
