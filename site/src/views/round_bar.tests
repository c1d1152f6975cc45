import test_tabs { BrowserTab, css, open_blank_tab, open_tab, role }
import ../helpers { go_to_round, open_and_send, open_morning, scoreboard, shown_round }
import ../rules/rounds { Round }
import ../rules/samples { first_draft, round_one_answer }
import ../rules/strip { send }
import ../words/phrases { clock }

with test_tabs

const refusal = "A round is a whole number from 1 to 999."

test "a first visit is in round 1, and every page of the book says so" {
  tab = open_tab("/")
  for page in 0..12 {
    open_morning(tab, page)
    expect shown_round(tab) == "Round 1"
  }
}

// The page runs as JavaScript and this test doesn't, so it also shows that the two deal alike.
fn check_mornings(tab: BrowserTab, number: RoundNumber, is_sent: Bool) {
  expect shown_round(tab) == "Round {number}"
  for at, morning in Round.of(number).mornings {
    open_morning(tab, at + 1)
    tab.click("Ask the baker for a hint")
    expect tab.texts(css("hgroup > *, details p"))
      == ["{at + 1}. {morning.title}", morning.forecast, morning.hint]
    panels = if is_sent { send(first_draft, morning).panels } else { [] }
    expect tab.texts(css(".comic time")) == panels.map(panel => clock(panel.time))
    expect tab.count(css(".frame.sky-{morning.weather.name}")) == max(1, panels.size)
  }
}

test "a round is the same on coming back to it, after a reload, and in another browser" {
  set_time_limit(120s)
  tab = open_tab("/")
  go_to_round(tab, "42")
  tab.click("Send Pim out")
  first_strip = tab.texts(css(".comic li"))
  go_to_round(tab, "7")
  check_mornings(tab, 7, is_sent: false)
  go_to_round(tab, "42")
  tab.click("Send Pim out")
  check_mornings(tab, 42, is_sent: true)

  tab.reload()
  friend = open_tab("/", browser: "friend")
  go_to_round(friend, "42")
  for other in [tab, friend] {
    other.click("Send Pim out")
    expect other.texts(css(".comic li")) == first_strip
    check_mornings(other, 42, is_sent: true)
  }
}

test "anything but a round's number is refused, and neither that nor the open round changes a thing" {
  tab = open_tab("/")
  go_to_round(tab, "42")
  tab.click("Send Pim out")
  before = (tab.texts(css(".comic li")), scoreboard(tab), tab.stored(:local, "rounds"))
  for typed in ["0", "1000", "-3", "2.5", "butter", ""] {
    for (text, is_refused) in [(typed, true), ("42", false)] {
      go_to_round(tab, text)
      expect tab.is_visible(refusal) == is_refused and shown_round(tab) == "Round 42"
      expect (tab.texts(css(".comic li")), scoreboard(tab), tab.stored(:local, "rounds")) == before
    }
  }

  go_to_round(tab, "butter")
  tab.click("Next round")
  expect shown_round(tab) == "Round 43" and not tab.is_visible(refusal)
}

test "the keys go on to the next round, until there's none" {
  tab = open_tab("/")
  go_to_round(tab, "998")
  for key in ["tab", "tab", "enter"] { tab.press(key) }
  expect shown_round(tab) == "Round 999" and tab.is_disabled("Next round")
}

test "a new round keeps the errand and Undo, and nothing that came of the old one" {
  tab = open_and_send(round_one_answer)
  open_morning(tab, 3)
  tab.click(role(:button, "Never mind"))
  expect tab.is_visible("Send him again")
  tab.click("Next round")
  expect shown_round(tab) == "Round 2" and tab.is_visible("38 cards")
  expect scoreboard(tab) == "" and not tab.is_visible("Send him again")

  // The errand is now just as it was sent, but that was in another round.
  tab.click("Undo")
  expect shown_round(tab) == "Round 2" and tab.is_visible("37 cards")
  expect tab.count(css(".verdict, .untried, .culprit, .comic, .stamp, .tally")) == 0
  tab.click("Account")
  expect tab.count(css(".totals")) == 0
  tab.click("Send Pim out")
  expect 0 < tab.count(css(".leaf-tab.grade-perfect")) <= 7
}

test "a new round has no culprit to find, and its hint is folded away" {
  tab = open_and_send(first_draft)
  open_morning(tab, 2)
  tab.click("Ask the baker for a hint")
  expect tab.count(css(".absurd button")) == 3 and tab.is_visible(css("details p"))
  tab.click("Next round")
  expect tab.count(css(".absurd button, .culprit")) == 0 and not tab.is_visible(css("details p"))
}

test "Ctrl+Z and Delete in the round's field leave the errand alone" {
  tab = open_tab("/")
  tab.click(role(:button, "Knock"))
  tab.type("Go to round", "12")
  for key in ["backspace", "delete", "ctrl+z"] { tab.press_in("Go to round", key) }
  expect tab.is_visible("8 cards")
}

test "on a phone, a finger can choose a round" {
  tab = open_blank_tab()
  tab.add_touch_screen()
  tab.resize(320, 640)
  tab.visit("/")
  tab.type("Go to round", "1000")
  tab.tap("Go")
  expect tab.is_visible(refusal) and not tab.overflows_horizontally(css("html"))
  tab.type("Go to round", "998")
  tab.tap("Go")
  tab.tap("Next round")
  expect shown_round(tab) == "Round 999" and not tab.overflows_horizontally(css("html"))
}
