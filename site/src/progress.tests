import test_tabs { BrowserTab, css, open_tab, role }
import ./helpers { copy_answer, go_to_round, open_round, pick, scoreboard, slip }
import ./rules/rounds { Round }

with test_tabs

const ten_stars = "★★★★★★★★★★"
const no_record = "No record yet"

fn record(tab: BrowserTab) -> Text { tab.texts(css(".round i")).join("") }

fn listed(tab: BrowserTab) -> List<Text> {
  tab.click("Account")
  tab.texts(css(".records li"))
}

fn add_shrug(tab: BrowserTab) { tab.click(role(:button, "Never mind")) }

fn remove(tab: BrowserTab, id: Int) {
  tab.click(slip(id))
  tab.click("Remove")
}

// This is tall enough to show all of the baker's errand.
fn open_tall() -> BrowserTab {
  tab = open_tab("/")
  tab.resize(1280, 2000)
  tab
}

// Wins a round with one card more than its answer, and returns how the account should list that.
fn win(tab: BrowserTab, number: RoundNumber) -> Text {
  go_to_round(tab, "{number}")
  copy_answer(tab)
  add_shrug(tab)
  tab.click("Send Pim out")
  "Round {number}: {Round.of(number).answer.cards.size + 1} cards"
}

const knock_at_dairy = 15

test "the record is the fewest cards that have won, and the baker's own errand doesn't count" {
  set_time_limit(120s)
  tab = open_tall()
  expect record(tab) == no_record and listed(tab).is_empty()
  copy_answer(tab)
  tab.click("Send Pim out")
  expect scoreboard(tab) == ten_stars and tab.texts(css(".totals dd"))[2] == "11"
  times = tab.texts(css(".butter-time"))
  expect (times[0], times[9]) == ("7:45", "9:40") and record(tab) == no_record

  add_shrug(tab)
  expect record(tab) == no_record
  tab.click("Send Pim out")
  expect record(tab) == "Record: 38 cards"
  for id in [38, knock_at_dairy] { remove(tab, id) }
  tab.click("Send him again")
  expect record(tab) == "Record: 36 cards"
  for _ in 0..2 { add_shrug(tab) }
  tab.click("Send Pim out")
  expect scoreboard(tab) == ten_stars and record(tab) == "Record: 36 cards"

  pick(tab, "More", "Clear all the cards")
  tab.click("Clear them")
  tab.click("Send Pim out")
  tab.reload()
  expect record(tab) == "Record: 36 cards" and listed(tab) == ["Round 1: 36 cards"]
}

test "an errand that won one round sets no record in the next, until it wins there" {
  tab = open_tab("/")
  first = win(tab, 1)
  tab.click("Next round")
  expect record(tab) == no_record
  tab.click("Send Pim out")
  expect record(tab) == no_record and listed(tab) == [first]
}

test "the account lists the records from the lowest round, and each leads to its round" {
  set_time_limit(120s)
  tab = open_tab("/")
  var lines = List<Text>()
  numbers: List<RoundNumber> = [999, 2, 42]
  for number in numbers {
    go_to_round(tab, "{number}")
    copy_answer(tab)
    tab.click("Send Pim out")
    expect scoreboard(tab) == ten_stars and record(tab) == no_record
    lines.push(win(tab, number))
    expect record(tab) == "Record: {Round.of(number).answer.cards.size + 1} cards"
  }

  expect listed(tab) == [lines[1], lines[2], lines[0]]
  tab.click(lines[2])
  expect open_round(tab) == "Round 42" and scoreboard(tab) == ten_stars
  tab.click(lines[0])
  expect open_round(tab) == "Round 999" and scoreboard(tab) == ""
  tab.click(lines[2])
  tab.reload()
  expect open_round(tab) == "Round 42" and listed(tab) == [lines[1], lines[2], lines[0]]
}

test "two tabs keep their own rounds, and each other's records" {
  set_time_limit(120s)
  (one, two) = (open_tall(), open_tab("/"))
  copy_answer(one)
  remove(one, knock_at_dairy)
  one.click("Send Pim out")
  both = ["Round 1: 36 cards", win(two, 2)]
  expect open_round(one) == "Round 1" and scoreboard(one) == ten_stars and listed(one) == both
  for tab in [one, two] {
    tab.reload()
    expect open_round(tab) == "Round 2" and listed(tab) == both
  }
}

fn saved_rounds(last_chosen: Str, fewest: Str) -> Text {
  `{"last_chosen":` + last_chosen + `,"records":{"fewest":[` + fewest + "]}}"
}

test "a tab that missed another's records neither loses them nor makes them worse" {
  tab = open_tab("/")
  tab.store(:local, "rounds", saved_rounds("7", "[7,50],[1,30]"), is_heard: false)
  if each(false, true) { _ = win(tab, 1) } else { tab.click("Next round") }
  tab.reload()
  expect listed(tab) == ["Round 1: 30 cards", "Round 7: 50 cards"]
}

test "when another tab's save lands on top of a win at the same moment, both records last" {
  tab = open_tab("/")
  own = win(tab, 1)

  // The other tab read the records before this win was saved.
  tab.store(:local, "rounds", saved_rounds("7", each("[7,50]", "[7,50],[1,40]")))
  tab.reload()
  expect open_round(tab) == "Round 7" and listed(tab) == [own, "Round 7: 50 cards"]
}
