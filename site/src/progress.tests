import random
import test_tabs { BrowserTab, css, open_blank_tab, open_tab, role }
import ./helpers {
  copy_answer, cut_in_half, errand_notice, first_shape, go_to_round, pick, scoreboard, shape,
  shown_round, slip,
}
import ./rules/rounds { Round }

with test_tabs

const ten_stars = "★★★★★★★★★★"
const no_record = "No record yet"

fn record(tab: BrowserTab) -> Text { tab.texts(css(".round i")).join("") }

fn listed(tab: BrowserTab) -> List<Text> {
  tab.click("Account")
  tab.texts(css(".records li"))
}

fn add_shrug(tab: BrowserTab) { tab.click(role(:button, "Never mind")) }

fn remove(tab: BrowserTab, id: Int) {
  tab.click(slip(id))
  tab.click("Remove")
}

// This is tall enough to show all of round 1's answer.
fn open_tall() -> BrowserTab {
  tab = open_tab("/")
  tab.resize(1280, 2000)
  tab
}

// Wins a round with one card more than its answer, and returns how the account should list that.
fn win(tab: BrowserTab, number: RoundNumber) -> Text {
  go_to_round(tab, "{number}")
  copy_answer(tab)
  add_shrug(tab)
  tab.click("Send Pim out")
  "Round {number}: {Round.of(number).answer.cards.size + 1} cards"
}

const knock_at_dairy = 15

test "the record is the fewest cards that have won, and the baker's own errand doesn't count" {
  set_time_limit(120s)
  tab = open_tall()
  expect record(tab) == no_record and listed(tab).is_empty()
  copy_answer(tab)
  tab.click("Send Pim out")
  expect scoreboard(tab) == ten_stars and tab.texts(css(".totals dd"))[2] == "11"
  times = tab.texts(css(".butter-time"))
  expect (times[0], times[9]) == ("7:45", "9:40") and record(tab) == no_record

  add_shrug(tab)
  expect record(tab) == no_record
  tab.click("Send Pim out")
  expect record(tab) == "Record: 38 cards"
  for id in [38, knock_at_dairy] { remove(tab, id) }
  tab.click("Send him again")
  expect record(tab) == "Record: 36 cards"
  for _ in 0..2 { add_shrug(tab) }
  tab.click("Send Pim out")
  expect scoreboard(tab) == ten_stars and record(tab) == "Record: 36 cards"

  pick(tab, "More", "Clear all the cards")
  tab.click("Clear them")
  tab.click("Send Pim out")
  tab.reload()
  expect record(tab) == "Record: 36 cards" and listed(tab) == ["Round 1: 36 cards"]
}

test "an errand that won one round sets no record in the next, until it wins there" {
  tab = open_tab("/")
  first = win(tab, 1)
  tab.click("Next round")
  expect record(tab) == no_record
  tab.click("Send Pim out")
  expect record(tab) == no_record and listed(tab) == [first]
}

test "the account lists the records from the lowest round, and each leads to its round" {
  set_time_limit(120s)
  tab = open_tab("/")
  var lines = List<Text>()
  numbers: List<RoundNumber> = [999, 2, 42]
  for number in numbers {
    go_to_round(tab, "{number}")
    copy_answer(tab)
    tab.click("Send Pim out")
    expect scoreboard(tab) == ten_stars and record(tab) == no_record
    lines.push(win(tab, number))
    expect record(tab) == "Record: {Round.of(number).answer.cards.size + 1} cards"
  }

  expect listed(tab) == [lines[1], lines[2], lines[0]]
  tab.click(lines[2])
  expect shown_round(tab) == "Round 42" and scoreboard(tab) == ten_stars
  tab.click(lines[0])
  expect shown_round(tab) == "Round 999" and scoreboard(tab) == ""
  tab.click(lines[2])
  tab.reload()
  expect shown_round(tab) == "Round 42" and listed(tab) == [lines[1], lines[2], lines[0]]
}

test "a reload opens the round last chosen, but an open tab keeps its own" {
  (one, two) = (open_tab("/"), open_tab("/"))
  go_to_round(two, "5")
  one.click("Send Pim out")
  go_to_round(one, "1")
  expect shown_round(one) == "Round 1" and scoreboard(one) == "★✗✗✗✗✗✗✗✗✗"
  one.reload()
  expect shown_round(one) == "Round 5"
}

test "two tabs keep their own rounds, and each other's records" {
  set_time_limit(120s)
  (one, two) = (open_tall(), open_tab("/"))
  copy_answer(one)
  remove(one, knock_at_dairy)
  one.click("Send Pim out")
  both = ["Round 1: 36 cards", win(two, 2)]
  expect shown_round(one) == "Round 1" and scoreboard(one) == ten_stars and listed(one) == both
  for tab in [one, two] {
    tab.reload()
    expect shown_round(tab) == "Round 2" and listed(tab) == both
  }
}

fn saved_rounds(last_chosen: Str, fewest: Str) -> Text {
  `{"last_chosen":` + last_chosen + `,"records":{"fewest":[` + fewest + "]}}"
}

test "a tab that missed another's records neither loses them nor makes them worse" {
  tab = open_tab("/")
  tab.store(:local, "rounds", saved_rounds("7", "[7,50],[1,30]"), is_heard: false)
  if each(false, true) { _ = win(tab, 1) } else { tab.click("Next round") }
  tab.reload()
  expect listed(tab) == ["Round 1: 30 cards", "Round 7: 50 cards"]
}

test "when another tab's save lands on top of a win at the same moment, both records last" {
  tab = open_tab("/")
  own = win(tab, 1)

  // The other tab read the records before this win was saved.
  tab.store(:local, "rounds", saved_rounds("7", each("[7,50]", "[7,50],[1,40]")))
  tab.reload()
  expect shown_round(tab) == "Round 7" and listed(tab) == [own, "Round 7: 50 cards"]
}

const rounds_notice = "The saved rounds and records couldn’t be read."

fn notices(tab: BrowserTab) -> List<Text> { tab.texts(css(".unreadable")) }

test "an errand that was saved before there were rounds opens in round 1" {
  tab = open_blank_tab()
  saved = `{"errand":[{"id":1,"face":{"group":"do_all"}},`
    + `{"id":2,"parent":1,"face":{"order":{"go":"pond"}}},{"id":3,"face":{"order":"knock"}}]}`
  tab.store(:local, "errand", saved)
  tab.visit("/")
  expect shown_round(tab) == "Round 1" and record(tab) == no_record and notices(tab).is_empty()
  expect tab.texts(css(".slip .words")) == ["Do all of these", "Go to the pond", "Knock"]
}

test "an earlier version's save opens with its notice of damage, until he's sent" {
  tab = open_blank_tab()
  tab.store(:local, "rounds", `{"last_chosen":7,"records":{"fewest":[[7,50]]},"was_damaged":true}`)
  tab.visit("/")
  expect shown_round(tab) == "Round 7" and record(tab) == "Record: 50 cards"
  expect notices(tab) == [rounds_notice]
  tab.click("Send Pim out")
  tab.reload()
  expect shown_round(tab) == "Round 7" and record(tab) == "Record: 50 cards"
  expect notices(tab).is_empty()
}

test "a damaged errand costs neither the round nor a record" {
  tab = open_tab("/")
  line = win(tab, 42)
  cut_in_half(tab, "errand")
  tab.reload()
  expect shape(tab) == first_shape and notices(tab) == [errand_notice]
  expect shown_round(tab) == "Round 42" and listed(tab) == [line]
}

test "damaged rounds and records start afresh, with the errand whole and a notice until he's sent" {
  tab = open_tab("/")
  _ = win(tab, 42)
  cards = shape(tab)
  cut_in_half(tab, "rounds")
  tab.reload()
  expect shown_round(tab) == "Round 1" and record(tab) == no_record and listed(tab).is_empty()
  expect shape(tab) == cards and notices(tab) == [rounds_notice]
  tab.click("Send Pim out")
  expect notices(tab).is_empty()
  tab.reload()
  expect shape(tab) == cards and notices(tab).is_empty()
}

test "the notice outlasts an edit, a new round and a reload, but not a sending, even a lost one" {
  set_time_limit(120s)
  (changes_round, is_full) = each((false, false), (false, true), (true, false), (true, true))
  tab = open_tab("/")
  tab.store(:local, "rounds", "damaged")
  tab.reload()
  add_shrug(tab)
  tab.set_storage_full(is_full)
  if changes_round { tab.click("Next round") }
  if not is_full { tab.reload() }
  expect notices(tab) == [rounds_notice]
  expect shown_round(tab) == if changes_round { "Round 2" } else { "Round 1" }
  for button in ["Send Pim out", "Next round"] {
    tab.click(button)
    expect notices(tab).is_empty()
  }
}

test "a round or a record that can't be is damage too" {
  set_time_limit(120s)
  tab = open_tab("/")
  damaged: List<Text> = ["", "null", `{}`, `{"last_chosen":7}`]
    + ["0", "1000", "2.5"].map(round => saved_rounds(round, "[7,50]"))
    + ["[0,50]", "[1000,50]", "[7,0]", "[7,100]", "[7]"].map(pair => saved_rounds("7", pair))
  for text in damaged {
    tab.store(:local, "rounds", text)
    tab.reload()
    expect notices(tab) == [rounds_notice] and shown_round(tab) == "Round 1"
    expect listed(tab).is_empty()
  }
}

test "a tab that had read the records before they were damaged says so, and saves them again" {
  tab = open_tab("/")
  line = win(tab, 1)
  tab.store(:local, "rounds", "damaged", is_heard: each(false, true))
  tab.click("Next round")
  expect notices(tab) == [rounds_notice]
  tab.reload()
  expect shown_round(tab) == "Round 2" and listed(tab) == [line]
}

test "with no room to save, the round and the records last until there is" {
  set_time_limit(120s)
  tab = open_tab("/")
  first = win(tab, 1)
  tab.set_storage_full(true)
  second = win(tab, 2)
  tab.click("Next round")
  expect shown_round(tab) == "Round 3" and listed(tab) == [first, second]
  tab.set_storage_full(false)
  tab.click("Next round")
  tab.reload()
  expect shown_round(tab) == "Round 4" and listed(tab) == [first, second]
}

test "a sending mends damage for every tab, and ends the notice there" {
  set_time_limit(120s)
  (one, two) = (open_tab("/"), open_tab("/"))
  for is_chosen_first in [false, true, false] {
    one.store(:local, "rounds", "damaged")
    if is_chosen_first { one.click("Next round") }
    expect notices(one) == [rounds_notice] and notices(two) == [rounds_notice]
    two.click("Send Pim out")
    expect notices(one).is_empty() and notices(two).is_empty()
  }
}

test "a sending mends a save that's damaged again while its notice is up" {
  tab = open_tab("/")
  tab.store(:local, "rounds", "damaged")
  tab.click("Next round")
  tab.store(:local, "rounds", "damaged again")
  tab.click("Send Pim out")
  tab.reload()
  expect notices(tab).is_empty() and shown_round(tab) == "Round 2"
}

test "an open tab saves its records again when a second tab starts afresh after damage" {
  set_time_limit(120s)
  one = open_tab("/")
  line = win(one, 1)
  one.reload()
  cut_in_half(one, "rounds")
  two = open_tab("/")
  two.click("Next round")
  expect record(one) == "Record: 38 cards" and listed(two) == [line]
  for tab in [one, two] {
    tab.reload()
    expect listed(tab) == ["Round 1: 38 cards"] and notices(tab) == [rounds_notice]
    expect shown_round(tab) == "Round 2"
  }

  two.click("Send Pim out")
  expect notices(one).is_empty() and notices(two).is_empty()
}

test "an erased save is no damage, and stays empty until a tab with the records sends Pim" {
  set_time_limit(120s)
  one = open_tab("/")
  _ = win(one, 1)
  one.store(:local, "rounds", none)
  two = open_tab("/")
  expect record(one) == "Record: 38 cards" and record(two) == no_record
  expect notices(one).is_empty() and notices(two).is_empty()
  one.click("Send Pim out")
  expect record(one) == "Record: 38 cards" and record(two) == "Record: 38 cards"
}

// Reads the records off a tab that has the account open.
fn shown_records(tab: BrowserTab) -> Map<Int, Int> {
  var fewest = Map<Int, Int>()
  for line in tab.texts(css(".records li")) {
    [round, cards] = line.replace(":", "").words().list().filter_map(word => word.to_int())
      else panic("no record in {line}")
    fewest[round] = cards
  }

  fewest
}

fn has_as_good(later: Map<Int, Int>, earlier: Map<Int, Int>) -> Bool {
  earlier.all((round, cards) => later.get(round) is some(now) and now <= cards)
}

test "whatever becomes of the save, an open tab keeps its records, and the next save has them" {
  set_time_limit(120s)
  var rng = random.new(each(0..6))
  tabs = [open_tab("/"), open_tab("/")]
  for tab in tabs { tab.click("Account") }
  for _ in 0..20 {
    at = rng.below(2)
    tab = tabs[at]
    var had = tabs.map(shown_records)
    is_heard = rng.below(2) == 0
    match rng.below(8) {
      0 | 1 => tab.store(:local, "rounds", "damaged", is_heard: is_heard)
      2 => tab.store(:local, "rounds", none, is_heard: is_heard)
      3 | 4 => {
        // A third tab knows of just one record.
        text = saved_rounds("1", "[{1 + rng.below(4)},{30 + rng.below(9)}]")
        tab.store(:local, "rounds", text, is_heard: is_heard)
      }
      5 => {
        tab.reload()
        tab.click("Account")
        had[at] = Map()
      }
      else => {
        tab.click("Next round")
        newcomer = open_tab("/")
        newcomer.click("Account")
        expect has_as_good(shown_records(newcomer), had[at])
        newcomer.close()
      }
    }

    for which, open in tabs { expect has_as_good(shown_records(open), had[which]) }
  }

  had = tabs.map(shown_records)
  go_to_round(tabs[rng.below(2)], "999")
  for tab in tabs {
    tab.reload()
    tab.click("Account")
    expect had.all(earlier => has_as_good(shown_records(tab), earlier))
  }
}
