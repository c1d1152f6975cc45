// No claim says what a view draws, so these read the page back and compare it with the rules.
import random
import test_tabs { BrowserTab, css, in_row }
import ../helpers { go_to_round, open_and_send, open_morning, shape }
import ../rules/errand { Errand }
import ../rules/helpers as drafts { Draft, Part, Trip, in_order, morning_of, one_of }
import ../rules/plan { Order }
import ../rules/round_one { round_one_mornings }
import ../rules/rounds { Round }
import ../rules/samples { round_one_answer, write_out }
import ../rules/strip { Strip, send }
import ../rules/village { Item, Kind, Person, Place }
import ../words/follies { explanation }
import ../words/phrases { capitalized, card_text, clock, fact_text, loan_text, spot_text }
import ../words/script { Line, script_of }

with test_tabs

// A run takes seconds in Chromium, so each morning gets one shuffle of these trips.
test "the page shows all that came of a rambling errand" {
  set_time_limit(120s)
  index = each(0..10)
  var trips: List<Trip> = [
    :bowl_for_butter,
    :eggs_for_butter,
    :borrow_from_parson(:spectacles),
    :call_at(:pond),
    :call_at(:parsonage),
    :leave_at(:green, :spectacles),
    :fetch_with_goat(:butter),
    :do_favor,
    :deliver,
  ]
  var rng = random.new(index)
  rng.shuffle(edit trips)
  parts = trips.map(trip => Part.trip(trip))
  check_page(Draft { first: parts[..6], last: parts[6..] }.errand(), index)
}

test "the page shows all of the longest morning of round 1's answer" {
  check_page(round_one_answer, 9)
}

test "the page shows eight loans, where one thing is owed to two people" {
  var orders: List<Order> = [:go(:cottage), :hand_over(:named(:bowl)), :borrow(:butter)]
  orders += [:hand_over(:named(:eggs)), :borrow(:eggs), :borrow(:bowl), :go(:parsonage)]
  for kind in [Kind.bowl, :eggs, :butter] { orders += [:hand_over(:named(kind)), :borrow(kind)] }
  orders += [:borrow(:goat), :borrow(:spectacles)]
  errand = in_order(orders)
  expect send(errand, morning_of(1, 1)).goods.loans.size == 8
  check_page(errand, 0)
}

test "the pictures show who and what was dealt to each place" {
  set_time_limit(120s)
  tour: List<Place> = [:cottage, :dairy, :parsonage, :green, :pond]
  tab = open_and_send(in_order(tour.map(place => Order.go(place))))
  go_to_round(tab, "42")
  tab.click("Send Pim out")
  for index, morning in Round.of(42).mornings {
    open_morning(tab, index + 1)
    goods = morning.troubles.goods_at_dawn()
    for at, place in tour {
      panel = ".comic li:nth-child({at + 2}):has([data-place={place.name}])"
      there =
        Person.all.filter(it => morning.troubles.place_of(it, 7 * 60 + 10 * (at + 1)) == place)
      expect tab.count(css("{panel} [data-person]:not([data-person=pim])")) == there.size
      expect there.all(person => tab.count(css("{panel} [data-person={person.name}]")) == 1)
      for item in [Item.baker_eggs, :bowl, :goat, :spectacles] {
        spot = goods.spot_of(item)
        is_worn = item == :spectacles and spot == :kept_by(:quill) and there.has(:quill)
        is_shown = is_worn or spot == :carried or spot == :lying(place)
        expect tab.count(css("{panel} [data-thing={item.kind.name}]"))
          == if is_shown { 1 } else { 0 }
      }
    }
  }
}

test "the parson, whom Pim is said to have seen come home, is drawn" {
  call = one_of([:knock, :ask_news, :shrug])
  tab = open_and_send(write_out([:card(:go(:parsonage)), call, :card(:go(:bakery))]))
  tab.click("Next round")
  tab.click("Send Pim out")
  expect tab.texts(css(".facts li")).has("He saw that Parson Quill was at the parsonage.")
  drawn = ".comic li:has([data-person=quill]):has([data-place=parsonage])"
  expect tab.texts(css("{drawn} time")) == ["7:30"]
  expect tab.texts(css("{drawn} .caption"))
    == ["While he waits for an answer, Parson Quill comes home."]
  expect tab.texts(css("{drawn} .verdict")) == ["✗"]
  expect tab.texts(css(".absurd mark")) == ["Ask for news"]
}

test "a Wait for the parson, who came home during the card before, is just his greeting" {
  tab = open_and_send(write_out([
    :card(:go(:parsonage)),
    one_of([:knock, :borrow(:eggs), :wait]),
    :card(:borrow(:eggs)),
    :card(:go(:dairy)),
    :card(:swap(:eggs)),
    :card(:go(:bakery)),
    :card(:hand_over(:named(:butter))),
  ]))
  tab.click("Next round")
  tab.click("Send Pim out")
  (homecoming, wait) = (".comic li:nth-child(5)", ".comic li:nth-child(6)")
  expect tab.texts(css("{homecoming} :is(.frame p, time, .obeying, .verdict)"))
    == ["While he waits for an answer, Parson Quill comes home.", "7:30", "Borrow the eggs", "✗"]
  expect tab.texts(css("{wait} :is(.frame p, time, .obeying, .verdict)"))
    == ["Pim: Good morning!", "Bless you, it is.", "7:30", "or else Wait for someone", "✓"]
  expect tab.count(css("{wait} .caption")) == 0
  expect tab.texts(css(".stamp")) == ["Butter at 8:05, 1 absurdity"]
  expect tab.texts(css(".tally .loans li"))
    == ["Bowl to Mrs. Pell (with Pim)", "Eggs to Parson Quill (with Farmer Dunn)"]
}

fn check_page(errand: Errand, index: Int) {
  strips = round_one_mornings.map(morning => send(errand, morning))
  tab = open_and_send(errand)
  open_morning(tab, index + 1)
  check_desk(tab, errand, strips[index])
  check_comic(tab, errand, strips[index])
  check_tally(tab, strips[index])
  tab.click("Account")
  check_account(tab, strips)
}

fn check_desk(tab: BrowserTab, errand: Errand, strip: Strip) {
  cards = errand.cards_under(none)
  expect shape(tab)
    == cards.map(card => "-".repeat(errand.modes_around(card).size) + "{card.id}").join(" ")
  expect tab.texts(css(".slip .words")) == cards.map(card => card_text(card.face))
  expect tab.texts(css(".slip .verdict"))
    == cards.filter_map(card => strip.verdict(errand, card)).map(mark)
  culprits = cards.filter(card => strip.panels.any(panel => panel.culprit() == card.id))
  expect tab.count(css(".culprit")) == culprits.size
  expect culprits.all(card => tab.count(css(".culprit[data-card='{card.id}']")) == 1)
}

fn check_comic(tab: BrowserTab, errand: Errand, strip: Strip) {
  expect tab.texts(css(".comic time")) == strip.panels.map(panel => clock(panel.time))
  expect tab.texts(css(".comic .frame p")) == strip.panels.flat_map(script_of).map(words_of)
  expect tab.texts(css(".comic .verdict")) == strip.results.values().map(mark)
  expect tab.count(css(".obeying b"))
    == errand.cards.count(card => strip.results.has(card.id) and errand.begins_fallback(card))
  expect tab.count(css(".blame")) == strip.panels.count(panel => panel.event is :absurd(_, _))
  for at, panel in strip.panels {
    :absurd(folly, culprit) = panel.event else continue
    card = errand.card(culprit) else panic("the culprit isn't in the errand")
    expect tab.texts(css(".comic li:nth-child({at + 1}) :is(mark, mark + p)"))
      == [card_text(card.face), explanation(folly)]
  }
}

fn check_tally(tab: BrowserTab, strip: Strip) {
  expect tab.texts(css(".tally .loans li")) == loan_lines(strip)
  at_dawn = Item.all.filter(item => strip.panels[0].goods.spot_of(item) != :elsewhere)
  expect tab.texts(css(".whereabouts li"))
    == at_dawn.map(item => "{capitalized(item.label)} {spot_text(strip.goods.spot_of(item))}")
  expect tab.texts(css(".facts li")) == strip.memory.digest().map(fact_text)
}

fn check_account(tab: BrowserTab, strips: [Strip]) {
  for at, strip in strips {
    expect tab.texts(in_row("{at + 1}. {round_one_mornings[at].title}", css(".loans li")))
      == loan_lines(strip)
  }

  expect tab.texts(css(".totals dd"))[2] == "{strips.sum(strip => Int(strip.goods.loans.size))}"
}

fn loan_lines(strip: Strip) -> List<Text> {
  if strip.goods.loans.is_empty() { return ["Nothing"] }
  strip.goods.loans.map(loan => "{loan_text(loan)} ({spot_text(strip.goods.spot_of(loan.item))})")
}

fn words_of(line: Line) -> Text {
  match line {
    :caption(text) | :reply(text) => text
    :pim(text) => "Pim: {text}"
  }
}

fn mark(did_work: Bool) -> Text {
  if did_work { "✓" } else { "✗" }
}
