import ./goods { Loan }
import ./helpers {
  Draft, cards, hand_bowl, hand_butter, in_order, morning_of, stubborn, with_items,
}
import ./memory { Subject }
import ./plan { Mode, Order }
import ./round_one { round_one_mornings }
import ./samples { Sketch, first_draft, round_one_answer, write_out }
import ./village { Kind, Person, Place }

const fetch_butter: List<Order> = [:go(:dairy), :swap(:eggs), :go(:bakery)]

fn Strip.ending(self) -> Event { @panels[@panels.size - 1].event }

test "round 1's answer is perfect on each of its mornings" {
  expect send(round_one_answer, morning_of(1, each(1..=10))).grade() == :perfect
}

test "the first draft works on round 1's first morning alone" {
  number = each(1..=10)
  expect send(first_draft, morning_of(1, number)).grade()
    == if number == 1 { :perfect } else { :no_butter }
}

test "he stays wherever the cards leave him, and the last of them is to blame" {
  expect send(first_draft, morning_of(1, 2)).ending() == :absurd(:stranded(true), 5)
  expect send(in_order([:go(:pond)]), morning_of(1, 1)).ending() == :absurd(:stranded(false), 1)
  expect send(in_order(fetch_butter), morning_of(1, 1)).ending() == :absurd(:kept_butter, 3)
  expect send(Errand(), morning_of(1, 1)).ending() == :empty_handed
}

test "an empty group that ends the errand is to blame, and not the card before it" {
  given_up = write_out([:card(:go(:pond)), :try_each([]), :card(:go(:bakery))])
  expect send(given_up, morning_of(1, 1)).ending() == :absurd(:stranded(true), 2)
  run_out = write_out([:card(:go(:pond)), :try_each([:card(:help), :all([]), :card(:go(:bakery))])])
  expect send(run_out, morning_of(1, 1)).ending() == :absurd(:stranded(false), 4)
  kept = write_out(cards(fetch_butter) + [:try_each([]), :card(hand_butter)])
  expect send(kept, morning_of(1, 1)).ending() == :absurd(:kept_butter, 4)
}

test "butter that arrives at ten is in time, and he starts no card after that" {
  // Each lap of the bakery takes five minutes, and the errand itself takes thirty.
  (lap, business) = (Order.go(:bakery), fetch_butter + [hand_butter])
  just_in_time = send(in_order(List.filled(30, lap) + business), morning_of(1, 1))
  expect just_in_time.delivery_time() == deadline and just_in_time.grade() == :muddled
  late = send(in_order(List.filled(31, lap) + business), morning_of(1, 1))
  expect late.ending() == :out_of_time and late.grade() == :no_butter
}

test "the clock may stop him away from home, and a wait that it cuts short has failed" {
  stroll = List.filled_by(14, at => Order.go(if at % 2 == 0 { :green } else { :pond }))
  errand = write_out(
    cards(fetch_butter + [hand_butter] + stroll) + [:try_each([:card(:wait), :card(:go(:bakery))])]
  )
  strip = send(errand, morning_of(1, 1))
  expect strip.panels[strip.panels.size - 2].event == :waited(10, none)
  expect strip.results.values().last() == false
  expect strip.ending() == :out_of_time and strip.grade() == :perfect
}

// This reads the groups in the obvious way, and returns none once time is up.
fn follow_plainly(edit outing: Outing, step: Step) -> Bool? {
  match step {
    :single(instruction) => if outing.time < deadline {
      obey(edit outing, instruction)
    } else {
      none
    }
    :group(:do_all, steps) => {
      for inner in steps {
        if not try follow_plainly(edit outing, inner) { return false }
      }

      true
    }
    :group(:try_each, steps) => {
      for inner in steps {
        if try follow_plainly(edit outing, inner) { return true }
      }

      false
    }
  }
}

test "any errand goes as a plain reading of it would" (sketches: List<Sketch>) {
  errand = write_out(stubborn(sketches))
  for morning in round_one_mornings {
    var outing = Outing(morning)
    _ = follow_plainly(edit outing, errand.plan())
    panels = send(errand, morning).panels
    expect panels[..panels.size - 1] == outing.panels
  }
}

test "what's owed is just what the comic shows being borrowed and not given back" (
  orders: List<Order>,
) {
  first = [Order.go(each(:cottage, :parsonage)), hand_bowl]
  errand = write_out(stubborn(cards(first + orders)))
  for morning in round_one_mornings {
    strip = send(errand, morning)
    var owed: List<Loan> = [Loan { item: :bowl, lender: :pell }]
    for panel in strip.panels {
      match panel.event {
        :borrowed(lender, item) => owed.push(Loan { item, lender })
        :absurd(:too_much_butter(item), _) => if panel.host is some(lender) and lender != :dunn {
          owed.push(Loan { item, lender })
        }
        :returned(lender, item) => owed.retain(loan => loan != Loan { item, lender })
        else => {}
      }
    }

    expect strip.goods.loans == owed
  }
}

test "a thing that he never sees or hears of makes no difference to him" (orders: List<Order>) {
  errand = write_out(stubborn(cards(orders + [:fetch(:named(:spectacles))])))
  for morning in round_one_mornings {
    absent = send(errand, with_items(morning, [(:spectacles, :elsewhere)]))
    if absent.panels.any(panel => panel.place == :pond) { continue }
    hidden = send(errand, with_items(morning, [(:spectacles, :lying(:pond))]))
    expect hidden.panels.map(panel => panel.event) == absent.panels.map(panel => panel.event)
    expect hidden.memory == absent.memory
  }
}

// This reads the cards themselves, and not the plan, and marks each one that he gets through.
fn mark_plainly(
  edit outing: Outing,
  cards: [Card],
  group: Int?,
  mode: Mode,
  edit marks: Map<Int, Bool>,
) -> Bool? {
  for card in cards {
    if card.parent != group { continue }
    did_work = match card.face {
      :order(_) if outing.time >= 10 * 60 => return none
      :order(order) => obey(edit outing, Instruction { card: card.id, order })
      :group(inner) => try mark_plainly(edit outing, cards, card.id, inner, edit marks)
    }

    marks[card.id] = did_work
    if did_work == (mode == :try_each) { return did_work }
  }

  mode == :do_all
}

test "every card and group is marked as a plain reading of the cards would mark it" (draft: Draft) {
  errand = draft.errand()
  for morning in round_one_mornings {
    var outing = Outing(morning), marks = Map<Int, Bool>()
    ending = mark_plainly(edit outing, errand.cards, none, :do_all, edit marks)
    strip = send(errand, morning)
    expect strip.panels[..strip.panels.size - 1] == outing.panels
    expect (strip.ending() == :out_of_time) == (ending is none)
    for card in errand.cards { expect strip.verdict(errand, card) == marks.get(card.id) }
  }
}

test "a morning is perfect just when the baker has butter by ten, with no nonsense" (draft: Draft) {
  errand = draft.errand()
  for morning in round_one_mornings {
    strip = send(errand, morning)
    buttered =
      strip.panels.first_where(panel => panel.goods.find(:butter, :kept_by(:baker)) is not none)
    expect strip.delivery_time() == buttered?.time
    expect strip.grade() == match buttered {
      some(panel) if panel.time <= 10 * 60 => if strip.panels.any(
        other => other.event is :absurd(_, _)
      ) {
        :muddled
      } else {
        :perfect
      }
      else => :no_butter
    }

    if strip.ending() is :baked | :empty_handed {
      expect (strip.ending() == :baked) == (buttered is not none)
    }
  }
}

// The latest place where these panels show him seeing or hearing of something, leaving out those
// that he has since found empty.
fn last_known_place(panels: [Panel], subject: Subject) -> Place? {
  var known = List<Place>()
  for panel in panels {
    is_there = match subject {
      :person(person) => panel.host == person
      :thing(kind) => panel.goods.find(kind, :lying(panel.place)) is not none
    }

    if is_there { known.push(panel.place) } else { known.retain(place => place != panel.place) }
    match (panel.event, subject) {
      (:heard_rumor(rumored, place), :thing(kind)) if rumored == kind => known.push(place)
      (:read_note(:over_at(place)), :person(person)) if person.home == panel.place =>
        known.push(place)
      else => {}
    }
  }

  known.last()
}

test "he searches where the comic last put a thing, and forgets nothing that it showed him" (
  draft: Draft,
) {
  errand = draft.errand()
  subjects =
    Person.all.map(person => Subject.person(person)) + Kind.all.map(kind => Subject.thing(kind))
  for morning in round_one_mornings {
    strip = send(errand, morning)
    for at, panel in strip.panels {
      earlier = strip.panels[..at]
      match panel.event {
        :followed_lead(subject, _) => expect last_known_place(earlier, subject) == panel.place
        :no_idea(subject) => expect last_known_place(earlier, subject) is none
        else => {}
      }
    }

    for subject in subjects {
      expect strip.memory.lead_to(subject)?.place == last_known_place(strip.panels, subject)
    }
  }
}
