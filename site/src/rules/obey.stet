// Carries out one card, precisely as it's written.
import ./calling
import ./goods { Loan }
import ./memory { Memory }
import ./outing { Outing }
import ./plan { Instruction, Order, Ware }
import ./searching
import ./trading
import ./village { Item, Kind, Place }

// These say what a card means to him. They're given his memory, and can't see the morning.
spec fn meant_by(ware: Ware, memory: Memory) -> Kind? {
  if ware is :named(kind) { kind } else { memory.last_request() }
}

spec fn destination(order: Order, memory: Memory) -> Place? {
  match order {
    :go(place) => place
    :find(person) => memory.lead_to(:person(person))?.place
    :fetch(ware) => memory.lead_to(:thing(try meant_by(ware, memory)))?.place
    else => none
  }
}

// Returns whether the card worked.
pub fn obey(edit outing: Outing, instruction: Instruction) -> Bool {
  // He starts and ends each card having looked at whoever is with him.
  proved require outing.is_caught_up()
  claim outing.is_caught_up() by { cases instruction.order }

  // No card gets a loan forgotten while its lender is still without the thing.
  claim every loan in (old outing).goods.loans {
    outing.goods.loans.has(loan) or outing.goods.spot_of(loan.item) == :kept_by(loan.lender)
  } by {
    cases instruction.order
  }

  // A card that gets a loan back to its lender shows it being returned, and nothing absurd.
  claim every loan in (old outing).goods.loans {
    if outing.goods.spot_of(loan.item) == :kept_by(loan.lender) {
      outing.panels.size == (old outing).panels.size + 1
        and outing.panels.last()?.event == :returned(loan.lender, loan.item)
    }
  } by {
    cases instruction.order
  }

  // Nobody parts with a thing unless it's written down as a loan, or is butter that was swapped.
  claim every item: Item {
    if (old outing).goods.spot_of(item) is :kept_by(lender) {
      outing.goods.spot_of(item) == :kept_by(lender)
        or outing.goods.loans.has(Loan { item, lender })
        or (item.kind == :butter and lender == :dunn and instruction.order == :swap(:eggs))
    }
  } by {
    cases instruction.order
  }

  // Only a "Borrow" card that works adds a loan, and that's of the thing that it names.
  claim every loan in outing.goods.loans {
    (old outing).goods.loans.has(loan) or (result and instruction.order == :borrow(loan.item.kind))
  } by {
    cases instruction.order
  }

  // Until someone has asked for something, a card about "what was asked for" fails on the spot.
  claim if instruction.order is :fetch(:requested) | :hand_over(:requested)
      and (old outing).memory.last_request() is none {
    not result and outing.time == (old outing).time and identical(outing.goods, (old outing).goods)
  }

  // He looks for, or hands over, only the thing that the card names or that he was asked for.
  claim before searching.fetch(_, kind) {
    instruction.order is :fetch(ware) and meant_by(ware, (old outing).memory) == kind
  }

  claim before trading.hand_over(_, kind) {
    instruction.order is :hand_over(ware) and meant_by(ware, (old outing).memory) == kind
  }

  // Where he walks depends on the card and on his memory, and not on how the village really is.
  claim before Outing.walk_to(_, place, _) {
    place == (old outing).place or place == destination(instruction.order, (old outing).memory)
  }

  // An absurdity is blamed on the card that he's obeying, unless it's the goat's doing.
  claim before Outing.add_panel(_, event) {
    if event is :absurd(folly, culprit) { culprit == instruction.card or folly == :goat_ate_butter }
  }

  outing.take_up(instruction.card)
  match instruction.order {
    :go(place) => searching.go(edit outing, place)
    :find(person) => searching.find(edit outing, person) and calling.greet(edit outing, person)
    :fetch(ware) =>
      meaning_of(edit outing, ware) is some(kind) and searching.fetch(edit outing, kind)
    :knock => calling.knock(edit outing)
    :wait => calling.wait(edit outing)
    :help => calling.help(edit outing)
    :ask_news => calling.ask_news(edit outing)
    :borrow(kind) => trading.borrow(edit outing, kind)
    :swap(kind) => trading.swap(edit outing, kind)
    :hand_over(ware) =>
      meaning_of(edit outing, ware) is some(kind) and trading.hand_over(edit outing, kind)
    :shrug => {
      outing.show(:shrugged)
      true
    }
  }
}

// Works out which thing a card means, or shows that he can't.
fn meaning_of(edit outing: Outing, ware: Ware) -> Kind? {
  proved require outing.is_caught_up()

  if ware is :named(kind) { return kind }
  request = outing.memory.last_request()
  if request is none { outing.show(:nothing_requested) }
  request
}
