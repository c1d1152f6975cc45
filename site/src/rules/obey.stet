// Carries out one card, precisely as it's written.
import ./calling
import ./dealing
import ./goods { Loan }
import ./outing { Outing }
import ./plan { Instruction, Ware }
import ./searching
import ./village { Item, Kind }

// Returns whether the card worked.
pub fn obey(edit outing: Outing, instruction: Instruction) -> Bool {
  // No card gets a loan forgotten while its lender is still without the thing.
  claim every loan in (old outing).goods.loans {
    outing.goods.loans.has(loan) or outing.goods.spot_of(loan.item) == :kept_by(loan.lender)
  }

  // Nobody parts with a thing unless it's written down as a loan, or is butter that was swapped.
  claim every item: Item {
    if (old outing).goods.spot_of(item) is :kept_by(lender) {
      outing.goods.spot_of(item) == :kept_by(lender)
        or outing.goods.loans.has(Loan { item, lender })
        or (item.kind == :butter and lender == :dunn and instruction.order == :swap(:eggs))
    }
  }

  outing.card = instruction.card
  match instruction.order {
    :go(place) => searching.go(edit outing, place)
    :find(person) => searching.find(edit outing, person) and calling.greet(edit outing, person)
    :fetch(ware) =>
      meaning_of(edit outing, ware) is some(kind) and searching.fetch(edit outing, kind)
    :knock => calling.knock(edit outing)
    :wait => calling.wait(edit outing)
    :help => calling.help(edit outing)
    :ask_news => calling.ask_news(edit outing)
    :borrow(kind) => dealing.borrow(edit outing, kind)
    :swap(kind) => dealing.swap(edit outing, kind)
    :hand_over(ware) =>
      meaning_of(edit outing, ware) is some(kind) and dealing.hand_over(edit outing, kind)
    :shrug => {
      outing.show(:shrugged)
      true
    }
  }
}

// Works out which thing a card means, or shows that he can't.
fn meaning_of(edit outing: Outing, ware: Ware) -> Kind? {
  if ware is :named(kind) { return kind }
  request = outing.memory.last_request()
  if request is none { outing.show(:nothing_requested) }
  request
}
