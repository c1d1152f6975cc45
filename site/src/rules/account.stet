// The final account, which adds up all the mornings.
import ./goods { Loan }
import ./strip { Strip }

pub data Entry { morning: Size, delivery_time: Int?, absurdities: Size, owed: List<Loan> }
pub data Account { entries: List<Entry> }

pub fn Account.of(strips: [Strip]) -> Account {
  // Every unreturned loan appears, under its own morning, and nothing else does.
  claim result.entries.size == strips.size
  claim every at in 0..strips.size {
    result.entries[at].morning == at and result.entries[at].owed == strips[at].goods.loans
  }

  Account {
    entries: List.filled_by(strips.size, morning => Entry {
      morning,
      delivery_time: strips[morning].delivery_time(),
      absurdities: strips[morning].culprits().size,
      owed: strips[morning].goods.loans,
    }),
  }
}

pub fn Account.buttered(self) -> Int { @entries.count(entry => entry.delivery_time is not none) }

pub fn Account.absurdities(self) -> Int { @entries.sum(entry => Int(entry.absurdities)) }

pub fn Account.loans(self) -> Int { @entries.sum(entry => Int(entry.owed.size)) }

pub fn Account.is_flawless(self) -> Bool { @buttered() == @entries.size and @absurdities() == 0 }
