// Where every object is, and which of them are on loan.
import ./village { Item, Kind, Person, Place }

// An object that plays no part in a morning is `elsewhere`.
pub type Spot = carried | kept_by(Person) | lying(Place) | inside_goat | elsewhere

pub data Loan { item: Item, lender: Person }

// Each object has one slot in `spots`, so it can't be in two places or in none.
pub type Goods { spots: List<Spot>, pub readonly loans: List<Loan> }
  claim @spots.size == Item.all.size
  // Nobody is ever said to be owed a thing that they have in their hands.
  claim every loan in @loans { @spots[Int(loan.item)] != :kept_by(loan.lender) }

pub fn Goods.new() -> Goods {
  claim result.loans.is_empty()
  claim every item: Item { result.spot_of(item) == :elsewhere }

  Goods { spots: List.filled(Item.all.size, Spot.elsewhere), loans: [] }
}

pub fn Goods.spot_of(self, item: Item) -> Spot { @spots[Int(item)] }

pub spec fn Goods.has_same_objects(self, other: Goods) -> Bool {
  opaque
  every item: Item {
    (@spot_of(item) == :elsewhere) == (other.spot_of(item) == :elsewhere)
  }
}

spec fn Goods.has_or_is_owed(self, person: Person, item: Item) -> Bool {
  @spot_of(item) == :kept_by(person) or @loans.has(Loan { item, lender: person })
}

// Whoever had a thing earlier, or was owed it, still has it or is owed it. The one exception is
// butter in Farmer Dunn's hands, which he swaps.
pub spec fn Goods.accounts_for(self, earlier: Goods) -> Bool {
  opaque
  every person: Person {
    every item: Item {
      if earlier.has_or_is_owed(person, item) {
        @has_or_is_owed(person, item) or (person == :dunn and item.kind == :butter)
      }
    }
  }
}

// Nothing has been lent, returned, or taken from anyone.
pub spec fn Goods.has_no_trades_since(self, earlier: Goods) -> Bool {
  (every loan: Loan { @loans.has(loan) == earlier.loans.has(loan) }) and every item: Item {
    if earlier.spot_of(item) is :kept_by(_) { @spot_of(item) == earlier.spot_of(item) }
  }
}

pub fn Goods.items_at(self, spot: Spot) -> List<Item> {
  claim every item: Item { result.has(item) == (@spot_of(item) == spot) }

  Item.all.filter(item => @spot_of(item) == spot)
}

pub fn Goods.find(self, kind: Kind, spot: Spot) -> Item? {
  claim if result is some(item) { item.kind == kind and @spot_of(item) == spot }
  claim if result is none {
    every item: Item { item.kind != kind or @spot_of(item) != spot }
  }

  Item.all.first_where(item => item.kind == kind and @spot_of(item) == spot)
}

// A loan ends when the object reaches its lender's hands, and in no other way.
pub fn Goods.move(edit self, item: Item, to: Spot) {
  claim @spot_of(item) == to
  claim every other: Item {
    other == item or @spot_of(other) == (old self).spot_of(other)
  }

  claim every loan: Loan {
    @loans.has(loan) == ((old @loans).has(loan) and @spot_of(loan.item) != :kept_by(loan.lender))
  }

  @loans.retain(loan => loan.item != item or to != :kept_by(loan.lender))
  @spots[Int(item)] = to
}

// Puts an object in the apprentice's hands, and writes down who is owed it.
pub fn Goods.lend(edit self, item: Item, lender: Person) {
  claim @spot_of(item) == :carried
  claim every other: Item {
    other == item or @spot_of(other) == (old self).spot_of(other)
  }

  claim @loans == old @loans + [Loan { item, lender }]

  @spots[Int(item)] = :carried
  @loans.push(Loan { item, lender })
}

pub proof fn every_object_has_exactly_one_location(goods: Goods, item: Item, other: Spot) {
  claim goods.items_at(goods.spot_of(item)).has(item)
  claim other == goods.spot_of(item) or not goods.items_at(other).has(item)
}
