import random
import ./goods { Loan }
import ./helpers { keepers_of, morning_of }
import ./mornings { deadline, start_time }
import ./samples { dealt_round_answer }
import ./strip { send }

fn rolled(seed: Int, only_butter: Person? = none) -> Troubles {
  var rng = random.new(seed)
  roll_troubles(edit rng, only_butter)
}

test "some neighbor has butter, and the only butter if that's asked for" (seed: Int) {
  keepers = keepers_of(:butter, rolled(seed))
  expect not keepers.is_empty() and not keepers.has(:baker)
  for person in neighbors {
    expect keepers_of(:butter, rolled(seed, only_butter: person)) == [person]
  }
}

test "the bowl is owed, and the bakery has only the baker in it" (seed: Int) {
  troubles = rolled(seed)
  goods = troubles.goods_at_dawn()
  expect goods.loans == [Loan { item: :bowl, lender: :pell }]
  expect goods.items_at(:lying(:bakery)).is_empty()
  expect goods.items_at(:elsewhere).all(item => item.kind.is_edible)
  for time in start_time..=deadline {
    expect Person.all.filter(person => troubles.place_of(person, time) == :bakery) == [Person.baker]
  }
}

test "no two people are ever in one place" (seed: Int) {
  troubles = rolled(seed)
  for time in start_time..=deadline {
    places = Person.all.filter_map(person => troubles.place_of(person, time))
    expect Set.of(places).size == places.size
  }
}

// Back at eight, Farmer Dunn is missed at the first call, and the parson's eggs are needed too.
test "the dealt rounds' answer gets butter past troubles that round 1 doesn't mix" {
  var morning = morning_of(1, 1)
  morning.troubles = Troubles {
    items: [
      (:dunn_butter, :kept_by(:dunn)),
      (:baker_eggs, :elsewhere),
      (:quill_eggs, :kept_by(:quill)),
      (:goat, :lying(:pond)),
    ],
    absences: [(:pell, :in_town), (:dunn, :back_at(8 * 60))],
    chores: [],
    rumors: [Rumor { teller: :baker, kind: :goat, place: :green }],
    parson_lost: :goat,
  }

  expect send(dealt_round_answer, morning).grade() == :perfect
}
