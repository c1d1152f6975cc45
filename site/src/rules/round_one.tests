import ./goods { Loan }
import ./helpers { morning_of }
import ./mornings { deadline, mornings_per_round, start_time }
import ./village { Person }

expect round_one_mornings.size == 10 and mornings_per_round == 10

test "every morning starts with the bowl owed, and no butter at the bakery" {
  goods = morning_of(1, each(1..=10)).troubles.goods_at_dawn()
  expect goods.loans == [Loan { item: :bowl, lender: :pell }]
  expect goods.find(:butter, :carried) is none and goods.find(:butter, :kept_by(:baker)) is none
}

// Whatever is `elsewhere` is left out of the tally, so this says just which things may be.
test "only butter and eggs that a morning has no use for are out of the village" {
  absent = round_one_mornings.map(
    morning => morning.troubles.goods_at_dawn()
      .items_at(:elsewhere)
      .map(item => item.name)
      .join(" ")
  )
  expect absent == [
    "quill_butter quill_eggs",
    "pell_butter quill_butter quill_eggs",
    "dunn_butter quill_butter quill_eggs",
    "pell_butter quill_butter quill_eggs",
    "pell_butter quill_butter baker_eggs",
    "pell_butter dunn_butter quill_eggs",
    "dunn_butter quill_butter quill_eggs",
    "pell_butter dunn_butter quill_eggs",
    "dunn_butter quill_butter quill_eggs",
    "pell_butter quill_butter baker_eggs",
  ]
}

// A card speaks to whoever is there, so that has to be one person at most.
test "no two people are ever in one place" {
  morning = morning_of(1, each(1..=10))
  for time in start_time..=deadline {
    places = Person.all.filter_map(person => morning.troubles.place_of(person, time))
    expect Set.of(places).size == places.size
  }
}
