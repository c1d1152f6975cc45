// There are only 999 rounds, so most of these tests try them all.
import codec
import sha256
import ./goods { Loan }
import ./helpers { Draft, dealt_mornings, keepers_of, morning_of, one_of, star_time }
import ./account { Account }
import ./mornings { start_time }
import ./plan { Order }
import ./samples { write_out }
import ./strip { send }
import ./village { Item, Place }

fn stars(errand: Errand, round: Round) -> Int {
  round.mornings.count(morning => send(errand, morning).grade() == :perfect)
}

// All that a strip could show of a morning, apart from its words and weather.
fn troubles_of(morning: Morning) -> Text {
  troubles = morning.troubles
  goods = troubles.goods_at_dawn()
  spots = Item.all.map(item => match goods.spot_of(item) {
    :lying(place) => place.name
    :elsewhere => "-"
    else => "+"
  })

  people = Person.all.map(person => {
    home_from = (List.filled_by(37, at => start_time + 5 * at)).first_where(
      time => troubles.place_of(person, time) is not none
    )
    time = home_from else return "town"
    rumor = troubles.rumors.first_where(it => it.teller == person)
    "{time} {troubles.place_of(person, time)?.name else ""} {troubles.chore_of(person)?.name else ""}"
      + " {troubles.price_of(person)?.name else ""} {rumor?.kind.name else ""} {rumor?.place.name else ""}"
  })

  "{spots.join(" ")}: {people.join(", ")}"
}

test "a round is typed as a whole number from 1 to 999, and as nothing else" {
  for number in 1..=999 { expect read_number("{number}") == number }
  expect read_number(" 042 ") == 42
  for typed in [
    "",
    " ",
    "0",
    "1000",
    "-3",
    "2.5",
    "2,5",
    "1e2",
    "4 2",
    "7th",
    "butter",
    "9".repeat(30),
  ] {
    expect read_number(typed) is none
  }
}

test "round 1 is the mornings that were written by hand, and has an answer of its own" {
  expect Round.of(1) == Round { number: 1, mornings: round_one_mornings, answer: round_one_answer }
  expect round_one_answer.cards.size == 37
}

test "every round is won by its answer, which has at most 90 cards" {
  set_time_limit(120s)
  for number in 1..=999 {
    round = Round.of(number)
    expect stars(round.answer, round) == 10 and round.mornings.size == 10
    expect round.answer.cards.size <= 90
  }
}

test "round 1's answer misses at least three stars in every dealt round" {
  set_time_limit(120s)
  for number in 2..=999 { expect stars(round_one_answer, Round.of(number)) <= 7 }
}

test "round 42's 63-card answer wins all ten mornings, and round 1's answer six" {
  round = Round.of(42)
  expect round.answer.cards.size == 63 and stars(round.answer, round) == 10
  expect stars(round_one_answer, round) == 6
  expect morning_of(42, 2).title == "The Last Pat in the Village"
  expect star_time(send(round.answer, morning_of(42, 2))) == "9:45"
}

test "no two mornings of a round have the same troubles, and no two rounds the same mornings" {
  set_time_limit(120s)
  var rounds = Set<List<Text>>()
  for number in 1..=999 {
    troubles = Round.of(number).mornings.map(troubles_of).sorted()
    expect Set.of(troubles).size == 10
    rounds.add(troubles)
  }

  expect rounds.size == 999
}

test "in every dealt round, each neighbor has the only butter at least once" {
  set_time_limit(120s)
  for number in 2..=999 {
    keepers = Round.of(number).mornings.map(morning => keepers_of(:butter, morning.troubles))
    for person in [Person.pell, :dunn, :quill] { expect keepers.has([person]) }
  }
}

test "each possibility turns up in rounds 2 to 50" {
  dealt = dealt_mornings(last: 50).map(morning => morning.troubles)
  for person in [Person.pell, :dunn, :quill] {
    expect dealt.any(it => it.absence_of(person) == :in_town)
    expect dealt.any(it => it.absence_of(person) is some(:back_at(_)))
    expect dealt.any(it => it.absence_of(person) == :over_at(:green))
    expect dealt.any(it => it.absence_of(person) == :over_at(:pond))
    expect dealt.any(it => it.chore_of(person) is not none) == (person != :quill)
  }

  for count in 1..=3 {
    expect dealt.any(it => keepers_of(:butter, it).size == count)
  }

  for parson_has_eggs in [false, true] {
    expect dealt.any(
      it => it.goods_at_dawn().find(:eggs, :carried) is none
        and keepers_of(:eggs, it).has(:quill) == parson_has_eggs
    )
  }

  for item in [Item.bowl, :goat, :spectacles] {
    for place in Place.all {
      expect dealt.any(it => it.goods_at_dawn().spot_of(item) == :lying(place))
        == (place != :bakery)
    }
  }

  for teller in Person.all {
    for is_true in [false, true] {
      expect dealt.any(
        it => it.rumors.any(
          rumor => rumor.teller == teller
            and (it.goods_at_dawn().find(rumor.kind, :lying(rumor.place)) is not none) == is_true
        )
      )
    }
  }
}

test "at seven he knows of nothing to fetch, nobody to find and no request, in any dealt round" {
  set_time_limit(120s)
  orders: List<Order> = [
    :fetch(:named(:goat)), :fetch(:named(:spectacles)), :find(:pell), :find(:dunn), :find(:quill),
    :hand_over(:requested), :shrug,
  ]
  errand = write_out([one_of(orders)])
  for number in 2..=999 {
    strips = Round.of(number).mornings.map(morning => send(errand, morning))
    for strip in strips {
      expect strip.results.values() == [false, false, false, false, false, false, true]
      expect strip.panels.all(panel => panel.time == 7 * 60 and panel.place == :bakery)
      expect strip.goods.loans == [Loan { item: :bowl, lender: :pell }]
    }

    account = Account.of(strips)
    expect (account.buttered(), account.absurdities(), account.loans()) == (0, 0, 10)
  }
}

test "Pim knows nothing of a title, a forecast or a hint" (number: RoundNumber, draft: Draft) {
  round = Round.of(number)
  for morning in round.mornings {
    unsaid = Morning { ..morning, title: "", forecast: "", hint: "" }
    for errand in [draft.errand(), round.answer] {
      expect send(errand, morning) == send(errand, unsaid)
    }
  }
}

// Friends share rounds by number, and records are saved by it. Whatever changes what's rolled, or
// how either answer fares, deals other mornings under the same numbers, and fails this.
test "the rounds are the ones that players already have" {
  set_time_limit(120s)
  troubles = dealt_mornings().map(troubles_of).join("\n")
  expect codec.hex(sha256.sha256(troubles))[..16] == "c53e6ffa421c0904"
}

test "the rounds have the titles, forecasts and weather that players already have" {
  set_time_limit(120s)
  lines = dealt_mornings().map(it => "{it.title} / {it.forecast} / {it.weather.name}")
  expect codec.hex(sha256.sha256(lines.join("\n")))[..16] == "28bfa2f8ab13c3f0"
}
