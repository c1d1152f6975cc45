import json
import ./samples { first_draft, round_one_answer }

// Adds some cards that change nothing.
fn padded(errand: Errand, count: Int) -> Errand {
  var longer = errand
  for _ in 0..count { _ = longer.add(:order(:shrug), none) }
  longer
}

test "only ten stars make a win, and not with the round's own answer" {
  round = Round.of(each(1, 2, 999))
  size = round.answer.cards.size
  expect Win.of(round, padded(round.answer, 1)) == Win { round: round.number, cards: size + 1 }
  expect Win.of(round, padded(round.answer, 99))?.cards == 99
  for errand in [round.answer, first_draft, Errand()] { expect Win.of(round, errand) is none }

  // There's butter every morning, but he ends by walking round the bakery.
  var muddled = copy round.answer
  _ = muddled.add(:order(:go(:bakery)), none)
  expect Win.of(round, muddled) is none
}

test "a win in one round isn't a win in another" {
  expect Win.of(Round.of(2), padded(round_one_answer, 1)) is none
}

test "the answer doesn't count when it's written out with other cards" {
  var rewritten = padded(round_one_answer, 1)
  _ = rewritten.add(:order(:hand_over(:named(:butter))), none)
  for id in [37, 38] { rewritten.remove(id) }
  expect not rewritten.is_same_as(round_one_answer) and Win.of(Round.of(1), rewritten) is none
}

test "records are each round's fewest cards, in order, and read back as they were saved" (
  results: List<(Bool, RoundNumber, CardCount)>,
) {
  // Half of the wins are in one round, so that they meet.
  wins =
    results.map(((is_42, round, cards)) => Win { round: if is_42 { 42 } else { round }, cards })
  var records = Records()
  for win in wins { records.add(win) }
  expect records.rounds()
    == List.filled_by(999, at => at + 1).filter(round => wins.any(win => win.round == round))
  for round in records.rounds() {
    expect records.of(round) == wins.filter(win => win.round == round).map(win => win.cards).min()
  }

  expect json.try_decode<Records>(json.encode(records)) == records
}
