// For each round, the fewest cards that have won it.
import json { Json }
import ./errand { Errand, max_cards }
import ./rounds { Round, RoundNumber }
import ./strip { earns_star, send }

pub type CardCount = Int where 1 <= it <= max_cards

// Other modules get one only from `Win.of`, so nothing else can set a new record.
pub type Win { pub readonly round: RoundNumber, pub readonly cards: CardCount }

pub fn Win.of(round: Round, errand: Errand) -> Win? {
  claim (result is not none)
    == (not errand.reads_like(round.answer)
      and every morning in round.mornings { send(errand, morning).grade() == :perfect })
  claim if result is some(win) { win.round == round.number and win.cards == errand.cards.size }

  if errand.reads_like(round.answer) { return none }
  if not round.mornings.all(morning => earns_star(errand, morning)) { return none }
  Win { round: round.number, cards: errand.cards.size }
}

pub type Records { fewest: Map<RoundNumber, CardCount> }
pub Records is Json

pub fn Records.new() -> Records { Records { fewest: Map() } }

pub fn Records.of(self, round: RoundNumber) -> CardCount? { @fewest.get(round) }

fn Records.is_beaten_by(self, win: Win) -> Bool {
  record = @of(win.round) else return true
  win.cards < record
}

pub fn Records.add(edit self, win: Win) {
  claim @of(win.round) == min(win.cards, (old self).of(win.round) else win.cards)
  claim every round: RoundNumber { round == win.round or @of(round) == (old self).of(round) }

  // No record is ever lost, or made worse.
  claim every round: RoundNumber {
    if (old self).of(round) is some(before) { @of(round) is some(now) and now <= before }
  }

  if @is_beaten_by(win) { @fewest[win.round] = win.cards }
}

// Each round gets the better of the two records, or the only one.
pub fn Records.add_all(edit self, other: Records) {
  claim every round: RoundNumber {
    @of(round) == match ((old self).of(round), other.of(round)) {
      (some(mine), some(theirs)) => some(min(mine, theirs))
      (mine, none) => mine
      (none, theirs) => theirs
    }
  }

  for round, cards in other.fewest { @add(Win { round, cards }) }
}

// The rounds that have records, lowest first.
pub fn Records.rounds(self) -> List<RoundNumber> {
  claim every round: RoundNumber { result.has(round) == (@of(round) is not none) }
  claim every at in 1..result.size { result[at - 1] < result[at] }

  @fewest.keys().sorted()
}
