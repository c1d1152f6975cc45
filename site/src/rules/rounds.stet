// A round is ten mornings, and an errand that wins them all. It follows from its number alone.
import random { Rng }
import ../words/forecasts { forecast_for, titles_for }
import ../words/hints { hint_for }
import ./errand { Errand }
import ./mornings { Morning, Weather, mornings_per_round }
import ./rolls { pick, roll_troubles }
import ./round_one { round_one_mornings }
import ./samples { dealt_round_answer, round_one_answer }
import ./strip { send }
import ./village { Person, neighbors }

pub const last_round = 999

pub type RoundNumber = Int where 1 <= it <= last_round
pub data Round { number: RoundNumber, mornings: List<Morning>, answer: Errand }

pub fn Round.of(number: RoundNumber) -> Round {
  claim result.number == number

  // A dealt round is won by its answer. Round 1 is only tested.
  claim number == 1 or every morning in result.mornings { earns_star(result.answer, morning) }

  if number == 1 {
    return Round { number, mornings: round_one_mornings, answer: round_one_answer }
  }

  Round { number, mornings: deal(number, dealt_round_answer), answer: dealt_round_answer }
}

// Reads what the player has typed.
pub fn read_number(typed: Str) -> RoundNumber? { RoundNumber.of(try typed.trim().to_int()) }

fn earns_star(errand: Errand, morning: Morning) -> Bool {
  send(errand, morning).grade() == :perfect
}

// What one of a round's mornings has to be like. A foil is one that round 1's answer can't win.
data Slot { only_butter: Person?, is_foil: Bool }

const least_foils = 3

fn lay_out_slots(edit rng: Rng) -> List<Slot> {
  var keepers = List.filled_by(mornings_per_round, at => neighbors.get(at))
  var foils = List.filled_by(mornings_per_round, at => at < least_foils)
  rng.shuffle(edit keepers)
  rng.shuffle(edit foils)
  List.filled_by(mornings_per_round, at => Slot { only_butter: keepers[at], is_foil: foils[at] })
}

// Rolls mornings until each slot has one that fits. The tests deal every round, so this ends.
fn deal(number: RoundNumber, answer: Errand) -> List<Morning> {
  claim every morning in result { earns_star(answer, morning) }

  var rng = random.new(number), dealt = List<Morning>()
  slots = lay_out_slots(edit rng)
  while slots.get(dealt.size) is some(slot) {
    weather = pick(edit rng, Weather.all)
    troubles = roll_troubles(edit rng, slot.only_butter)
    if dealt.any(other => other.troubles == troubles) { continue }
    titles = titles_for(troubles).filter(title => dealt.all(other => other.title != title))
    if titles.is_empty() { continue }
    hint = hint_for(troubles) else continue

    title = pick(edit rng, titles)
    morning = Morning { title, forecast: forecast_for(troubles), hint, weather, troubles }
    if slot.is_foil and earns_star(round_one_answer, morning) { continue }
    if earns_star(answer, morning) { dealt.push(morning) }
  }

  dealt
}
