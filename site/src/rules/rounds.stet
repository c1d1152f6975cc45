// A round is ten mornings, and an errand that wins them all. It follows from its number alone.
//
// The order of the rolls fixes every round, and even a morning that's turned down uses some up. So
// moving a roll, or moving a check past one, deals other mornings under the numbers that players
// have shared and set records in. So may a change to the rules or to either answer.
import random { Rng }
import ../words/forecasts { forecast_for, titles_for }
import ../words/hints { hint_for }
import ./errand { Errand }
import ./mornings { Morning, Troubles, Weather, mornings_per_round }
import ./rolls { pick, roll_troubles }
import ./round_one { round_one_mornings }
import ./samples { dealt_round_answer, round_one_answer }
import ./strip { earns_star }
import ./village { Person, neighbors }

pub const last_round = 999

pub type RoundNumber = Int where 1 <= it <= last_round
pub data Round { number: RoundNumber, mornings: List<Morning>, answer: Errand }

pub fn Round.of(number: RoundNumber) -> Round {
  claim result.number == number

  // A dealt round is won by its answer. Round 1 is only tested.
  claim number == 1 or every morning in result.mornings { earns_star(result.answer, morning) }

  if number == 1 {
    return Round { number, mornings: round_one_mornings, answer: round_one_answer }
  }

  Round { number, mornings: deal(number, dealt_round_answer), answer: dealt_round_answer }
}

// Reads what the player has typed.
pub fn read_number(typed: Str) -> RoundNumber? { RoundNumber.of(try typed.trim().to_int()) }

// What one of a round's mornings has to be like. A foil is one that round 1's answer can't win.
data Slot { only_butter: Person?, is_foil: Bool }

const least_foils = 3

fn lay_out_slots(edit rng: Rng) -> List<Slot> {
  var keepers = List.filled_by(mornings_per_round, at => neighbors.get(at))
  var foils = List.filled_by(mornings_per_round, at => at < least_foils)
  rng.shuffle(edit keepers)
  rng.shuffle(edit foils)
  List.filled_by(mornings_per_round, at => Slot { only_butter: keepers[at], is_foil: foils[at] })
}

// Rolls mornings until each slot has one that fits. The tests deal every round, so this ends.
fn deal(number: RoundNumber, answer: Errand) -> List<Morning> {
  claim every morning in result { earns_star(answer, morning) }

  var rng = random.new(number), dealt = List<Morning>()
  slots = lay_out_slots(edit rng)
  while slots.get(dealt.size) is some(slot) {
    if roll_morning(edit rng, slot, dealt) is some(morning) and fits(morning, slot, answer) {
      dealt.push(morning)
    }
  }

  dealt
}

// It's none if the troubles have been dealt already, or there are no words for them.
fn roll_morning(edit rng: Rng, slot: Slot, dealt: [Morning]) -> Morning? {
  weather = pick(edit rng, Weather.all)
  troubles = roll_troubles(edit rng, slot.only_butter)
  if dealt.any(other => other.troubles == troubles) { return none }
  hint = try hint_for(troubles)
  title = try pick_title(edit rng, troubles, dealt)
  Morning { title, forecast: forecast_for(troubles), hint, weather, troubles }
}

// It's none, and takes no roll, if every title that would suit has been used.
fn pick_title(edit rng: Rng, troubles: Troubles, dealt: [Morning]) -> Text? {
  unused = titles_for(troubles).filter(title => dealt.all(other => other.title != title))
  if unused.is_empty() { none } else { pick(edit rng, unused) }
}

fn fits(morning: Morning, slot: Slot, answer: Errand) -> Bool {
  if slot.is_foil and earns_star(round_one_answer, morning) { return false }
  earns_star(answer, morning)
}
