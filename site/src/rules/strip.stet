// Sends the apprentice through a whole morning, and keeps the story of it.
import ./errand { Card, Errand }
import ./events { Event, Panel, is_drawn_in, is_learned_in }
import ./goods { Goods }
import ./memory { Memory }
import ./mornings { Morning, deadline }
import ./obey { obey }
import ./outing { Outing }
import ./plan { Instruction, Results, Step, has_failed, has_worked, may_obey, standing }

pub data Strip { panels: List<Panel>, results: Results, goods: Goods, memory: Memory }

pub table Grade | label: Str {
  no_butter     | "no butter"
  muddled       | "butter, and a muddle"
  perfect       | "butter, and no nonsense"
}

pub fn send(errand: Errand, morning: Morning) -> Strip {
  claim never uses obey except [take_turn]

  // The plan that decides whose turn it is says just what the player's cards do.
  claim before follow(_, plan) { errand.has_plan(plan) }
  claim before take_turn(_, plan, _, _) { errand.has_plan(plan) }

  // The strip is marked from the same record that decided the fallbacks.
  claim last follow returned record and identical(result.results, record)

  // All that he ends up knowing, the strip shows him seeing or being told.
  claim is_learned_in(result.memory, result.panels)

  // Whoever he is said to have seen somewhere is drawn there.
  claim every fact in result.memory.facts {
    if fact.source == :own_eyes and fact.news is :is_at(:person(person), place) {
      is_drawn_in(person, place, result.panels)
    }
  }

  // The morning ends with just the objects that each of its panels had.
  claim every panel in result.panels { panel.goods.has_same_objects(result.goods) }

  // The strip's loans are those of its last panel, and none has been dropped on the way there.
  claim result.panels.last()?.goods == result.goods
  claim every panel in result.panels { result.goods.accounts_for(panel.goods) }

  var outing = Outing(morning)
  results = follow(edit outing, errand.plan())
  finish(edit outing, errand, results)
  Strip { panels: outing.panels, results, goods: outing.goods, memory: outing.memory }
}

spec fn is_true_record(results: Results) -> Bool {
  every card, recorded in results {
    any obey(_, instruction) returned did_work { instruction.card == card and did_work == recorded }
  }
}

fn follow(edit outing: Outing, plan: Step) -> Results {
  proved require outing.is_caught_up()

  // He doesn't give up while there's time and something left to try.
  claim has_worked(plan, result) or has_failed(plan, result) or outing.time >= deadline

  // The record that he goes by has only cards that he has obeyed, and says how they really went.
  claim before take_turn(_, _, record, _) { is_true_record(record) }
  claim is_true_record(result)

  var results = Results()
  while outing.time < deadline and standing(plan, results) is :due(instruction) {
    take_turn(edit outing, plan, edit results, instruction)
  }

  results
}

fn take_turn(edit outing: Outing, plan: Step, edit results: Results, instruction: Instruction) {
  // A fallback is tried only after the choices before it have failed.
  proved require may_obey(plan, instruction, results)
  proved require outing.is_caught_up()
  claim before obey(_, obeyed) { obeyed == instruction and not obey called }
  claim last obey returned did_work and results.get(instruction.card) == did_work
  claim every card: Int {
    card == instruction.card or results.get(card) == (old results).get(card)
  }

  results[instruction.card] = obey(edit outing, instruction)
}

// When the cards run out, so does he. Nothing says to come home, unless a card does.
fn finish(edit outing: Outing, errand: Errand, results: Results) {
  outing.take_up(none)
  plan = errand.plan()
  last_card = last_reached(errand, none, plan, results)
  ending = standing(plan, results)
  event: Event = match last_card {
    _ if ending is :due(_) => :out_of_time
    some(card) if outing.place != :bakery => :absurd(:stranded(ending == :failed), card)
    _ if outing.is_delivered() => :baked
    some(card) if outing.carried(:butter) is not none => :absurd(:kept_butter, card)
    else => :empty_handed
  }

  if event is :absurd(_, _) { outing.spend(max(0, deadline - outing.time)) }
  outing.show(event)
}

// The card at which a step came to its end. An empty group can be that, though it's never obeyed.
fn last_reached(errand: Errand, id: Int?, step: Step, results: Results) -> Int? {
  :group(mode, steps) = step else return id
  if steps.is_empty() { return id }
  stop = steps.find_where(inner => standing(inner, results) != mode.goes_on_after())
  at = stop else (steps.size - 1)
  last_reached(errand, errand.cards_in(id)[at].id, steps[at], results)
}

pub fn Strip.delivery_time(self) -> Int? {
  @panels.first_where(panel => panel.event is :delivered(_))?.time
}

// The card behind each absurdity, in order.
pub fn Strip.culprits(self) -> List<Int> { @panels.filter_map(panel => panel.culprit()) }

// Whether a card or a group worked, or none if he never reached it or never finished it.
pub fn Strip.verdict(self, errand: Errand, card: Card) -> Bool? {
  if not @has_reached(errand, card) { return none }
  match standing(errand.step_of(card), @results) {
    :worked => true
    :failed => false
    :due(_) => none
  }
}

// An empty group has a standing from the start, so that alone doesn't show that he came to it.
fn Strip.has_reached(self, errand: Errand, card: Card) -> Bool {
  goes_on = errand.mode_of(card.parent).goes_on_after()
  for earlier in errand.cards_in(card.parent) {
    if earlier == card { break }
    if standing(errand.step_of(earlier), @results) != goes_on { return false }
  }

  group = errand.card(card.parent) else return true
  @has_reached(errand, group)
}

pub fn Strip.grade(self) -> Grade {
  if @delivery_time() is none { return :no_butter }
  if @culprits().is_empty() { :perfect } else { :muddled }
}

pub fn earns_star(errand: Errand, morning: Morning) -> Bool {
  send(errand, morning).grade() == :perfect
}
