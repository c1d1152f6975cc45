// Only proofs are here. They show that no card has two places in the plan, so that its recorded
// result can't be taken for another's.
part of errand

// A path has a position in each group, from the outermost.
spec fn step_at(plan: Step, path: [Size]) -> Step? {
  position = path.last() else return plan
  :group(_, steps) = try step_at(plan, path[..path.size - 1]) else return none
  steps.get(position)
}

spec fn card_at(errand: Errand, path: [Size]) -> Card? {
  position = try path.last()
  group = card_at(errand, path[..path.size - 1])
  if path.size > 1 and group is none { return none }
  errand.cards.filter(card => card.parent == group?.id).get(position)
}

proof fn each_step_is_its_card(errand: Errand, plan: Step, path: [Size]) {
  require errand.has_plan(plan) and path.size > 0
  claim if step_at(plan, path) is some(step) {
    card_at(errand, path) is some(card) and errand.reads_as(card.id, card.face, step)
  }

  if path.size > 1 { each_step_is_its_card(errand, plan, path[..path.size - 1]) }
}

proof fn a_card_has_one_path(errand: Errand, path: [Size], other: [Size]) {
  require card_at(errand, path) is some(card) and card_at(errand, other)?.id == card.id
  claim path == other

  if path.size > 1 and other.size > 1 {
    a_card_has_one_path(errand, path[..path.size - 1], other[..other.size - 1])
  }
}

pub proof fn no_card_is_planned_twice(errand: Errand, plan: Step, path: [Size], other: [Size]) {
  require errand.has_plan(plan) and path != other
  claim if step_at(plan, path) is some(:single(one))
      and step_at(plan, other) is some(:single(another)) {
    one.card != another.card
  }

  if path.size > 0 and other.size > 0 {
    each_step_is_its_card(errand, plan, path)
    each_step_is_its_card(errand, plan, other)
    if card_at(errand, path) is some(card) and card_at(errand, other)?.id == card.id {
      a_card_has_one_path(errand, path, other)
    }
  }
}
