fn card(id: Int) -> Step { :single(Instruction { card: id, order: :knock }) }

// Returns the cards that are obeyed, in order, if just the ones in `working` work.
fn obeyed(step: Step, working: [Int]) -> List<Int> {
  var results = Results()
  while standing(step, results) is :due(next) { results[next.card] = working.has(next.card) }
  results.keys()
}

test "a fallback is tried only after the choice before it fails" {
  choices = Step.group(:try_each, [card(1), card(2), card(3)])
  expect obeyed(choices, [1, 2, 3]) == [1]
  expect obeyed(choices, [2, 3]) == [1, 2]
  expect obeyed(choices, []) == [1, 2, 3]
}

test "a list of duties stops at its first failure, and the fallback takes over" {
  duties = Step.group(:do_all, [card(1), card(2), card(3)])
  errand = Step.group(:do_all, [:group(:try_each, [duties, card(4)]), card(5)])
  expect obeyed(errand, [1, 2, 3, 4, 5]) == [1, 2, 3, 5]
  expect obeyed(errand, [1, 3, 4, 5]) == [1, 2, 4, 5]
  expect obeyed(errand, [1, 3, 5]) == [1, 2, 4]
}

test "doing all of nothing works, and trying nothing fails" {
  expect standing(:group(:do_all, []), Results()) == :worked
  expect standing(:group(:try_each, []), Results()) == :failed
}
