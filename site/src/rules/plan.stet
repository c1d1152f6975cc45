// The logic of nested cards: which one is due next, given how the earlier ones turned out.
import json { Json }
import ./village { Kind, Person, Place }

// `requested` stands for whatever a neighbor asked him for last.
pub type Ware = named(Kind) | requested

pub type Order =
  | go(Place)
  | find(Person)
  | fetch(Ware)
  | knock
  | wait
  | help
  | ask_news
  | borrow(Kind)
  | swap(Kind)
  | hand_over(Ware)
  | shrug

pub type Mode = do_all | try_each

pub Ware is Json
pub Order is Json
pub Mode is Json

pub data Instruction { card: Int, order: Order }
pub type Step = single(Instruction) | group(Mode, List<Step>)

// For each card that has been obeyed, whether it worked.
pub type Results = Map<Int, Bool>

pub type Standing = worked | failed | due(Instruction)

pub fn Mode.goes_on_after(self) -> Standing {
  if self == :try_each { :failed } else { :worked }
}

pub spec fn has_worked(step: Step, results: Results) -> Bool {
  match step {
    :single(instruction) => results.get(instruction.card) == true
    :group(:do_all, steps) => every inner in steps { has_worked(inner, results) }
    :group(:try_each, steps) => any inner in steps { has_worked(inner, results) }
  }
}

pub spec fn has_failed(step: Step, results: Results) -> Bool {
  match step {
    :single(instruction) => results.get(instruction.card) == false
    :group(:do_all, steps) => any inner in steps { has_failed(inner, results) }
    :group(:try_each, steps) => every inner in steps { has_failed(inner, results) }
  }
}

// An instruction may be obeyed if, in every group around it, all the earlier choices have failed
// or all the earlier duties have worked.
pub spec fn may_obey(step: Step, instruction: Instruction, results: Results) -> Bool {
  match step {
    :single(only) => only == instruction and not results.has(instruction.card)
    :group(mode, steps) => any at in 0..steps.size {
      may_obey(steps[at], instruction, results)
        and every earlier in 0..at { is_passed(mode, steps[earlier], results) }
    }
  }
}

pub spec fn is_passed(mode: Mode, step: Step, results: Results) -> Bool {
  if mode == :try_each { has_failed(step, results) } else { has_worked(step, results) }
}

pub fn standing(step: Step, results: Results) -> Standing {
  claim if result == :worked { has_worked(step, results) }
  claim if result == :failed { has_failed(step, results) }
  claim if result is :due(instruction) { may_obey(step, instruction, results) }

  match step {
    :single(instruction) => {
      did_work = results.get(instruction.card) else return :due(instruction)
      if did_work { :worked } else { :failed }
    }
    :group(mode, steps) => {
      goes_on = mode.goes_on_after()
      for inner in steps {
        inner_standing = standing(inner, results)
        if inner_standing != goes_on { return inner_standing }
      }

      goes_on
    }
  }
}
