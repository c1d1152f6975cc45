// The errand that the player starts from, and the two answers: one to round 1, and one to all the
// dealt rounds. The menu calls the open round's answer "the baker's own errand".
import ./errand { Errand }
import ./plan { Order }

pub type Sketch = card(Order) | all(List<Sketch>) | try_each(List<Sketch>)

pub fn write_out(sketches: [Sketch]) -> Errand {
  var errand = Errand()
  write_into(edit errand, none, sketches)
  errand
}

fn write_into(edit errand: Errand, group: Int?, sketches: [Sketch]) {
  for sketch in sketches {
    match sketch {
      :card(order) => _ = errand.add(:order(order), group)
      :all(inner) | :try_each(inner) => {
        id = errand.add(:group(if sketch is :all(_) { :do_all } else { :try_each }), group)
        write_into(edit errand, id, inner)
      }
    }
  }
}

pub const first_draft = write_out([
  :try_each([
    :all([:card(:go(:cottage)), :card(:hand_over(:named(:bowl))), :card(:borrow(:butter))]),
  ]),
  :card(:go(:bakery)),
  :card(:hand_over(:named(:butter))),
])

const call_on_pell = Sketch.all([
  :card(:go(:cottage)),
  :try_each([:card(:knock), :card(:find(:pell)), :card(:help)]),
  :card(:fetch(:named(:bowl))),
  :card(:hand_over(:named(:bowl))),
  :card(:borrow(:butter)),
])

const call_on_dunn = Sketch.all([
  :card(:go(:dairy)),
  :try_each([:card(:knock), :card(:help), :card(:wait)]),
  :card(:ask_news),
  :card(:swap(:eggs)),
])

const call_on_quill = Sketch.all([
  :card(:go(:parsonage)),
  :try_each([:card(:knock), :card(:find(:quill))]),
  :try_each([:all([:card(:fetch(:requested)), :card(:hand_over(:requested))]), :card(:shrug)]),
  :try_each([
    :card(:borrow(:butter)),
    :all([:card(:borrow(:eggs)), :card(:go(:dairy)), :card(:swap(:eggs))]),
  ]),
])

pub const round_one_answer = write_out([
  :card(:ask_news),
  :try_each([call_on_pell, call_on_dunn, call_on_quill]),
  :card(:go(:bakery)),
  :card(:hand_over(:named(:butter))),
])

const swap_with_dunn = Sketch.all([
  :card(:go(:dairy)),
  :try_each([:card(:knock), :card(:find(:dunn)), :card(:help)]),
  :card(:swap(:eggs)),
])

const borrow_from_quill = Sketch.try_each([:card(:borrow(:butter)), :card(:borrow(:eggs))])

// He walks round the village first, so he needs no rumors, and he calls a second time on whoever
// was out, which is quicker than waiting at the wrong door.
pub const dealt_round_answer = write_out([
  :card(:go(:green)),
  :card(:go(:pond)),
  :try_each([
    swap_with_dunn,
    :all([:card(:go(:parsonage)), call_on_pell]),
    :all([
      :card(:go(:parsonage)),
      :try_each([:card(:knock), :card(:find(:quill))]),
      :try_each([
        borrow_from_quill,
        :all([:card(:fetch(:requested)), :card(:hand_over(:requested)), borrow_from_quill]),
      ]),
      :try_each([:card(:fetch(:named(:butter))), swap_with_dunn]),
    ]),
    call_on_pell,
    swap_with_dunn,
  ]),
  :card(:go(:bakery)),
  :card(:hand_over(:named(:butter))),
])
