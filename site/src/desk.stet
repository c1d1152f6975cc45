// The errand that's being written, which is saved in the browser, and the card that's selected.
import json { Json }
import storage
import extra/undo
import extra/viewers/nesting
import ./rules/errand { Errand, Face, max_cards }
import ./rules/plan { Mode }
import ./rules/samples { first_draft }

pub const undo_steps = 1000

data Saved { errand: Errand }
Saved is Json

// A removed card's id is given out again, so a card that arrives during this visit also gets a
// serial number, which never is. These are kept by id.
pub data Version { errand: Errand, serials: Map<Int, Int> }

live store =
  storage.slot("errand", Saved { errand: first_draft }, on.outside_change: follow_other_tab())

pub var version = Version { errand: @store.value.errand, serials: Map() }
var history = undo.History<Version>.new(max_steps: undo_steps)
var last_serial = 0
var selected_id: Int? = none

pub live errand = @version.errand
pub live selected = @errand.card(@selected_id)
pub live is_full = @errand.cards.size >= max_cards
pub live can_undo = @history.can_undo()
pub live can_redo = @history.can_redo()

// The next edit ends this, even if there's no room to save it over the damaged text.
pub live shows_damage_notice = @store.is_unreadable and not @store.has_failed

// Whether the very card that had this id then is on the desk now, with the same words.
pub fn still_has(earlier: Version, id: Int) -> Bool {
  @errand.card(id)?.face == earlier.errand.card(id)?.face
    and @version.serials.get(id) == earlier.serials.get(id)
}

// Every change, from this tab or another, is one step of Undo.
fn step_to(changed: Errand, is_all_new: Bool) {
  @history.record(@version)
  for card in changed.cards {
    if is_all_new or @errand.card(card.id) is none {
      @last_serial += 1
      @version.serials[card.id] = @last_serial
    }
  }

  @version.errand = changed
}

// The slot runs this whenever it has read another tab's save. It clears the selection, and counts
// every card as new, since any id may now be another card's.
fn follow_other_tab() {
  if @store.value.errand.is_same_as(@errand) { return }
  step_to(@store.value.errand, is_all_new: true)
  @selected_id = none
}

// A frozen tab misses other tabs' saves. If this one has, it shows the newer errand and returns
// true. The caller then drops its change, which was meant for cards that may have gone.
fn read_missed_save() -> Bool {
  seen = copy @errand
  @store.read_again()  // If there's a newer save, this runs `follow_other_tab` before it returns.
  @errand != seen
}

fn save() { @store.set(Saved { errand: @errand }) }

// Returns whether the edit was made. It isn't if it changes nothing, or gives way to a missed save.
fn make_edit(changed: Errand, is_all_new: Bool = false) -> ignorable Bool {
  if changed.is_same_as(@errand) { return false }
  if read_missed_save() { return false }
  step_to(changed, is_all_new)
  save()
  true
}

pub fn select(id: Int?) { @selected_id = id }

// The new card is selected, so that the next one follows it, or goes into it if it's a group.
pub fn add(face: Face) {
  var changed = copy @errand
  id = changed.add(face, @selected_id) else return
  if make_edit(changed) { @selected_id = id }
}

pub fn wrap(id: Int, mode: Mode) {
  var changed = copy @errand
  group = changed.wrap(id, mode) else return
  if make_edit(changed) { @selected_id = group }
}

pub fn rewrite(id: Int, face: Face) {
  var changed = copy @errand
  changed.rewrite(id, face)
  make_edit(changed)
}

pub fn remove(id: Int) {
  var changed = copy @errand
  changed.remove(id)
  make_edit(changed)
  @selected_id = none
}

pub fn move(wanted: nesting.Move) {
  var changed = copy @errand
  changed.move(wanted)
  make_edit(changed)
}

pub fn has_nothing_to_lose() -> Bool { @errand.cards.is_empty() or @errand.reads_like(first_draft) }

pub fn replace_errand(other: Errand) {
  make_edit(other, is_all_new: true)
  @selected_id = none
}

pub fn undo_change() {
  if not read_missed_save() and @history.undo(edit @version) { save() }
}

pub fn redo_change() {
  if not read_missed_save() and @history.redo(edit @version) { save() }
}
