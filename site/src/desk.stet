// The errand that's being written, which is saved in the browser, and the card that's selected.
import json { Json }
import storage
import extra/undo
import extra/viewers/nesting
import ./rules/errand { Errand, Face, max_cards }
import ./rules/plan { Mode }
import ./rules/samples { first_draft }

data Saved { errand: Errand }
Saved is Json

// A removed card's id is given out again, so a card that arrives during this visit also gets a
// serial number, which never is. These are kept by id.
pub data Version { errand: Errand, serials: Map<Int, Int> }

// Undo would erase whatever another tab has just written, so that clears the history. It clears
// the selection too, and counts every card as new, since any id may now be another card's.
live store =
  storage.slot("errand", Saved { errand: first_draft }, on.outside_change: start_afresh())

var history = undo.History<Version>.new()
var serials = Map<Int, Int>()
var last_serial = 0
var selected_id: Int? = none

pub live errand = @store.value.errand
pub live version = Version { errand: @errand, serials: @serials }
pub live selected = @errand.card(@selected_id)
pub live is_full = @errand.cards.size >= max_cards
pub live can_undo = @history.can_undo()
pub live can_redo = @history.can_redo()

// The next edit ends this, even if there's no room to save it over the damaged text.
pub live is_save_unreadable = @store.is_unreadable and not @store.has_failed

fn start_afresh() {
  @history.clear()
  @selected_id = none
  for id in 1..=max_cards { count_as_new(id) }
}

fn count_as_new(id: Int) {
  @last_serial += 1
  @serials[id] = @last_serial
}

// Whether the very card that had this id then is on the desk now, with the same words.
pub fn still_has(earlier: Version, id: Int) -> Bool {
  @errand.card(id)?.face == earlier.errand.card(id)?.face
    and @serials.get(id) == earlier.serials.get(id)
}

// A frozen tab misses other tabs' saves. If this one has, it shows the newer errand and returns
// false, since the change was meant for cards that may have gone.
fn write(changed: Errand) -> Bool {
  seen = copy @errand
  was_written = @store.change(it => {
    if it.errand != seen { return false }
    it.errand = changed
    true
  })

  if not was_written { start_afresh() }
  was_written
}

fn save(changed: Errand, is_all_new: Bool = false) -> ignorable Bool {
  if changed.is_same_as(@errand) { return true }
  @history.record(@version)
  for card in changed.cards {
    if is_all_new or @errand.card(card.id) is none { count_as_new(card.id) }
  }

  write(changed)
}

pub fn select(id: Int?) { @selected_id = id }

// The new card is selected, so that the next one follows it, or goes into it if it's a group.
pub fn add(face: Face) {
  var changed = copy @errand
  id = changed.add(face, @selected_id) else return
  if save(changed) { @selected_id = id }
}

pub fn wrap(id: Int, mode: Mode) {
  var changed = copy @errand
  group = changed.wrap(id, mode) else return
  if save(changed) { @selected_id = group }
}

pub fn rewrite(id: Int, face: Face) {
  var changed = copy @errand
  changed.rewrite(id, face)
  save(changed)
}

pub fn remove(id: Int) {
  var changed = copy @errand
  changed.remove(id)
  save(changed)
  @selected_id = none
}

pub fn move(wanted: nesting.Move) {
  var changed = copy @errand
  changed.move(wanted)
  save(changed)
}

pub fn has_nothing_to_lose() -> Bool { @errand.cards.is_empty() or @errand.reads_like(first_draft) }

pub fn replace_errand(other: Errand) {
  save(other, is_all_new: true)
  @selected_id = none
}

pub fn undo_change() {
  var earlier = copy @version
  if @history.undo(edit earlier) { restore(earlier) }
}

pub fn redo_change() {
  var later = copy @version
  if @history.redo(edit later) { restore(later) }
}

fn restore(other: Version) {
  if write(other.errand) { @serials = other.serials }
}
