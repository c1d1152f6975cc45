// The round that was last chosen, and the records. They're saved in the browser, apart from the
// errand, so that damage to one costs nothing of the other.
import json { Json }
import storage
import ./rules/records { Records, Win }
import ./rules/rounds { RoundNumber }

// `was_damaged` keeps the notice up once a damaged text has been saved over, until he's next sent.
data Saved { last_chosen: RoundNumber, records: Records, was_damaged: Bool = false }
Saved is Json

live store = storage.slot(
  "rounds",
  Saved { last_chosen: 1, records: Records() },
  on.outside_change: pool_records(),
)

// The best of all that this tab has won or read. The save may lose a record, but this never does.
pub var records = @store.value.records

pub live last_chosen = @store.value.last_chosen

live is_unreadable = @store.is_unreadable and not @store.has_failed

// The next sending ends this, even if there's no room to save over the damaged text.
pub live is_damaged = @is_unreadable or @store.value.was_damaged

// A slot saves over a damaged text only when its value changes, which this makes sure of.
fn replace_damaged_text() {
  @store.read_again()
  if @is_unreadable { @store.change(it => it.was_damaged = true) }
}

pub fn note_choice(number: RoundNumber) {
  replace_damaged_text()
  @store.change(it => it.last_chosen = number)
  save_records()
}

pub fn note_sending(win: Win?) {
  replace_damaged_text()
  if @is_damaged { @store.change(it => it.was_damaged = false) }
  if win is some(won) { @records.add(won) }
  save_records()
}

// This adds to the newest records, even if this tab hasn't heard of them.
fn save_records() {
  known = copy @records
  @store.change(it => it.records.add_all(known))
}

// Another tab's save lacks records if that tab started afresh after damage, or saved at the same
// moment as this one, since storage has no lock. An erased save stays so until a tab next saves.
fn pool_records() {
  saved = @store.found else return
  @records.add_all(saved.records)
  if @records != saved.records { save_records() }
}
