// The round that was last chosen, and the records. They're saved in the browser, apart from the
// errand, so that damage to one costs nothing of the other.
import json { Json }
import storage
import ./rules/records { Records, Win }
import ./rules/rounds { RoundNumber }

data Saved {
  last_chosen: RoundNumber,
  records: Records,
  // This keeps the notice up once a damaged text has been saved over, until he's next sent.
  was_damaged: Bool = false,
  // A slot saves over a damaged text only when its value changes, which this makes sure of.
  repairs: Int = 0,
}

Saved is Json

live store = storage.slot(
  "rounds",
  Saved { last_chosen: 1, records: Records() },
  on.outside_change: pool_records(),
)

// The best of all that this tab has won or read. The save may lose a record, but this never does.
pub var records = @store.value.records

pub live last_chosen = @store.value.last_chosen

live is_unreadable = @store.is_unreadable and not @store.has_failed

// The next sending ends this, even if there's no room to save over the damaged text.
pub live is_damaged = @is_unreadable or @store.value.was_damaged

pub fn note_choice(number: RoundNumber) { save(chosen: number) }

pub fn note_sending(win: Win?) {
  if win is some(won) { @records.add(won) }
  save(ends_notice: true)
}

// This adds to the newest records, even if this tab hasn't heard of them. It writes just once,
// since another tab that answers a first write could land on top of a second.
fn save(chosen: RoundNumber? = none, ends_notice: Bool = false) {
  @store.read_again()
  (known, is_repair) = (copy @records, @is_unreadable)
  @store.change(it => {
    it.records.add_all(known)
    if chosen is some(number) { it.last_chosen = number }
    it.was_damaged = (it.was_damaged or is_repair) and not ends_notice
    if is_repair { it.repairs += 1 }
  })
}

// Another tab's save lacks records if that tab started afresh after damage, or saved at the same
// moment as this one, since storage has no lock. An erased save stays so until a tab next saves.
fn pool_records() {
  saved = @store.found else return
  @records.add_all(saved.records)
  if @records != saved.records { save() }
}
