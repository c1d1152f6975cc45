// The round that was last chosen, and the records. They're saved in the browser, apart from the
// errand, so that damage to one costs nothing of the other.
import json { Json }
import storage
import ./rules/records { Records, Win }
import ./rules/rounds { RoundNumber }

data Saved {
  last_chosen: RoundNumber,
  records: Records,
  // This keeps the notice up once a damaged text has been saved over, until he's next sent.
  was_damaged: Bool = false,
  // A slot saves over a damaged text only when its value changes, which this count makes sure of.
  times_damaged: Int = 0,
}

Saved is Json { times_damaged as "repairs" }

live store = storage.slot(
  "rounds",
  Saved { last_chosen: 1, records: Records() },
  on.outside_change: pool_records(),
)

// The best of all that this tab has won or read. The save may lose a record, but this never does.
pub var records = @store.value.records

pub live last_chosen = @store.value.last_chosen

// Any try at saving ends this, even if there's no room to save over the damaged text.
live is_damaged = @store.is_unreadable and not @store.has_failed

pub live shows_damage_notice = @is_damaged or @store.value.was_damaged

pub fn note_choice(number: RoundNumber) {
  read_missed_save()
  save(it => it.last_chosen = number)
}

pub fn note_sending(win: Win?) {
  if win is some(won) { @records.add(won) }
  read_missed_save()
  save(it => it.was_damaged = false)
}

// A frozen tab misses other tabs' saves, and any damage. If reading again finds a newer save, the
// slot runs `pool_records` before this returns, and that may save.
fn read_missed_save() { @store.read_again() }

// The slot runs this whenever it has read another tab's save. That lacks records if the other tab
// started afresh after damage, or saved at the same moment as this one, since storage has no lock.
// An erased save stays so until a tab next saves.
fn pool_records() {
  saved = @store.found else return
  @records.add_all(saved.records)
  if @records != saved.records {
    save(_ => {})
  }
}

// Every save has this tab's records and any damage that it has found, and then the caller's change.
// That's all one write, since another tab that answers a first write could land on top of a second.
fn save(make_change: pure fn(edit Saved)) {
  (known, is_over_damage) = (copy @records, @is_damaged)
  @store.change(it => {
    it.records.add_all(known)
    if is_over_damage {
      it.was_damaged = true
      it.times_damaged += 1
    }

    make_change(edit it)
  })
}
