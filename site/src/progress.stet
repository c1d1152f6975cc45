// The round that was last chosen, and the records. They're saved in the browser, apart from the
// errand, so that damage to one costs nothing of the other.
import json { Json }
import storage
import ./rules/records { Records, Win }
import ./rules/rounds { RoundNumber }

// `was_damaged` keeps the notice up once a damaged text has been saved over, until he's next sent.
data Saved { last_chosen: RoundNumber, records: Records, was_damaged: Bool = false }
Saved is Json

live store = storage.slot(
  "rounds",
  Saved { last_chosen: 1, records: Records() },
  on.outside_change: restore_lost_wins(),
)

var own_wins = List<Win>()

pub live last_chosen = @store.value.last_chosen
pub live records = @store.value.records

live is_unreadable = @store.is_unreadable and not @store.has_failed

// The next sending ends this, even if there's no room to save over the damaged text.
pub live is_damaged = @is_unreadable or @store.value.was_damaged

// A slot saves over a damaged text only when its value changes, which this makes sure of.
fn replace_damaged_text() {
  @store.read_again()
  if @is_unreadable { @store.change(it => it.was_damaged = true) }
}

pub fn note_choice(number: RoundNumber) {
  replace_damaged_text()
  @store.change(it => it.last_chosen = number)
}

pub fn note_sending(win: Win?) {
  replace_damaged_text()
  if @is_damaged { @store.change(it => it.was_damaged = false) }
  @own_wins.push(win else return)
  save_wins()
}

// This adds to the newest records, even if this tab hasn't heard of them.
fn save_wins() {
  wins = copy @own_wins
  @store.change(it => for win in wins { it.records.add(win) })
}

// Storage has no lock, so of two tabs that save at the same moment, one writes over the other.
fn restore_lost_wins() {
  saved = @store.found else return
  if @own_wins.any(win => saved.records.is_beaten_by(win)) { save_wins() }
}
