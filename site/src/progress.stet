// The round that was last chosen, and the records. They're saved in the browser, apart from the
// errand, so that damage to one costs nothing of the other.
import json { Json }
import storage
import ./rules/records { Records, Win }
import ./rules/rounds { RoundNumber }

data Saved { last_chosen: RoundNumber, records: Records }
Saved is Json

live store = storage.slot(
  "rounds",
  Saved { last_chosen: 1, records: Records() },
  on.outside_change: restore_lost_wins(),
)

var own_wins = List<Win>()

pub live last_chosen = @store.value.last_chosen
pub live records = @store.value.records

pub fn note_choice(number: RoundNumber) { @store.change(it => it.last_chosen = number) }

pub fn note_win(win: Win) {
  @own_wins.push(win)
  save_wins()
}

// This adds to the newest records, even if this tab hasn't heard of them.
fn save_wins() {
  wins = copy @own_wins
  @store.change(it => for win in wins { it.records.add(win) })
}

// Storage has no lock, so of two tabs that save at the same moment, one writes over the other.
fn restore_lost_wins() {
  saved = @store.found else return
  if @own_wins.any(win => saved.records.is_beaten_by(win)) { save_wins() }
}
