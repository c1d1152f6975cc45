// The round that was last chosen, which is saved in the browser apart from the errand.
import json { Json }
import storage
import ./rules/rounds { RoundNumber }

data Saved { last_chosen: RoundNumber }
Saved is Json

live store = storage.slot("rounds", Saved { last_chosen: 1 })

pub live last_chosen = @store.value.last_chosen

pub fn note_choice(number: RoundNumber) { @store.change(it => it.last_chosen = number) }
