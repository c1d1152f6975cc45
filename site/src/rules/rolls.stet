// Rolls a morning's troubles by chance.
//
// Adding, dropping or moving a roll changes every dealt round. The top of rounds.stet says why that
// matters.
import random { Rng }
import ./mornings { Absence, Chore, Rumor, Troubles }
import ./village { Item, Person, Place, neighbors }

const pats: List<Item> = [:pell_butter, :dunn_butter, :quill_butter]
const strays: List<Item> = [:bowl, :goat, :spectacles]
const usual_chores: List<(Person, Chore)> = [(:pell, :laundry), (:dunn, :cheeses)]
const beyond_bakery = Place.all.filter(place => place != :bakery)

// Each list is in a fixed order, so `==` tells whether two rolls came out the same.
pub fn roll_troubles(edit rng: Rng, only_butter: Person?) -> Troubles {
  var troubles = Troubles {}
  stock_larders(edit troubles, edit rng, only_butter)
  occupy_neighbors(edit troubles, edit rng)
  mislay_things(edit troubles, edit rng)
  spread_rumors(edit troubles, edit rng)
  troubles
}

// Of Rng's ways to choose, `below` is one that gives the same answers in every release of Stet.
pub fn pick<T: Copy>(edit rng: Rng, choices: [T]) -> T { choices[rng.below(choices.size)] }

fn one_in(edit rng: Rng, count: Int) -> Bool { rng.below(count) == 0 }

fn stock_larders(edit troubles: Troubles, edit rng: Rng, only_butter: Person?) {
  keeper = only_butter else pick(edit rng, neighbors)
  for pat in pats {
    if pat.owner == keeper or (only_butter is none and one_in(edit rng, 3)) {
      troubles.items.push((pat, :kept_by(pat.owner)))
    }
  }

  // Pim never has two lots of eggs, since a card couldn't say which the parson is to get back.
  if one_in(edit rng, 3) {
    troubles.items.push((:baker_eggs, :elsewhere))
    if not one_in(edit rng, 4) { troubles.items.push((:quill_eggs, :kept_by(:quill))) }
  }
}

fn occupy_neighbors(edit troubles: Troubles, edit rng: Rng) {
  for person in neighbors {
    absence: Absence = match rng.below(8) {
      0 => :in_town
      1 => :back_at(7 * 60 + 30 + 15 * rng.below(5))
      2 => :over_at(:green)
      3 => :over_at(:pond)
      else => continue
    }

    if absence is :over_at(_) and troubles.absences.any(entry => entry.1 == absence) { continue }
    troubles.absences.push((person, absence))
  }

  // The washtub and the cheeses stay at home.
  for (person, chore) in usual_chores {
    if troubles.absence_of(person) is none and one_in(edit rng, 2) {
      troubles.chores.push((person, chore))
    }
  }
}

fn mislay_things(edit troubles: Troubles, edit rng: Rng) {
  for item in strays {
    if not one_in(edit rng, 3) { continue }
    place = pick(edit rng, beyond_bakery)

    // Nobody asks for a thing that's at their feet, or for a bowl to come home that's there.
    haunt = troubles.haunt_of(item.owner)
    if place == haunt or (item == :bowl and place == :cottage and haunt is not none) { continue }
    troubles.items.push((item, :lying(place)))
    if item.owner == :quill and (troubles.parson_lost is none or one_in(edit rng, 2)) {
      troubles.parson_lost = item.kind
    }
  }
}

fn spread_rumors(edit troubles: Troubles, edit rng: Rng) {
  lost = strays.filter_map(item => troubles.lying_place_of(item).map(place => (item, place)))
  if lost.is_empty() { return }
  for teller in Person.all {
    haunt = troubles.haunt_of(teller) else continue
    if one_in(edit rng, 2) { continue }
    (item, truth) = pick(edit rng, lost)
    place = if one_in(edit rng, 2) { truth } else { pick(edit rng, beyond_bakery) }

    // A rumor may be false, but not of a thing or a place that's in the teller's own picture.
    if teller == item.owner or haunt == truth or haunt == place { continue }
    troubles.rumors.push(Rumor { teller, kind: item.kind, place })
  }
}
