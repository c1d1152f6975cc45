// Mixes the village's troubles into a morning, which has no words yet.
import random { Rng }
import ./mornings { Absence, Chore, Morning, Rumor, Weather }
import ./village { Item, Person, Place }

pub const neighbors: List<Person> = [:pell, :dunn, :quill]

const pats: List<Item> = [:pell_butter, :dunn_butter, :quill_butter]
const strays: List<Item> = [:bowl, :goat, :spectacles]
const usual_chores: List<(Person, Chore)> = [(:pell, :laundry), (:dunn, :cheeses)]
const beyond_bakery = Place.all.filter(place => place != :bakery)

// Each list is in a fixed order, so two mornings with the same troubles have equal lists.
pub fn roll_troubles(edit rng: Rng, only_butter: Person?) -> Morning {
  weather = pick(edit rng, Weather.all)
  var morning = Morning { title: "", forecast: "", hint: "", weather, items: [] }
  stock_larders(edit morning, edit rng, only_butter)
  occupy_neighbors(edit morning, edit rng)
  mislay_things(edit morning, edit rng)
  spread_rumors(edit morning, edit rng)
  morning
}

// Of Rng's ways to choose, `below` is one that gives the same answers in every release of Stet.
pub fn pick<T: Copy>(edit rng: Rng, choices: [T]) -> T { choices[rng.below(choices.size)] }

fn one_in(edit rng: Rng, count: Int) -> Bool { rng.below(count) == 0 }

fn stock_larders(edit morning: Morning, edit rng: Rng, only_butter: Person?) {
  keeper = only_butter else pick(edit rng, neighbors)
  for pat in pats {
    if pat.owner == keeper or (only_butter is none and one_in(edit rng, 3)) {
      morning.items.push((pat, :kept_by(pat.owner)))
    }
  }

  // Pim never has two lots of eggs, since a card couldn't say which the parson is to get back.
  if one_in(edit rng, 3) {
    morning.items.push((:baker_eggs, :elsewhere))
    if not one_in(edit rng, 4) { morning.items.push((:quill_eggs, :kept_by(:quill))) }
  }
}

fn occupy_neighbors(edit morning: Morning, edit rng: Rng) {
  for person in neighbors {
    absence: Absence = match rng.below(8) {
      0 => :in_town
      1 => :back_at(7 * 60 + 30 + 15 * rng.below(5))
      2 => :over_at(:green)
      3 => :over_at(:pond)
      else => continue
    }

    if absence is :over_at(_) and morning.absences.any(entry => entry.1 == absence) { continue }
    morning.absences.push((person, absence))
  }

  // The washtub and the cheeses stay at home.
  for (person, chore) in usual_chores {
    if morning.absence_of(person) is none and one_in(edit rng, 2) {
      morning.chores.push((person, chore))
    }
  }
}

fn mislay_things(edit morning: Morning, edit rng: Rng) {
  for item in strays {
    if not one_in(edit rng, 3) { continue }
    place = pick(edit rng, beyond_bakery)

    // Nobody asks for a thing that's at their feet, or for a bowl to come home that's there.
    haunt = morning.haunt_of(item.owner)
    if place == haunt or (item == :bowl and place == :cottage and haunt is not none) { continue }
    morning.items.push((item, :lying(place)))
    if item.owner == :quill and (morning.parson_lost is none or one_in(edit rng, 2)) {
      morning.parson_lost = item.kind
    }
  }
}

fn spread_rumors(edit morning: Morning, edit rng: Rng) {
  lost = strays.filter_map(item => morning.lying_place_of(item).map(place => (item, place)))
  if lost.is_empty() { return }
  for teller in Person.all {
    haunt = morning.haunt_of(teller) else continue
    if one_in(edit rng, 2) { continue }
    (item, truth) = pick(edit rng, lost)
    place = if one_in(edit rng, 2) { truth } else { pick(edit rng, beyond_bakery) }

    // A rumor may be false, but not of a thing or a place that's in the teller's own picture.
    if teller == item.owner or haunt == truth or haunt == place { continue }
    morning.rumors.push(Rumor { teller, kind: item.kind, place })
  }
}
