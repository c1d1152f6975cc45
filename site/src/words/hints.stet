// The baker's hint for a dealt morning: whose butter to go for, and how to get past each obstacle.
import ../rules/calling { usual_wait }
import ../rules/mornings { Troubles, start_time }
import ../rules/outing { walking_minutes }
import ../rules/village { Item, Kind, Person, neighbors }
import ./phrases { capitalized, clock }

// This takes the way that needs least explaining. It's none if nobody's butter can be had.
pub fn hint_for(troubles: Troubles) -> Text? {
  ways = neighbors.filter_map(person => way_to_butter(person, troubles))
  (try ways.min_by(way => way.size)).join(" ")
}

// Each way is a list of things to explain, in the order that Pim would need them.
fn way_to_butter(person: Person, troubles: Troubles) -> List<Text>? {
  if person != :dunn { return way_to_borrow(:butter, person, troubles) }
  if not troubles.has_at_dawn(:dunn, :butter) { return none }

  var way: List<Text> = ["Farmer Dunn has butter to swap for eggs."]
  if not troubles.bakery_has_eggs() {
    way.push("The bakery has none.")
    way.append(try way_to_borrow(:eggs, :quill, troubles))
  }

  way.append(try way_to_meet(:dunn, troubles, was_just_named: way.size == 1))
  way.push("Then swap the eggs.")
  way
}

fn way_to_borrow(kind: Kind, lender: Person, troubles: Troubles) -> List<Text>? {
  if not troubles.has_at_dawn(lender, kind) { return none }
  price = Item.all.first_where(item => item.kind == troubles.price_of(lender))
  (terms, lead_in): (Text, Text) = match price?.kind.label {
    some(thing) => (", but wants {thing} first", "Hand over {thing}, and then")
    none => ("", "Then")
  }

  var way: List<Text> = ["{lender.label} has {kind.name} to lend{terms}."]
  if price is some(item) { way.append(way_to_fetch(item, troubles)) }
  way.append(try way_to_meet(lender, troubles, was_just_named: way.size == 1))
  way.push("{lead_in} borrow {kind.label}.")
  way
}

// It's empty if the thing is in Pim's basket.
fn way_to_fetch(item: Item, troubles: Troubles) -> List<Text> {
  place = troubles.lying_place_of(item) else return []
  var way: List<Text> = ["Go and look {place.at}, and fetch {item.kind.label} from there."]
  for rumor in troubles.rumors {
    if rumor.kind != item.kind { continue }
    way.push(
      if troubles.bears_out(rumor) {
        "{capitalized(rumor.teller.label)}’s news is sound."
      } else {
        "Don’t trust {rumor.teller.label}’s news."
      }
    )
  }

  way
}

// It's none if they're in town.
fn way_to_meet(person: Person, troubles: Troubles, was_just_named: Bool = false) -> List<Text>? {
  (they, them): (Str, Str) = if person == :pell { ("She", "her") } else { ("He", "him") }
  (name, door) = (if was_just_named { they } else { person.label }, person.home.at)
  absence = troubles.absence_of(person) else {
    if troubles.chore_of(person) is none { return ["{name} is in, so call {door}."] }
    return ["{name} is busy, so lend a hand {door}."]
  }

  match absence {
    :in_town => none
    :over_at(place) => [
      "{name} is {place.at}, so knock {door} to read the note. "
        + "If the knock fails, go and find {them}.",
    ]
    // Pim may be there over an hour too soon, and waits that long only if he has read the note.
    :back_at(time) if time > start_time + walking_minutes + usual_wait => [
      "{name} is out until {clock(time)}, so knock {door} to read the note.",
      "If the knock fails, wait.",
    ]
    :back_at(time) => ["{name} is out until {clock(time)}, so wait {door}."]
  }
}
