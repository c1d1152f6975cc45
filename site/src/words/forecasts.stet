// The title and the forecast of a dealt morning.
import ../rules/mornings { Troubles }
import ../rules/village { Person, neighbors }
import ./phrases { capitalized, clock }

// The titles that would suit a morning. There's always at least one.
pub fn titles_for(troubles: Troubles) -> List<Text> {
  var titles: List<Text> = [
    match keepers_of_butter(troubles).size {
      1 => "The Last Pat in the Village"
      2 => "A Tale of Two Pats"
      else => "Butter, Butter Everywhere"
    },
  ]

  for (person, absence) in troubles.absences {
    titles.push(match absence {
      :in_town => "{person.label} Goes to Town"
      :back_at(time) => "Back at {clock(time)}"
      :over_at(place) => if place == :pond { "Among the Ducks" } else { "Business on the Green" }
    })
  }

  for (_, chore) in troubles.chores {
    titles.push(if chore == :laundry { "Sheets to the Wind" } else { "Forty Cheeses" })
  }

  for rumor in troubles.rumors {
    titles.push(if troubles.bears_out(rumor) { "A Word to the Wise" } else { "Idle Talk" })
  }

  if not troubles.bakery_has_eggs() { titles.push("Not an Egg in the Basket") }
  if troubles.lying_place_of(:bowl) is not none { titles.push("The Bowl Goes Astray") }
  if troubles.lying_place_of(:goat) is not none { titles.push("Bathsheba at Large") }
  if troubles.lying_place_of(:spectacles) is not none { titles.push("All a Blur") }
  titles
}

pub fn forecast_for(troubles: Troubles) -> Text {
  butter: Text = match keepers_of_butter(troubles) {
    [only] => "Only {only.label} has butter."
    [one, other] => "{one.label} has butter, and so has {other.label}."
    else => "All three neighbors have butter."
  }

  var people = neighbors.filter_map(person => doings_of(person, troubles))
  if people.is_empty() { people.push("everyone is at home") }
  butter + sentence(people) + sentence(missing_things(troubles))
}

fn keepers_of_butter(troubles: Troubles) -> List<Person> {
  neighbors.filter(person => troubles.has_at_dawn(person, :butter))
}

fn doings_of(person: Person, troubles: Troubles) -> Text? {
  doing: Text = match (troubles.absence_of(person), troubles.chore_of(person)) {
    (some(:in_town), _) => "has gone to town"
    (some(:back_at(time)), _) => "is out until {clock(time)}"
    (some(:over_at(place)), _) => "is taking the air {place.at}"
    (none, some(:laundry)) => "is up to her elbows in sheets"
    (none, some(:cheeses)) => "has forty cheeses to turn"
    (none, none) => return none
  }

  "{person.label} {doing}"
}

fn missing_things(troubles: Troubles) -> List<Text> {
  var missing = List<Text>()
  if not troubles.bakery_has_eggs() { missing.push("the bakery has no eggs") }
  if troubles.lying_place_of(:bowl) is not none { missing.push("the bowl isn’t in the basket") }
  if troubles.lying_place_of(:goat) is not none { missing.push("the goat is at large") }
  if troubles.lying_place_of(:spectacles) is not none {
    missing.push("the parson has lost his spectacles")
  }

  missing
}

// Joins clauses into a sentence that follows another. With no clauses, it's empty.
fn sentence(clauses: [Text]) -> Text {
  last = clauses.last() else return ""
  start = clauses[..clauses.size - 1].join(", ")
  " " + capitalized(if start.is_empty() { "{last}." } else { "{start}, and {last}." })
}
