// The title and the forecast of a dealt morning.
import ../rules/mornings { Morning }
import ../rules/troubles { neighbors }
import ../rules/village { Person }
import ./phrases { capitalized, clock }

// The titles that would suit a morning. There's always at least one.
pub fn titles_for(morning: Morning) -> List<Text> {
  var titles: List<Text> = [
    match keepers_of_butter(morning).size {
      1 => "The Last Pat in the Village"
      2 => "A Tale of Two Pats"
      else => "Butter, Butter Everywhere"
    },
  ]

  for (person, absence) in morning.absences {
    titles.push(match absence {
      :in_town => "{person.label} Goes to Town"
      :back_at(time) => "Back at {clock(time)}"
      :over_at(place) => if place == :pond { "Among the Ducks" } else { "Business on the Green" }
    })
  }

  for (_, chore) in morning.chores {
    titles.push(if chore == :laundry { "Sheets to the Wind" } else { "Forty Cheeses" })
  }

  for rumor in morning.rumors {
    titles.push(if morning.bears_out(rumor) { "A Word to the Wise" } else { "Idle Talk" })
  }

  if not morning.bakery_has_eggs() { titles.push("Not an Egg in the Basket") }
  if morning.lying_place_of(:bowl) is not none { titles.push("The Bowl Goes Astray") }
  if morning.lying_place_of(:goat) is not none { titles.push("Bathsheba at Large") }
  if morning.lying_place_of(:spectacles) is not none { titles.push("All a Blur") }
  titles
}

pub fn forecast_for(morning: Morning) -> Text {
  butter: Text = match keepers_of_butter(morning) {
    [only] => "Only {only.label} has butter."
    [one, other] => "{one.label} has butter, and so has {other.label}."
    else => "All three neighbors have butter."
  }

  var people = neighbors.filter_map(person => doings_of(person, morning))
  if people.is_empty() { people.push("everyone is at home") }
  butter + sentence(people) + sentence(missing_things(morning))
}

fn keepers_of_butter(morning: Morning) -> List<Person> {
  neighbors.filter(person => morning.has_at_dawn(person, :butter))
}

fn doings_of(person: Person, morning: Morning) -> Text? {
  doing: Text = match (morning.absence_of(person), morning.chore_of(person)) {
    (some(:in_town), _) => "has gone to town"
    (some(:back_at(time)), _) => "is out until {clock(time)}"
    (some(:over_at(place)), _) => "is taking the air {place.at}"
    (none, some(:laundry)) => "is up to her elbows in sheets"
    (none, some(:cheeses)) => "has forty cheeses to turn"
    (none, none) => return none
  }

  "{person.label} {doing}"
}

fn missing_things(morning: Morning) -> List<Text> {
  var missing = List<Text>()
  if not morning.bakery_has_eggs() { missing.push("the bakery has no eggs") }
  if morning.lying_place_of(:bowl) is not none { missing.push("the bowl isn’t in the basket") }
  if morning.lying_place_of(:goat) is not none { missing.push("the goat is at large") }
  if morning.lying_place_of(:spectacles) is not none {
    missing.push("the parson has lost his spectacles")
  }

  missing
}

// Joins clauses into a sentence that follows another. With no clauses, it's empty.
fn sentence(clauses: [Text]) -> Text {
  last = clauses.last() else return ""
  start = clauses[..clauses.size - 1].join(", ")
  " " + capitalized(if start.is_empty() { "{last}." } else { "{start}, and {last}." })
}
