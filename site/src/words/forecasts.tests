// These read every dealt morning's words as a player would, and hold them against the village.
import ../rules/helpers { dealt_mornings, keepers_of, morning_of }
import ../rules/mornings { deadline, start_time }
import ../rules/rounds { Round }
import ../rules/village { Item }

test "every round has ten different titles" {
  set_time_limit(120s)
  for number in 1..=999 {
    expect Set.of(Round.of(number).mornings.map(it => it.title)).size == 10
  }
}

test "every title is true of its morning" {
  set_time_limit(120s)
  for morning in dealt_mornings() {
    facts = troubles_in(morning.troubles)
    expect match morning.title {
      "The Last Pat in the Village" => keepers_of(:butter, morning.troubles).size == 1
      "A Tale of Two Pats" => keepers_of(:butter, morning.troubles).size == 2
      "Butter, Butter Everywhere" => keepers_of(:butter, morning.troubles).size == 3
      "Among the Ducks" => facts.any(fact => fact.ends_with(" pond"))
      "Business on the Green" => facts.any(fact => fact.ends_with(" green"))
      "Sheets to the Wind" => facts.has("pell laundry")
      "Forty Cheeses" => facts.has("dunn cheeses")
      "A Word to the Wise" => rumors_are_true(morning.troubles).has(true)
      "Idle Talk" => rumors_are_true(morning.troubles).has(false)
      "Not an Egg in the Basket" => facts.has("no eggs")
      "The Bowl Goes Astray" => facts.has("stray bowl")
      "Bathsheba at Large" => facts.has("stray goat")
      "All a Blur" => facts.has("stray spectacles")
      title if title.ends_with(" Goes to Town") => facts.has("{name_in(title)} town")
      title => title.strip_prefix("Back at") is some(time) and facts.any(it => it.ends_with(time))
    }
  }
}

test "every forecast tells who has butter, who is out or busy and what's missing, and no more" {
  set_time_limit(120s)
  for morning in dealt_mornings() {
    clauses = morning.forecast.replace("Mrs.", "Mrs").replace(".", ",").split(',').list()
    told = clauses.flat_map(clause => read_clause(clause.trim().lower_ascii(), morning.troubles))
    expect told.sorted() == troubles_in(morning.troubles).sorted()
  }
}

test "a forecast reads as a few plain sentences" {
  troubles = Troubles {
    ..morning_of(1, 10).troubles,
    absences: [(:pell, :back_at(8 * 60 + 15)), (:quill, :over_at(:pond))],
  }

  expect forecast_for(troubles)
    == "Only Farmer Dunn has butter. Mrs. Pell is out until 8:15, "
      + "Farmer Dunn has forty cheeses to turn, and Parson Quill is taking the air by the pond. "
      + "The bakery has no eggs, and the goat is at large."
  expect forecast_for(morning_of(1, 1).troubles)
    == "Mrs. Pell has butter, and so has Farmer Dunn. Everyone is at home."
}

fn rumors_are_true(troubles: Troubles) -> List<Bool> {
  goods = troubles.goods_at_dawn()
  troubles.rumors.map(it => goods.items_at(:lying(it.place)).any(item => item.kind == it.kind))
}

// The morning's main troubles, going by where everyone and everything is.
fn troubles_in(troubles: Troubles) -> List<Text> {
  var facts = keepers_of(:butter, troubles).map(person => "{person.name} butter")
  for person in Person.all {
    back = List
      .filled_by(deadline - start_time, at => start_time + at)
      .first_where(time => troubles.place_of(person, time) is not none)
    match (back, troubles.place_of(person, deadline)) {
      (some(time), _) if time > start_time => facts.push("{person.name} {clock(time)}")
      (_, some(place)) => if place != person.home { facts.push("{person.name} {place.name}") }
      else => facts.push("{person.name} town")
    }

    if troubles.chore_of(person) is some(chore) { facts.push("{person.name} {chore.name}") }
  }

  goods = troubles.goods_at_dawn()
  if goods.find(:eggs, :carried) is none { facts.push("no eggs") }
  for item in Item.all {
    if goods.spot_of(item) is :lying(_) { facts.push("stray {item.name}") }
  }

  facts
}

fn read_clause(text: Str, troubles: Troubles) -> List<Text> {
  clause = text.strip_prefix("and ") else text
  words = clause.words().list()
  match words {
    [] => []
    ["all", "three", "neighbors", "have", "butter"] => [
      "pell butter", "dunn butter", "quill butter",
    ]
    ["everyone", "is", "at", "home"] => {
      expect Person.all.all(person => troubles.place_of(person, start_time) == person.home)
      []
    }
    ["the", "bakery", "has", "no", "eggs"] => ["no eggs"]
    ["the", "bowl", "isn’t", "in", "the", "basket"] => ["stray bowl"]
    ["the", "goat", "is", "at", "large"] => ["stray goat"]
    ["the", "parson", "has", "lost", "his", "spectacles"] => ["stray spectacles"]
    ["only", _, name, "has", "butter"] => {
      expect keepers_of(:butter, troubles).size == 1
      ["{name} butter"]
    }
    [_, name, "has", "butter"] | ["so", "has", _, name] => ["{name} butter"]
    [_, name, "has", "gone", "to", "town"] => ["{name} town"]
    [_, name, "is", "out", "until", time] => ["{name} {time}"]
    [_, name, "is", "taking", "the", "air", _, "the", place] => ["{name} {place}"]
    [_, name, "is", "up", "to", "her", "elbows", "in", "sheets"] => ["{name} laundry"]
    [_, name, "has", "forty", "cheeses", "to", "turn"] => ["{name} cheeses"]
    else => panic("nothing checks “{clause}”")
  }
}

fn name_in(title: Str) -> Text { title.lower_ascii().words().list()[1] }
