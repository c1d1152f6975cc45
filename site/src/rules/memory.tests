const goat = Subject.thing(:goat)

test "he wakes knowing nothing, not even that Mrs. Pell is at home" {
  expect Memory().lead_to(:person(:pell)) is none
  expect Memory().last_request() is none
}

test "he remembers what he saw after he has walked on" {
  var memory = Memory()
  memory.look(:cottage, [goat])
  memory.look(:dairy, [])
  expect memory.lead_to(goat) == Lead { place: :cottage, source: :own_eyes }
}

test "he believes a rumor until he has seen that it's false" {
  var memory = Memory()
  memory.hear(:is_at(goat, :pond), :told_by(:dunn))
  memory.look(:green, [])
  expect memory.lead_to(goat) == Lead { place: :pond, source: :told_by(:dunn) }
  memory.look(:pond, [])
  expect memory.lead_to(goat) is none
}

test "a second look teaches him nothing" {
  var memory = Memory()
  memory.look(:green, [goat])
  memory.look(:green, [goat])
  expect memory.facts.size == 1
}

test "the latest request is the one that he has in mind" {
  var memory = Memory()
  memory.hear(:wants(:pell, :bowl), :told_by(:pell))
  memory.hear(:wants(:quill, :goat), :told_by(:quill))
  memory.look(:green, [:thing(:spectacles)])
  expect memory.last_request() == Kind.goat
}

type Lesson = sees(Place) | misses(Place) | hears(Place)

test "he tries the latest place that he hasn't since found empty" (lessons: List<Lesson>) {
  var memory = Memory(), untried = List<Place>()
  for lesson in lessons {
    match lesson {
      :sees(place) => memory.look(place, [goat])
      :misses(place) => memory.look(place, [])
      :hears(place) => memory.hear(:is_at(goat, place), :told_by(:dunn))
    }

    match lesson {
      :sees(place) | :hears(place) => untried.push(place)
      :misses(place) => untried.retain(other => other != place)
    }

    expect memory.lead_to(goat)?.place == untried.last()
  }
}

test "a digest has each fact once, and a reader of it would act just as he does" (
  learned: List<Fact>,
  repeats: List<u8>,
) {
  facts = learned + repeats.filter_map(at => learned.get(Int(at) % 4))
  memory = Memory { facts }
  reader = Memory { facts: memory.digest() }
  expect Set.of(reader.facts) == Set.of(facts) and reader.facts.size == Set.of(facts).size
  expect reader.last_request() == memory.last_request()
  for subject in subjects { expect reader.lead_to(subject) == memory.lead_to(subject) }
  for place in Place.all {
    expect reader.homecoming_at(place) == memory.homecoming_at(place)
  }
}
