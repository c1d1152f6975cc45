// The places, people and things that the village is made of.
import json { Json }

// `fixture` is what the apprentice addresses when nobody is there.
pub table Place | label: Str            | at: Str            | fixture: Str {
  bakery        | "the bakery"          | "at the bakery"    | "the door"
  cottage       | "Mrs. Pell’s cottage" | "at the cottage"   | "the door"
  dairy         | "the dairy"           | "at the dairy"     | "the cow"
  parsonage     | "the parsonage"       | "at the parsonage" | "the door"
  green         | "the green"           | "on the green"     | "the pump"
  pond          | "the pond"            | "by the pond"      | "a duck"
}

pub table Person | label: Str     | home: Place {
  baker          | "the baker"    | :bakery
  pell           | "Mrs. Pell"    | :cottage
  dunn           | "Farmer Dunn"  | :dairy
  quill          | "Parson Quill" | :parsonage
}

pub const neighbors: List<Person> = [:pell, :dunn, :quill]

// A card names a kind of thing, since one pat of butter is as good as another.
pub table Kind | label: Str       | is_edible: Bool {
  butter       | "the butter"     | true
  eggs         | "the eggs"       | true
  bowl         | "the bowl"       | false
  goat         | "the goat"       | false
  spectacles   | "the spectacles" | false
}

// The objects themselves. There is just one of each.
pub table Item | label: Str            | kind: Kind  | owner: Person {
  pell_butter  | "Mrs. Pell’s butter"  | :butter     | :pell
  dunn_butter  | "the dairy’s butter"  | :butter     | :dunn
  quill_butter | "the parson’s butter" | :butter     | :quill
  baker_eggs   | "the bakery’s eggs"   | :eggs       | :baker
  quill_eggs   | "the parson’s eggs"   | :eggs       | :quill
  bowl         | "the blue bowl"       | :bowl       | :pell
  goat         | "the goat"            | :goat       | :quill
  spectacles   | "the spectacles"      | :spectacles | :quill
}

pub Place is Json
pub Person is Json
pub Kind is Json
