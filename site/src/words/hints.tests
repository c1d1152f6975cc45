// These read a hint as a player would, check what it says, and write the errand that it describes.
import ../rules/errand { Errand }
import ../rules/helpers {
  butter_run, dealt_mornings, hand_bowl, keepers_of, morning_of, one_of, star_time,
}
import ../rules/mornings { Rumor, deadline }
import ../rules/plan { Order }
import ../rules/round_one { round_one_mornings }
import ../rules/samples { Sketch, write_out }
import ../rules/strip { send }
import ../rules/village { Place }

test "every hint is true, and doing just what it says earns a star with that neighbor's butter" {
  set_time_limit(120s)
  for morning in dealt_mornings() {
    strip = send(errand_from_hint(morning.hint, morning.troubles), morning)
    expect strip.grade() == :perfect
    [butter] = strip.goods.items_at(:kept_by(:baker)) else panic("the baker hasn't just one thing")
    expect morning.hint.starts_with("{butter.owner.label} has butter")
  }
}

test "in any round, a hint that sends Pim to find a neighbor says to do so if the knock fails" {
  set_time_limit(120s)
  for morning in round_one_mornings + dealt_mornings() {
    for sentence in morning.hint.lower_ascii().split('.') {
      if sentence.contains("find") { expect sentence.trim().starts_with("if the knock fails,") }
    }
  }
}

test "the longest kind of hint has every obstacle, in the order that Pim meets them" {
  troubles = Troubles {
    ..morning_of(1, 10).troubles,
    rumors: [
      Rumor { teller: :baker, kind: :goat, place: :dairy },
      Rumor { teller: :dunn, kind: :goat, place: :green },
    ],
  }

  expect hint_for(troubles)
    == "Farmer Dunn has butter to swap for eggs. The bakery has none. "
      + "Parson Quill has eggs to lend, but wants the goat first. "
      + "Go and look on the green, and fetch the goat from there. "
      + "Don’t trust the baker’s news. Farmer Dunn’s news is sound. "
      + "Parson Quill is by the pond, so knock at the parsonage to read the note. "
      + "If the knock fails, go and find him. "
      + "Hand over the goat, and then borrow the eggs. "
      + "Farmer Dunn is busy, so lend a hand at the dairy. Then swap the eggs."
}

test "a hint for a long wait has him read the note, and then wait once" {
  expect morning_of(42, 2).hint
    == "Farmer Dunn has butter to swap for eggs. "
      + "He is out until 8:30, so knock at the dairy to read the note. If the knock fails, wait. "
      + "Then swap the eggs."
}

const bowl_for_butter: List<Order> = [hand_bowl, :borrow(:butter)]

test "a hint makes finding a neighbor what to do if the knock fails" {
  morning = morning_of(2, 7)
  expect morning.hint.contains(
    "knock at the cottage to read the note. If the knock fails, go and find her."
  )
  get_bowl: List<Order> = [:go(:dairy), :fetch(:named(:bowl))]
  errand = butter_run(:cottage, [:knock, :find(:pell)], bowl_for_butter, before: get_bowl)
  expect star_time(send(errand, morning)) == "8:00"
}

test "a hint leads to a swap by the pond" {
  morning = morning_of(42, 8)
  expect morning.hint
    == "Farmer Dunn has butter to swap for eggs. "
      + "He is by the pond, so knock at the dairy to read the note. "
      + "If the knock fails, go and find him. Then swap the eggs."
  errand = butter_run(:dairy, [:knock, :find(:dunn)], [:swap(:eggs)])
  expect star_time(send(errand, morning)) == "7:45"
}

test "round 1's seventh hint makes finding Mrs. Pell what to do if the knock fails" {
  expect morning_of(1, 7).hint
    == "When he knocks, he reads the note on her door. If the knock fails, he can go and find her."
  errand = butter_run(:cottage, [:knock, :find(:pell)], bowl_for_butter)
  expect star_time(send(errand, morning_of(1, 7))) == "7:50"
}

test "round 1's last hint has the knock at the parsonage, and the goat handed over" {
  expect morning_of(1, 10).hint
    == "Help Farmer Dunn and get his news. Knock at the parsonage. "
      + "If the knock fails, go and find the parson. Fetch his goat and hand her over. "
      + "Then borrow his eggs and go back to swap them. There’s no time to wait about."
  business: List<Order> = [
    :fetch(:named(:goat)), :hand_over(:named(:goat)), :borrow(:eggs), :go(:dairy), :swap(:eggs),
  ]
  get_news: List<Order> = [:go(:dairy), :help, :ask_news]
  errand = butter_run(:parsonage, [:knock, :find(:quill)], business, before: get_news)
  expect star_time(send(errand, morning_of(1, 10))) == "9:10"
}

test "there's no hint when the only butter is in town, or there are no eggs to swap for it" {
  expect hint_for(Troubles { ..morning_of(1, 4).troubles, absences: [(:dunn, :in_town)] }) is none
  expect hint_for(Troubles { ..morning_of(1, 5).troubles, absences: [(:quill, :in_town)] }) is none
}

data Route { steps: List<Sketch> = [], place: Place = :bakery }

fn Route.add(edit self, order: Order) { @steps.push(:card(order)) }

// Only "If the knock fails" makes a group, so a card has no fallback that the words don't give.
fn Route.add_after_failed_knock(edit self, order: Order) {
  expect @steps.pop() == Sketch.card(:knock)
  @steps.push(one_of([:knock, order]))
}

fn Route.go(edit self, place: Place) {
  if place != @place { @add(:go(place)) }
  @place = place
}

fn errand_from_hint(hint: Str, troubles: Troubles) -> Errand {
  var route = Route {}, sought: Kind? = none, before = List<Text>()
  var away: (Person, Place)? = none
  goods = troubles.goods_at_dawn()
  text = hint.lower_ascii().replace("mrs.", "mrs").replace(",", "").replace("’s", "")
  for sentence in text.split('.') {
    var words = sentence.words().list().map(word => Text(word))

    // A pronoun stands for whoever the sentence before began with.
    if words is ["he" | "she", ..] {
      expect (words[0] == "she") == (before[1] == "pell")
      words = before[..2] + words[1..]
    }

    before = words
    match words {
      [] => {}
      [_, "dunn", "has", "butter", "to", "swap", "for", "eggs"] =>
        expect keepers_of(:butter, troubles).has(:dunn)
      ["the", "bakery", "has", "none"] => expect goods.find(:eggs, :carried) is none
      [_, name, "has", kind, "to", "lend"] =>
        expect keepers_of(kind_named(kind), troubles).has(person_named(name))
      [_, name, "has", kind, "to", "lend", "but", "wants", "the", price, "first"] => {
        expect keepers_of(kind_named(kind), troubles).has(person_named(name))
        expect troubles.price_of(person_named(name)) == kind_named(price)
      }
      ["go", "and", "look", _, "the", place, "and", "fetch", "the", kind, "from", "there"] => {
        expect goods.find(kind_named(kind), :lying(place_named(place))) is not none
        route.go(place_named(place))
        route.add(:fetch(:named(kind_named(kind))))
        sought = kind_named(kind)
      }
      [_, name, "news", "is", "sound"] | ["don’t", "trust", _, name, "news"] => {
        [rumor] = troubles.rumors.filter(it => it.teller.name == name) else panic("not one rumor")
        expect rumor.kind == sought and (rumor.place == route.place) == (words[0] != "don’t")
        expect troubles.place_of(rumor.teller, deadline) is not none
      }
      [_, name, "is", "in", "so", "call", _, "the", door] => {
        expect troubles.place_of(person_named(name), start_time) == place_named(door)
        route.go(place_named(door))
      }
      [_, name, "is", "busy", "so", "lend", "a", "hand", _, "the", door] => {
        expect troubles.place_of(person_named(name), start_time) == place_named(door)
        route.go(place_named(door))
        route.add(:help)
      }
      [_, name, "is", "out", "until", time, "so", "wait" | "knock", _, "the", door, ..] => {
        back = List
          .filled_by(deadline, at => at)
          .first_where(at => troubles.place_of(person_named(name), at) == place_named(door))
        expect back.map(clock) == time
        route.go(place_named(door))
        route.add(if words[7] == "knock" { :knock } else { :wait })
        expect words[11..].join(" ") == if words[7] == "knock" { "to read the note" } else { "" }
      }
      ["if", "the", "knock", "fails", "wait"] => route.add_after_failed_knock(:wait)
      ["if", "the", "knock", "fails", "go", "and", "find", them] => {
        (person, place) = away.take() else panic("nobody is away")
        expect them == if person == :pell { "her" } else { "him" }
        route.add_after_failed_knock(:find(person))
        route.place = place
      }
      [_, name, "is", _, "the", place, "so", "knock", _, "the", door, "to", "read", ..] => {
        expect troubles.place_of(person_named(name), start_time) == place_named(place)
        expect words[13..].join(" ") == "the note"
        route.go(place_named(door))
        route.add(:knock)
        away = (person_named(name), place_named(place))
      }
      ["hand", "over", "the", price, "and", "then", "borrow", "the", kind] => {
        route.add(:hand_over(:named(kind_named(price))))
        route.add(:borrow(kind_named(kind)))
      }
      ["then", "borrow", "the", kind] => route.add(:borrow(kind_named(kind)))
      ["then", "swap", "the", "eggs"] => route.add(:swap(:eggs))
      else => panic("nothing checks “{sentence}”")
    }
  }

  write_out(route.steps + [:card(:go(:bakery)), :card(:hand_over(:named(:butter)))])
}

fn kind_named(name: Str) -> Kind { Kind.from_name(name) else panic("{name} isn't a thing") }

fn person_named(name: Str) -> Person { Person.from_name(name) else panic("{name} isn't anyone") }

fn place_named(name: Str) -> Place { Place.from_name(name) else panic("{name} isn't a place") }
