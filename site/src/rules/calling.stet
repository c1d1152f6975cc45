// The cards that get a neighbor's attention. Each function returns whether its card worked.
import ./events { Event, Folly }
import ./mornings { deadline }
import ./outing { Outing }
import ./village { Kind, Person }

pub const helping_minutes = 30
pub const usual_wait = 60

// Returns the person who is here and free to talk. With nobody there, he talks anyway, as `folly`.
pub fn listener(edit outing: Outing, folly: Folly) -> Person? {
  claim result is none or result == outing.host()

  outing.spend(5)
  host = outing.host() else {
    outing.blunder(folly)
    outing.spend(10)  // It would be rude not to wait for the answer.
    if outing.host() is some(neighbor) { outing.show(:came_home(neighbor)) }
    return none
  }

  chore = outing.chore() else return host
  outing.show(:too_busy(host, chore))
  none
}

// What someone is still waiting to be given, if anything.
pub fn request_of(outing: Outing, host: Person) -> Kind? {
  price = try outing.morning.price_of(host)
  if outing.goods.find(price, :kept_by(host)) is not none { return none }
  price
}

pub fn greet(edit outing: Outing, host: Person) -> Bool {
  proved require outing.host() == host
  claim identical(outing.goods, (old outing).goods)

  if outing.chore() is some(chore) {
    outing.show(:too_busy(host, chore))
    return false
  }

  if request_of(outing, host) is some(price) {
    outing.hear(:wants(host, price), :told_by(host), :greeted(host, price))
  } else {
    outing.show(:greeted(host, none))
  }

  true
}

pub fn knock(edit outing: Outing) -> Bool {
  claim outing.is_caught_up()
  claim identical(outing.goods, (old outing).goods)

  outing.spend(5)
  resident = Person.all.first_where(person => person.home == outing.place) else {
    outing.blunder(:knocked_outdoors)
    return false
  }

  if outing.host() is some(host) { return greet(edit outing, host) }

  absence = outing.morning.absence_of(resident) else panic("whoever isn't absent is at home")
  note = Event.read_note(absence)
  match absence {
    :over_at(place) => outing.hear(:is_at(:person(resident), place), :note_from(resident), note)
    :back_at(time) => outing.hear(:is_due_home(resident, time), :note_from(resident), note)
    :in_town => outing.show(note)
  }

  false
}

pub fn wait(edit outing: Outing) -> Bool {
  claim outing.is_caught_up()
  claim identical(outing.goods, (old outing).goods)
  spec start = (old outing).time
  spec door = (old outing).place

  // He waits for over an hour only at a door whose note he has read.
  claim if outing.time > start + 60 {
    any fact in (old outing).memory.facts {
      fact.news is :is_due_home(person, _) and person.home == door
    }
  }

  // Nor does he do so in vain, or for a tick of the clock too long.
  claim if outing.time > start + 60 {
    any person: Person {
      person.home == door
        and outing.morning.place_of(person, outing.time) == door
        and outing.morning.place_of(person, outing.time - 5) is none
    }
  }

  // He doesn't give up before the time on that note, if it's ten or earlier.
  claim every fact in (old outing).memory.facts {
    if fact.news is :is_due_home(person, back) and person.home == door and back <= deadline {
      result or outing.time >= back
    }
  }

  // Ten o'clock cuts any wait short.
  claim outing.time == start or outing.time - 5 < deadline

  // Only a note that he has read keeps him for longer, and only if it can come true by ten.
  patience = match outing.memory.homecoming_at(outing.place) {
    some(back) if back <= deadline => max(usual_wait, back - outing.time)
    else => usual_wait
  }

  var minutes = 0
  while minutes < patience and outing.time < deadline and not has_free_host(outing) {
    invariant outing.time == start + minutes and minutes % 5 == 0 and 0 <= minutes < patience + 5
    invariant minutes == 0 or outing.time - 5 < deadline

    outing.spend(5)
    minutes += 5
  }

  // The reader counts from the last panel, since when he may also have waited for a cow's answer.
  passed = outing.time - (outing.panels.last()?.time else panic("a morning starts with a panel"))
  host = outing.host() else {
    outing.show(:waited(passed, none))
    return false
  }

  if outing.chore() is not none {
    outing.blunder(:watched_chore(host))
    return false
  }

  if minutes > 0 { outing.show(:waited(passed, host)) }
  greet(edit outing, host)
}

fn has_free_host(outing: Outing) -> Bool { outing.host() is not none and outing.chore() is none }

pub fn help(edit outing: Outing) -> Bool {
  proved require outing.is_caught_up()
  claim outing.is_caught_up()
  claim identical(outing.goods, (old outing).goods)

  (some(host), some(chore)) = (outing.host(), outing.chore()) else {
    outing.show(:no_help_needed)
    return false
  }

  outing.spend(helping_minutes)
  outing.show(:helped(chore))
  outing.finish_chore(host)
  true
}

pub fn ask_news(edit outing: Outing) -> Bool {
  claim outing.is_caught_up()
  claim identical(outing.goods, (old outing).goods)

  host = listener(edit outing, :asked_fixture_for_news) else return false
  if outing.morning.rumors.first_where(told => told.teller == host) is some(rumor) {
    outing.hear(
      :is_at(:thing(rumor.kind), rumor.place),
      :told_by(host),
      :heard_rumor(rumor.kind, rumor.place),
    )
  } else {
    outing.show(:no_news(host))
  }

  true
}
