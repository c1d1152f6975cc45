// The cards that get a neighbor's attention. Each function returns whether its card worked.
// `Outing.is_caught_up` says why every card claims it, and only some require it.
import ./events { Event, Folly }
import ./mornings { deadline }
import ./outing { Outing, tick_minutes }
import ./village { Kind, Person }

pub const helping_minutes = 30
pub const usual_wait = 60
const answer_minutes = 10

// He spends a tick speaking up, and this returns whoever is free to answer. If nobody is, it shows
// why. With nobody there at all he talks anyway, as `folly`, and then waits for an answer.
pub fn speak_up(edit outing: Outing, folly: Folly) -> Person? {
  claim result is none or result == outing.host()
  claim outing.card == (old outing).card

  outing.spend(tick_minutes)
  host = outing.host() else {
    outing.blunder(folly)
    outing.spend(answer_minutes)
    if outing.host() is some(neighbor) { outing.show(:came_home(neighbor)) }
    return none
  }

  chore = outing.chore() else return host
  outing.show(:too_busy(host, chore))
  none
}

// What someone is still waiting to be given, if anything.
pub fn request_of(outing: Outing, host: Person) -> Kind? {
  price = try outing.troubles.price_of(host)
  if outing.goods.find(price, :kept_by(host)) is not none { return none }
  price
}

pub fn greet(edit outing: Outing, host: Person) -> Bool {
  proved require outing.host() == host
  claim identical(outing.goods, (old outing).goods)

  if outing.chore() is some(chore) {
    outing.show(:too_busy(host, chore))
    return false
  }

  if request_of(outing, host) is some(price) {
    outing.hear(:wants(host, price), :told_by(host), :greeted(host, price))
  } else {
    outing.show(:greeted(host, none))
  }

  true
}

pub fn knock(edit outing: Outing) -> Bool {
  claim outing.is_caught_up()
  claim identical(outing.goods, (old outing).goods)

  outing.spend(tick_minutes)
  resident = Person.all.first_where(person => person.home == outing.place) else {
    outing.blunder(:knocked_outdoors)
    return false
  }

  if outing.host() is some(host) { return greet(edit outing, host) }

  absence = outing.troubles.absence_of(resident) else panic("whoever isn't absent is at home")
  note = Event.read_note(absence)
  match absence {
    :over_at(place) => outing.hear(:is_at(:person(resident), place), :note_from(resident), note)
    :back_at(time) => outing.hear(:is_due_home(resident, time), :note_from(resident), note)
    :in_town => outing.show(note)
  }

  false
}

pub fn wait(edit outing: Outing) -> Bool {
  claim outing.is_caught_up()
  claim identical(outing.goods, (old outing).goods)
  spec start = (old outing).time
  spec door = (old outing).place

  // He waits for over an hour only at a door whose note he has read.
  claim if outing.time > start + 60 {
    any fact in (old outing).memory.facts {
      fact.news is :is_due_home(person, _) and person.home == door
    }
  }

  // Nor does he do so in vain, or for a tick of the clock too long.
  claim if outing.time > start + 60 {
    any person: Person {
      person.home == door
        and outing.troubles.place_of(person, outing.time) == door
        and outing.troubles.place_of(person, outing.time - 5) is none
    }
  }

  // He doesn't give up before the time on that note, if it's ten or earlier.
  claim every fact in (old outing).memory.facts {
    if fact.news is :is_due_home(person, back) and person.home == door and back <= deadline {
      result or outing.time >= back
    }
  }

  // Ten o'clock cuts any wait short.
  claim outing.time == start or outing.time - 5 < deadline

  if free_host(outing) is none {
    stand_until(edit outing, giving_up_time(outing))
    show_wait(edit outing)
  }

  free_host(outing) is some(host) and greet(edit outing, host)
}

fn free_host(outing: Outing) -> Person? {
  if outing.chore() is none { outing.host() } else { none }
}

// Only a note that he has read keeps him for over an hour, and only if it can come true by ten.
fn giving_up_time(outing: Outing) -> Int {
  usual_end = min(outing.time + usual_wait, deadline)
  match outing.memory.homecoming_at(outing.place) {
    some(back) if back <= deadline => max(usual_end, back)
    else => usual_end
  }
}

// The clock runs to `end`, or until someone is free to talk.
fn stand_until(edit outing: Outing, end: Int) {
  spec start = outing.time
  while outing.time < end and free_host(outing) is none {
    invariant start <= outing.time and (outing.time - start) % tick_minutes == 0
    invariant outing.time == start or outing.time - tick_minutes < end

    outing.spend(tick_minutes)
  }
}

fn show_wait(edit outing: Outing) {
  if outing.host() is some(host) and outing.chore() is not none {
    outing.blunder(:watched_chore(host))
    return
  }

  // The reader counts from the last panel, since when he may also have waited for a cow's answer.
  last_panel = outing.panels.last() else panic("a morning starts with a panel")
  outing.show(:waited(outing.time - last_panel.time, outing.host()))
}

pub fn help(edit outing: Outing) -> Bool {
  proved require outing.is_caught_up()
  claim outing.is_caught_up()
  claim identical(outing.goods, (old outing).goods)

  (some(host), some(chore)) = (outing.host(), outing.chore()) else {
    outing.show(:no_help_needed)
    return false
  }

  outing.spend(helping_minutes)
  outing.show(:helped(chore))
  outing.finish_chore(host)
  true
}

pub fn ask_news(edit outing: Outing) -> Bool {
  claim outing.is_caught_up()
  claim identical(outing.goods, (old outing).goods)

  host = speak_up(edit outing, :asked_fixture_for_news) else return false
  if outing.troubles.rumors.first_where(told => told.teller == host) is some(rumor) {
    outing.hear(
      :is_at(:thing(rumor.kind), rumor.place),
      :told_by(host),
      :heard_rumor(rumor.kind, rumor.place),
    )
  } else {
    outing.show(:no_news(host))
  }

  true
}
