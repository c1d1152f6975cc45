// The cards that take him somewhere. Each function returns whether its card worked.
// `Outing.is_caught_up` says why every card claims it, and only some require it.
import ./memory { Subject }
import ./outing { Outing, tick_minutes }
import ./village { Kind, Person, Place }

pub fn go(edit outing: Outing, place: Place) -> Bool {
  claim outing.is_caught_up()
  claim outing.goods.has_no_trades_since((old outing).goods)

  if place == outing.place {
    outing.spend(tick_minutes)
    outing.blunder(:walked_in_circle)
  } else {
    outing.walk_to(place, :walked)
  }

  true
}

// Goes to where he believes that something is, which may not be where it is.
fn follow_lead(edit outing: Outing, subject: Subject) -> Bool {
  proved require outing.is_caught_up()
  claim outing.goods.has_no_trades_since((old outing).goods)
  spec known = (old outing).memory.lead_to(subject)
  claim result == (known is not none)
  claim outing.place == (known?.place else (old outing).place)

  lead = outing.memory.lead_to(subject) else {
    outing.show(:no_idea(subject))
    return false
  }

  if lead.place != outing.place {
    outing.walk_to(lead.place, :followed_lead(subject, lead.source))
  }

  true
}

pub fn find(edit outing: Outing, person: Person) -> Bool {
  proved require outing.is_caught_up()
  claim outing.is_caught_up()
  claim outing.goods.has_no_trades_since((old outing).goods)
  claim if (old outing).memory.lead_to(:person(person)) is none {
    not result and outing.place == (old outing).place
  }

  if not follow_lead(edit outing, :person(person)) { return false }
  if outing.host() == person { return true }
  outing.show(:not_there(:person(person)))
  false
}

// He comes back to where he started, with the thing or without it.
pub fn fetch(edit outing: Outing, kind: Kind) -> Bool {
  proved require outing.is_caught_up()
  claim outing.is_caught_up()
  claim outing.goods.has_no_trades_since((old outing).goods)
  claim outing.place == (old outing).place
  claim if result { outing.carried(kind) is not none }

  // He never gets hold of a thing that he knew nothing about.
  claim if (old outing).memory.lead_to(:thing(kind)) is none {
    identical(outing.goods, (old outing).goods)
  }

  if outing.carried(kind) is some(item) {
    outing.show(:has_already(item))
    return true
  }

  start = outing.place
  if not follow_lead(edit outing, :thing(kind)) { return false }
  pick_up(edit outing, kind)
  if outing.place != start { outing.walk_to(start, :walked_back) }

  // The goat may have eaten it on the way back.
  outing.carried(kind) is not none
}

fn pick_up(edit outing: Outing, kind: Kind) {
  item = outing.goods.find(kind, :lying(outing.place)) else {
    outing.show(:not_there(:thing(kind)))
    return
  }

  outing.move(item, :carried)
  outing.show(:picked_up(item))
}
