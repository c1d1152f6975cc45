// Writes errands for the tests.
import ./errand { Errand }
import ./mornings { Morning }
import ./plan { Order }
import ./rounds { Round, RoundNumber, last_round }
import ./samples { Sketch, write_out }
import ./village { Kind, Person, Place }

pub fn in_order(orders: [Order]) -> Errand { write_out(orders.map(order => Sketch.card(order))) }

pub fn one_of(orders: [Order]) -> Sketch { :try_each(orders.map(order => Sketch.card(order))) }

// He calls at a door, tries each way to be let in, does his business and takes the butter home.
pub fn butter_run(door: Place, tries: [Order], business: [Order]) -> Errand {
  rest = business + [Order.go(:bakery), :hand_over(:named(:butter))]
  write_out([Sketch.card(:go(door)), one_of(tries)] + rest.map(order => Sketch.card(order)))
}

// These make errands that get somewhere. Cards picked at random would seldom reach any butter.
pub type Trip =
  | bowl_for_butter
  | eggs_for_butter
  | borrow_from_parson(Kind)
  | call_at(Place)
  | leave_at(Place, Kind)
  | fetch_with_goat(Kind)
  | do_favor
  | deliver

pub type Part = card(Order) | trip(Trip) | all(Parts) | try_each(Parts)
pub type Parts = List<Part> where it.size <= 6

// He carries on whether or not each of the first parts works, but may give up in the last ones.
pub data Draft { first: Parts, last: Parts }

pub fn Draft.errand(self) -> Errand {
  first = @first.map(part => Sketch.try_each([sketch_of(part), :card(:shrug)]))
  write_out(first + @last.map(sketch_of))
}

fn sketch_of(part: Part) -> Sketch {
  match part {
    :card(order) => :card(order)
    :trip(trip) => :all(orders_for(trip).map(order => Sketch.card(order)))
    :all(parts) => :all(parts.map(sketch_of))
    :try_each(parts) => :try_each(parts.map(sketch_of))
  }
}

fn orders_for(trip: Trip) -> List<Order> {
  match trip {
    :bowl_for_butter => [:go(:cottage), :hand_over(:named(:bowl)), :borrow(:butter)]
    :eggs_for_butter => [:go(:dairy), :swap(:eggs)]
    :borrow_from_parson(kind) => [:go(:parsonage), :borrow(kind)]
    :call_at(place) => [:go(place), :knock, :ask_news]
    :leave_at(place, kind) => [:go(place), :hand_over(:named(kind))]
    :fetch_with_goat(kind) => orders_for(:leave_at(:green, kind))
      + orders_for(:borrow_from_parson(:goat))
      + [Order.fetch(:named(kind))]
    :do_favor => [:fetch(:requested), :hand_over(:requested)]
    :deliver => [:go(:bakery), :hand_over(:named(:butter))]
  }
}

// Every morning of rounds 2 to `last`.
pub fn dealt_mornings(last: RoundNumber = last_round) -> List<Morning> {
  var dealt = List<Morning>()
  for number in 2..=last { dealt.append(Round.of(number).mornings) }
  dealt
}

pub fn keepers_of(kind: Kind, morning: Morning) -> List<Person> {
  goods = morning.goods_at_dawn()
  Person.all.filter(person => goods.find(kind, :kept_by(person)) is not none)
}
