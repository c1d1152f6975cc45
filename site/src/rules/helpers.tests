// Writes errands for the tests, finds mornings and reads strips.
import ../words/phrases { clock }
import ../words/script { Line, script_of }
import ./errand { Errand }
import ./goods { Spot }
import ./mornings { Morning, Troubles }
import ./plan { Order }
import ./rounds { Round, RoundNumber, last_round }
import ./samples { Sketch, write_out }
import ./strip { Strip }
import ./village { Item, Kind, Person, Place }

pub const hand_bowl = Order.hand_over(:named(:bowl))
pub const hand_butter = Order.hand_over(:named(:butter))

pub fn cards(orders: [Order]) -> List<Sketch> { orders.map(order => Sketch.card(order)) }

pub fn in_order(orders: [Order]) -> Errand { write_out(cards(orders)) }

pub fn one_of(orders: [Order]) -> Sketch { :try_each(cards(orders)) }

// Gives each a Never mind to fall back on, since a random errand would otherwise soon fail.
pub fn stubborn(sketches: [Sketch]) -> List<Sketch> {
  sketches.map(sketch => Sketch.try_each([sketch, :card(:shrug)]))
}

// He takes any steps that come before the door, calls there, tries each way to be let in, does his
// business and takes the butter home.
pub fn butter_run(door: Place, tries: [Order], business: [Order], before: [Order] = []) -> Errand {
  rest = business + [Order.go(:bakery), hand_butter]
  write_out(cards(before + [Order.go(door)]) + [one_of(tries)] + cards(rest))
}

// These make errands that get somewhere. Cards picked at random would seldom reach any butter.
pub type Trip =
  | bowl_for_butter
  | eggs_for_butter
  | borrow_from_parson(Kind)
  | call_at(Place)
  | leave_at(Place, Kind)
  | fetch_with_goat(Kind)
  | do_favor
  | deliver

pub type Part = card(Order) | trip(Trip) | all(Parts) | try_each(Parts)
pub type Parts = List<Part> where it.size <= 6

// He carries on whether or not each of the first parts works, but may give up in the last ones.
pub data Draft { first: Parts, last: Parts }

pub fn Draft.errand(self) -> Errand {
  write_out(stubborn(@first.map(sketch_of)) + @last.map(sketch_of))
}

fn sketch_of(part: Part) -> Sketch {
  match part {
    :card(order) => :card(order)
    :trip(trip) => :all(cards(orders_for(trip)))
    :all(parts) => :all(parts.map(sketch_of))
    :try_each(parts) => :try_each(parts.map(sketch_of))
  }
}

fn orders_for(trip: Trip) -> List<Order> {
  match trip {
    :bowl_for_butter => [:go(:cottage), hand_bowl, :borrow(:butter)]
    :eggs_for_butter => [:go(:dairy), :swap(:eggs)]
    :borrow_from_parson(kind) => [:go(:parsonage), :borrow(kind)]
    :call_at(place) => [:go(place), :knock, :ask_news]
    :leave_at(place, kind) => [:go(place), :hand_over(:named(kind))]
    :fetch_with_goat(kind) => orders_for(:leave_at(:green, kind))
      + orders_for(:borrow_from_parson(:goat))
      + [Order.fetch(:named(kind))]
    :do_favor => [:fetch(:requested), :hand_over(:requested)]
    :deliver => [:go(:bakery), hand_butter]
  }
}

// Mornings are counted from 1, as on the page.
pub fn morning_of(round: RoundNumber, number: Int) -> Morning {
  Round.of(round).mornings[number - 1]
}

// The same morning, with these things moved.
pub fn with_items(take morning: Morning, items: [(Item, Spot)]) -> Morning {
  morning.troubles.items += items
  morning
}

// Every morning of rounds 2 to `last`.
pub fn dealt_mornings(last: RoundNumber = last_round) -> List<Morning> {
  var dealt = List<Morning>()
  for number in 2..=last { dealt.append(Round.of(number).mornings) }
  dealt
}

pub fn keepers_of(kind: Kind, troubles: Troubles) -> List<Person> {
  goods = troubles.goods_at_dawn()
  Person.all.filter(person => goods.find(kind, :kept_by(person)) is not none)
}

// When the butter came, if the morning earned its star.
pub fn star_time(strip: Strip) -> Text? {
  if strip.grade() == :perfect { strip.delivery_time().map(clock) } else { none }
}

// The lines under a clock that says this time.
pub fn lines_at(strip: Strip, time: Str) -> List<Line> {
  strip.panels.filter(panel => clock(panel.time) == time).flat_map(script_of)
}

pub fn absurd_times(strip: Strip) -> List<Text> {
  strip.panels.filter(panel => panel.culprit() is not none).map(panel => clock(panel.time))
}
