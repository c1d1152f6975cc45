// What a morning is: its words, its weather and its troubles, which are who is out, who is busy,
// who has butter and what has gone missing.
import ./goods { Goods, Spot }
import ./village { Item, Kind, Person, Place }

pub const mornings_per_round = 10

// Times are in minutes since midnight.
pub const start_time = 7 * 60
pub const deadline = 10 * 60

pub type Absence = in_town | back_at(Int) | over_at(Place)
pub type Chore = laundry | cheeses
pub type Weather = fair | cloudy | windy | misty | rainy | rosy
pub data Rumor { teller: Person, kind: Kind, place: Place }

pub data Morning {
  title: Text,
  // The reader is told this, but the apprentice isn't.
  forecast: Text,
  hint: Text,
  weather: Weather,
  troubles: Troubles,
}

// All of a morning that can make a difference to Pim. No two mornings of a round have equal ones.
pub data Troubles {
  // These are the objects that aren't in their usual spots.
  items: List<(Item, Spot)> = [],
  absences: List<(Person, Absence)> = [],
  chores: List<(Person, Chore)> = [],
  rumors: List<Rumor> = [],
  parson_lost: Kind? = none,
}

pub fn Troubles.absence_of(self, person: Person) -> Absence? {
  (try @absences.first_where(entry => entry.0 == person)).1
}

pub fn Troubles.chore_of(self, person: Person) -> Chore? {
  (try @chores.first_where(entry => entry.0 == person)).1
}

pub fn Troubles.place_of(self, person: Person, time: Int) -> Place? {
  match @absence_of(person) else return person.home {
    :in_town => none
    :back_at(back) => if time >= back { person.home } else { none }
    :over_at(place) => place
  }
}

// Where someone is to be met, once they're back. It's none if they're in town.
pub fn Troubles.haunt_of(self, person: Person) -> Place? { @place_of(person, deadline) }

// What someone has to be given before they'll part with anything.
pub fn Troubles.price_of(self, person: Person) -> Kind? {
  match person {
    :baker => none
    :pell => Kind.bowl
    :dunn => Kind.eggs
    :quill => @parson_lost
  }
}

const usual_spots: List<(Item, Spot)> = [
  (:baker_eggs, :carried),
  (:goat, :kept_by(:quill)),
  (:spectacles, :kept_by(:quill)),
]

// Each morning starts afresh, with the bakery still owing Mrs. Pell her bowl.
pub fn Troubles.goods_at_dawn(self) -> Goods {
  var goods = Goods()
  goods.lend(:bowl, :pell)
  for (item, spot) in usual_spots + @items { goods.move(item, spot) }
  goods
}

pub fn Troubles.lying_place_of(self, item: Item) -> Place? {
  :lying(place) = @goods_at_dawn().spot_of(item) else return none
  place
}

pub fn Troubles.has_at_dawn(self, person: Person, kind: Kind) -> Bool {
  @goods_at_dawn().find(kind, :kept_by(person)) is not none
}

pub fn Troubles.bakery_has_eggs(self) -> Bool { @goods_at_dawn().spot_of(:baker_eggs) == :carried }

pub fn Troubles.bears_out(self, rumor: Rumor) -> Bool {
  @goods_at_dawn().find(rumor.kind, :lying(rumor.place)) is not none
}
