// A morning in progress, and the few things that the apprentice can do to it.
import ./events { Event, Folly, Panel, is_drawn_in, is_learned_in }
import ./goods { Goods, Spot }
import ./memory { Fact, Memory, News, Source, Subject }
import ./mornings { Chore, Morning, Troubles, start_time }
import ./village { Item, Kind, Person, Place }

pub const walking_minutes = 10

// The least that the clock moves by. That's enough to knock, ask or hand something over.
pub const tick_minutes = 5

pub type Outing {
  pub readonly troubles: Troubles,
  pub readonly goods: Goods,
  pub readonly memory: Memory,
  pub readonly time: Int = start_time,
  pub readonly place: Place = :bakery,
  pub readonly panels: List<Panel> = [],
  // The card that he's obeying.
  pub readonly card: Int? = none,
  // The card that put the goat in his charge, which is to blame for whatever she eats.
  goat_card: Int? = none,
  helped: List<Person> = [],
}
  // Whatever he knows, a panel of this morning shows him seeing it or being told it.
  claim is_learned_in(@memory, @panels)
  // Nobody is there only in a close-up, which would leave them out.
  claim draws_every_host(@panels)
  // If he expects someone home, it's at the time that they really come.
  claim has_true_homecomings(@memory, @troubles)
  // No object leaves the village or turns up in it, even for one panel.
  claim every panel in @panels { panel.goods.has_same_objects(@goods) }
  // Nobody is left short of a thing without a loan to show for it, and Farmer Dunn lends nothing.
  claim every panel in @panels { @goods.accounts_for(panel.goods) }
  claim every loan in @goods.loans { loan.lender != :dunn }

spec fn draws_every_host(panels: [Panel]) -> Bool {
  opaque
  every panel in panels {
    if panel.host is some(host) { is_drawn_in(host, panel.place, panels) }
  }
}

spec fn has_true_homecomings(memory: Memory, troubles: Troubles) -> Bool {
  opaque
  every fact in memory.facts {
    if fact.news is :is_due_home(person, time) { troubles.absence_of(person) == :back_at(time) }
  }
}

pub fn Outing.new(morning: Morning) -> Outing {
  troubles = morning.troubles
  var outing = Outing { troubles, goods: troubles.goods_at_dawn(), memory: Memory() }
  outing.show(:set_off)
  outing
}

// The person who is where he is.
pub fn Outing.host(self) -> Person? {
  Person.all.first_where(person => @troubles.place_of(person, @time) == @place)
}

// Nobody has come or gone since the latest panel, which is when he last looked about him.
//
// A close-up leaves out whoever is with him, so this has to hold before one is shown. Every card
// claims it, for the sake of the next. Those that may open with a close-up also require it, as do
// their helpers. The rest open with a full panel, so they need nothing of the card before.
pub spec fn Outing.is_caught_up(self) -> Bool {
  opaque
  @panels.last() is some(panel) and panel.place == @place and panel.host == @host()
}

// What that person is busy with.
pub fn Outing.chore(self) -> Chore? {
  host = try @host()
  if @helped.has(host) { none } else { @troubles.chore_of(host) }
}

pub fn Outing.carried(self, kind: Kind) -> Item? { @goods.find(kind, :carried) }

pub fn Outing.is_delivered(self) -> Bool { @goods.find(:butter, :kept_by(:baker)) is not none }

spec fn Outing.is_here(self, subject: Subject) -> Bool {
  match subject {
    :person(person) => @troubles.place_of(person, @time) == @place
    :thing(kind) => any item: Item { item.kind == kind and @goods.spot_of(item) == :lying(@place) }
  }
}

fn Outing.in_sight(self) -> List<Subject> {
  // He can't see anything that's somewhere else.
  claim every subject in result { @is_here(subject) }

  // Nor does he overlook anything.
  claim every person: Person { result.has(:person(person)) == (@host() == person) }
  claim every item: Item {
    if @goods.spot_of(item) == :lying(@place) { result.has(:thing(item.kind)) }
  }

  var subjects = List<Subject>()
  if @host() is some(host) { subjects.push(:person(host)) }
  for item in @goods.items_at(:lying(@place)) { subjects.push(:thing(item.kind)) }
  subjects
}

fn Outing.panel(self, event: Event) -> Panel {
  Panel {
    event,
    card: @card,
    time: @time,
    place: @place,
    host: @host(),
    chore: @chore(),
    goods: @goods,
  }
}

// He sees what's in the panel just when the reader does.
fn Outing.add_panel(edit self, event: Event) {
  proved require not event.is_close_up() or @is_caught_up()

  // The type claims this too. Saying it here and in `hear` spares `obey`'s proof a long search.
  claim is_learned_in(@memory, @panels)

  spec panel = @panel(event)
  in_sight = @in_sight()
  prove every subject: Subject { in_sight.has(subject) == panel.pictures(subject) }
  @panels.push(@panel(event))
  @memory.look(@place, in_sight)
  prove every fact in @memory.facts { (old @memory).facts.has(fact) or panel.teaches(fact) }
}

pub fn Outing.show(edit self, event: Event) {
  // News has to go through `hear`, so that the reader is never told what Pim isn't.
  proved require not event.tells_news()
  proved require not event.is_close_up() or @is_caught_up()

  @add_panel(event)
}

// Shows an absurdity that the card in hand has caused.
pub fn Outing.blunder(edit self, folly: Folly) {
  @show(:absurd(folly, @card else panic("he does nothing without a card")))
}

// What follows is this card's doing, until he takes up another.
pub fn Outing.take_up(edit self, card: Int?) {
  claim @card == card

  @card = card
}

pub fn Outing.spend(edit self, minutes: Int) { @time += minutes }

// Adds a panel in which he learns some news.
pub fn Outing.hear(edit self, news: News, source: Source, event: Event) {
  // He is told things only to his face, and reads a note only at the door that it's on.
  proved require match source {
    :told_by(teller) => @host() == teller
    :note_from(writer) => writer.home == @place
    :own_eyes => false
  }

  proved require @panel(event).teaches(Fact { news, source })
  proved require if news is :is_due_home(person, time) {
    @troubles.absence_of(person) == :back_at(time)
  }

  // What the panel says is now the latest thing that he knows.
  claim @memory.facts.last() == Fact { news, source }
  claim is_learned_in(@memory, @panels)

  @add_panel(event)
  @memory.hear(news, source)
}

pub fn Outing.finish_chore(edit self, person: Person) { @helped.push(person) }

spec fn Outing.is_within_reach(self, spot: Spot) -> Bool {
  match spot {
    :carried => true
    :kept_by(person) => @host() == person
    :lying(place) => place == @place
    :inside_goat | :elsewhere => false
  }
}

pub fn Outing.move(edit self, item: Item, to: Spot) {
  // Things move only where he is, and only food goes inside the goat.
  proved require @is_within_reach(@goods.spot_of(item))
  proved require @is_within_reach(to)
    or (to == :inside_goat and item.kind.is_edible and @is_within_reach(@goods.spot_of(:goat)))

  // Apart from the dairy's swap, what's in a villager's hands has to be borrowed.
  proved require if @goods.spot_of(item) is :kept_by(keeper) {
    keeper == :dunn and item.kind == :butter
  }

  @goods.move(item, to)
  if item == :goat { @goat_card = @card }
}

pub fn Outing.borrow(edit self, item: Item, lender: Person) {
  // A loan is owed to the person who was there, and had the thing.
  proved require @host() == lender and @goods.spot_of(item) == :kept_by(lender) and lender != :dunn

  // Whichever card is asking, Mrs. Pell lends nothing until she has her bowl.
  proved require lender != :pell or @goods.spot_of(:bowl) == :kept_by(:pell)

  @goods.lend(item, lender)
  if item == :goat { @goat_card = @card }
}

// Shows the journey as `event`. If the goat comes too, she eats a pat of his butter.
pub fn Outing.walk_to(edit self, place: Place, event: Event) {
  proved require not event.tells_news() and not event.is_close_up()

  @place = place
  @time += walking_minutes
  @show(event)

  if @carried(:goat) is not none and @carried(:butter) is some(butter) {
    @goods.move(butter, :inside_goat)
    @show(:absurd(:goat_ate_butter, @goat_card else panic("he never sets off with the goat")))
  }
}
