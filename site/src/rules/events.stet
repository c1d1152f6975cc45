// Everything that can happen in a panel of the comic.
import ./goods { Goods }
import ./memory { Fact, Memory, Source, Subject }
import ./mornings { Absence, Chore }
import ./village { Item, Kind, Person, Place }

pub type Event =
  | set_off
  | walked
  | followed_lead(Subject, Source)
  | walked_back
  | picked_up(Item)
  | not_there(Subject)
  | no_idea(Subject)
  | nothing_requested
  | has_already(Item)
  | has_none(Kind)
  | greeted(Person, request: Kind?)
  | too_busy(Person, Chore)
  | read_note(Absence)
  | waited(minutes: Int, until: Person?)
  | came_home(Person)
  | helped(Chore)
  | no_help_needed
  | heard_rumor(Kind, Place)
  | no_news(Person)
  | refused(Person, price: Kind)
  | none_to_spare(Person, Kind)
  | no_swap(Person, Item)
  | borrowed(Person, Item)
  | swapped(Item)
  | returned(Person, Item)
  | delivered(Item)
  | shrugged
  | baked
  | empty_handed
  | out_of_time
  // An absurdity can't be recorded without the card that caused it.
  | absurd(Folly, culprit: Int)

pub type Folly =
  | walked_in_circle
  | knocked_outdoors
  | watched_chore(Person)
  | asked_fixture_for(Kind)
  | asked_fixture_for_news
  | haggled_with_fixture(Item)
  | asked_baker_for_butter
  | gave_to_fixture(Item)
  | gave_to_goat(Item)
  | gave_away(Person, Item)
  | gave_instead_of_swapping(Item)
  | too_much_butter(Item)
  | goat_ate_butter
  | kept_butter
  | stranded(after_failure: Bool)

// A rumor, a request, or a note that says where to find someone or when they'll be back.
pub spec fn Event.tells_news(self) -> Bool {
  self is :heard_rumor(_, _)
    | :greeted(_, some(_))
    | :refused(_, _)
    | :read_note(:over_at(_) | :back_at(_))
}

// A close-up shows Pim alone, whoever else is there.
pub spec fn Event.is_close_up(self) -> Bool {
  self is :has_already(_)
    | :no_idea(_)
    | :nothing_requested
    | :has_none(_)
    | :no_help_needed
    | :shrugged
}

// One moment of a morning, as it stood when the event was over.
pub data Panel {
  event: Event,
  // The card that he was obeying. The first and last panels have none.
  card: Int?,
  time: Int,
  place: Place,
  host: Person?,
  chore: Chore?,
  goods: Goods,
}

pub fn Panel.culprit(self) -> Int? {
  :absurd(_, culprit) = @event else return none
  culprit
}

pub spec fn Panel.pictures(self, subject: Subject) -> Bool {
  match subject {
    :person(person) => @host == person
    :thing(kind) => any item: Item { item.kind == kind and @goods.spot_of(item) == :lying(@place) }
  }
}

// Whether a reader would see him learn this fact in this panel.
pub spec fn Panel.teaches(self, fact: Fact) -> Bool {
  match (fact.source, fact.news) {
    (:own_eyes, :is_at(subject, place)) => place == @place and @pictures(subject)
    (:own_eyes, :is_not_at(subject, place)) => place == @place and not @pictures(subject)
    (:told_by(teller), :is_at(:thing(kind), place)) =>
      @host == teller and @event == :heard_rumor(kind, place)
    (:told_by(teller), :wants(person, kind)) => @host == teller
      and person == teller
      and (@event == :greeted(teller, kind) or @event == :refused(teller, kind))
    (:note_from(writer), :is_at(:person(person), place)) =>
      @place == writer.home and person == writer and @event == :read_note(:over_at(place))
    (:note_from(writer), :is_due_home(person, time)) =>
      @place == writer.home and person == writer and @event == :read_note(:back_at(time))
    else => false
  }
}

pub spec fn is_drawn_in(person: Person, place: Place, panels: [Panel]) -> Bool {
  any panel in panels {
    panel.host == person and panel.place == place and not panel.event.is_close_up()
  }
}

pub spec fn is_learned_in(memory: Memory, panels: [Panel]) -> Bool {
  opaque
  every fact in memory.facts {
    any panel in panels { panel.teaches(fact) }
  }
}
