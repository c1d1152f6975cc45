// How each absurdity is told, and how its card brought it about.
import ../rules/events { Folly }
import ../rules/mornings { deadline }
import ../rules/village { Place }
import ./phrases { capitalized, clock }
import ./script { Line }

pub fn folly_script(folly: Folly, place: Place, time: Int) -> List<Line> {
  fixture = place.fixture
  answer = Line.reply(answer_at(place))
  match folly {
    :walked_in_circle => [
      :caption("He walks all the way around {place.label}."),
      :pim("I’ve arrived!"),
    ]
    :knocked_outdoors => [:caption("There being no door, he knocks on {fixture}."), answer]
    :watched_chore(person) => [
      :caption("He waits, watching {person.label} closely."),
      :reply("Comfortable, are you?"),
    ]
    :asked_fixture_for(kind) => [
      :caption("He asks {fixture}."),
      :pim("May I borrow your {kind.name}?"),
      answer,
    ]
    :asked_fixture_for_news => [
      :caption("He interviews {fixture}."),
      :pim("You don’t say!"),
      answer,
    ]
    :haggled_with_fixture(item) => [
      :caption("He haggles with {fixture}."),
      :pim("{capitalized(item.kind.label)}. Final offer."),
      answer,
    ]
    :asked_baker_for_butter => [:pim("May I borrow your butter?"), :reply("Pim. Think.")]
    :gave_to_fixture(item) => [
      :caption("He presents {item.label} to {fixture}."),
      :pim("No need to thank me."),
    ]
    :gave_to_goat(item) => [
      :caption("The goat accepts {item.label}."),
      :pim("With the baker’s thanks, madam."),
      :reply(if item.kind.is_edible { "Gulp." } else { "Meh." }),
    ]
    :gave_away(person, item) => [
      :caption("He presses {item.label} on {person.label}."),
      :reply("For me? Whatever for?"),
    ]
    :gave_instead_of_swapping(item) => [
      :caption("Farmer Dunn pockets {item.label}."),
      :reply("Free eggs! Much obliged."),
    ]
    :too_much_butter(_) => [:caption("He gets butter, again."), :pim("This one can go on my hat.")]
    :goat_ate_butter => [
      :caption("On the way, the goat has butter."),
      :pim("This basket feels lighter!"),
    ]
    :kept_butter => [:reply("Well? Give it here!"), :pim("It doesn’t say to.")]
    :stranded(_) => {
      hour: Text = if time == deadline { "ten" } else { clock(time) }
      [:caption("With no card to go on to, he stays {place.at}. By {hour}, a bird has moved in.")]
    }
  }
}

table answer_at(place: Place) -> Str {
  :dairy => "Moo."
  :pond  => "Quack."
  :green => "Drip."
  else   => "…"
}

pub table explanation(folly: Folly) -> Str {
  :walked_in_circle                                => "He was there already, but the card said to go."
  :knocked_outdoors                                => "The card didn’t say that it had to be a door."
  :watched_chore(_)                                => "Waiting doesn’t get a chore done."
  :asked_fixture_for(_) or :asked_fixture_for_news => "The card didn’t say to check that anyone was there."
  :haggled_with_fixture(_)                         => "The card didn’t say who to swap with."
  :asked_baker_for_butter                          => "The card didn’t say to leave the bakery first."
  :gave_to_fixture(_) or :gave_to_goat(_) or :gave_away(_, _) => "The card didn’t say who to."
  :gave_instead_of_swapping(_)                     => "The card said to hand them over, not to swap them."
  :too_much_butter(_)                              => "He had butter already, but this card came up anyway."
  :goat_ate_butter                                 => "This gave him the goat, and nothing kept her from the butter."
  :kept_butter                                     => "This was the last card that he reached, and the butter was still in his hands."
  :stranded(true)                                  => "This failed, and there was nothing left to fall back on."
  :stranded(false)                                 => "This was the last card that he reached, and it didn’t say to come home."
}
