// The captions and speech of the comic.
import ../rules/events { Panel }
import ../rules/memory { Source, Subject }
import ../rules/mornings { Absence, Chore }
import ../rules/village { Kind, Person, Place }
import ./follies { folly_script }
import ./phrases { capitalized, clock, subject_label }

// `reply` is said by whoever or whatever is across from Pim.
pub type Line = caption(Text) | pim(Text) | reply(Text)

pub fn script_of(panel: Panel) -> List<Line> {
  place = panel.place
  match panel.event {
    :set_off => [:reply("Go and borrow butter. Do just what the cards say!"), :pim("Precisely.")]
    :walked => [:caption("Off to {place.label}.")]
    :followed_lead(subject, source) => [:pim(recollection(subject, source, place))]
    :walked_back => [:caption("And back to {place.label}.")]
    :picked_up(:goat) => [:pim("Come along, madam."), :reply("Meh.")]
    :picked_up(item) => [:caption("Sure enough: {item.label}."), :pim("Aha!")]
    :not_there(subject) => [:caption("No sign of {subject_label(subject)}."), :pim("Oh.")]
    :no_idea(subject) => [:pim("I’ve no idea where to look for {subject_label(subject)}.")]
    :nothing_requested => [:pim("But nobody has asked for anything.")]
    :has_already(item) => [:pim("I have {item.kind.label} right here.")]
    :has_none(kind) => [:caption("He searches the basket twice."), :pim("No {kind.name}.")]
    :greeted(_, some(price)) | :refused(_, price) => [
      :pim(if panel.event is :refused(_, _) { "Please may I borrow—" } else { "Good morning!" }),
      :reply(demand(price)),
    ]
    :greeted(person, none) => [:pim("Good morning!"), :reply(greeting(person))]
    :too_busy(_, :laundry) => [:reply("Not now! These sheets won’t wring themselves.")]
    :too_busy(_, :cheeses) => [:reply("Not now, lad. Forty cheeses to turn.")]
    :read_note(absence) => [:caption("No answer, but a note:"), :pim("“{note(absence)}”")]
    :waited(minutes, none) => [:caption("{minutes} minutes pass. Nobody comes.")]
    :waited(minutes, some(person)) => [:caption("{minutes} minutes later, {person.label} appears.")]
    :came_home(person) => [:caption("While he waits for an answer, {person.label} comes home.")]
    :helped(:laundry) => [:caption("Half an hour of wringing."), :reply("There! Now, what is it?")]
    :helped(:cheeses) => [:caption("Half an hour of cheese."), :reply("Forty! Now, what is it?")]
    :no_help_needed => [:pim("Nobody here needs a hand. I’ll keep both.")]
    :heard_rumor(kind, rumored) => [
      :pim("Any news?"),
      :reply("I’m sure I saw {kind.label} {rumored.at}."),
    ]
    :no_news(person) => [:pim("Any news?"), :reply(small_talk(person))]
    :none_to_spare(_, kind) => [
      :pim("{capitalized(kind.name)}, please?"),
      :reply("I’ve no {kind.name} today."),
    ]
    :no_swap(person, item) => [
      :pim("Butter for {item.kind.label}?"),
      :reply(if person == :dunn { "Eggs, lad. Only eggs." } else { "This is not a shop." }),
    ]
    :borrowed(_, item) => [:caption("He borrows {item.label}."), :reply("It’s a loan, mind.")]
    :swapped(_) => [:pim("Eggs for butter?"), :reply("Done!")]
    :returned(person, item) => [
      :caption("He hands over {item.label}."),
      :reply(thanks(item.kind, item.owner == person)),
    ]
    :delivered(_) => [:pim("Butter!"), :reply("Good lad!")]
    :shrugged => [:pim("Never mind.")]
    :baked => [:caption("And there were buns for the whole village.")]
    :empty_handed => [:reply("And the butter?"), :pim("That’s as far as the cards went.")]
    :out_of_time => [:caption("The clock has struck ten, with cards still to go.")]
    :absurd(folly, _) => folly_script(folly, place, panel.time)
  }
}

fn recollection(subject: Subject, source: Source, place: Place) -> Text {
  reason: Text = match source {
    :own_eyes => "I saw for myself."
    :told_by(person) => "{capitalized(person.label)} said so."
    :note_from(_) => "The note said so."
  }

  "{capitalized(subject_label(subject))}? {capitalized(place.at)}! {reason}"
}

fn note(absence: Absence) -> Text {
  match absence {
    :in_town => "Gone to town all day."
    :back_at(time) => "Back at {clock(time)}."
    :over_at(place) => "Find me {place.at}."
  }
}

table demand(price: Kind) -> Str {
  :bowl       => "Not a thing will I lend until my bowl comes home."
  :eggs       => "I don’t lend. I swap, for eggs."
  :goat       => "Ask me nothing until my goat is found."
  :spectacles => "Who’s there? Find my spectacles first, whoever you are."
  :butter     => "Butter first."
}

table greeting(person: Person) -> Str {
  :baker => "You work here, Pim."
  :pell  => "You again, dear?"
  :dunn  => "Morning, lad."
  :quill => "Bless you, it is."
}

table small_talk(person: Person) -> Str {
  :baker => "Yes. We need butter."
  :pell  => "I never gossip before noon."
  :dunn  => "Cow’s well."
  :quill => "Only the Good News, I’m afraid."
}

table thanks(kind: Kind, is_owner: Bool) -> Str {
  :bowl       | true => "My bowl! And only a year late."
  :goat       | true => "Bathsheba! You wicked girl."
  :spectacles | true => "Why, it’s Pim! I took you for the bishop."
  :eggs       | true => "Back so soon?"
  _           | _    => "Back so soon? Thank you."
}
