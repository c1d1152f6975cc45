// The wording of cards, times, locations and facts.
import ../rules/errand { Face }
import ../rules/goods { Loan, Spot }
import ../rules/memory { Fact, Subject }
import ../rules/plan { Order, Ware }

// A card is a printed verb, and sometimes a blank that the player fills in.
pub data Wording { verb: Text, blank: Text = "" }

pub fn wording_of(face: Face) -> Wording {
  match face {
    :group(:do_all) => Wording { verb: "Do all of these" }
    :group(:try_each) => Wording { verb: "Try these until one works" }
    :order(:go(place)) => Wording { verb: "Go to", blank: place.label }
    :order(:find(person)) => Wording { verb: "Go and find", blank: person.label }
    :order(:fetch(ware)) => Wording { verb: "Fetch", blank: ware_label(ware) }
    :order(:knock) => Wording { verb: "Knock" }
    :order(:wait) => Wording { verb: "Wait for someone" }
    :order(:help) => Wording { verb: "Lend a hand" }
    :order(:ask_news) => Wording { verb: "Ask for news" }
    :order(:borrow(kind)) => Wording { verb: "Borrow", blank: kind.label }
    :order(:swap(kind)) => Wording { verb: "Swap", blank: "{kind.label} for butter" }
    :order(:hand_over(ware)) => Wording { verb: "Hand over", blank: ware_label(ware) }
    :order(:shrug) => Wording { verb: "Never mind" }
  }
}

fn ware_label(ware: Ware) -> Text {
  if ware is :named(kind) { kind.label } else { "what was asked for" }
}

pub fn card_text(face: Face) -> Text {
  wording = wording_of(face)
  "{wording.verb} {wording.blank}".trim()
}

pub fn capitalized(text: Str) -> Text {
  first = text.first_bytes(1)
  first.upper_ascii() + text[first.size..]
}

pub fn clock(time: Int) -> Text { "{time / 60}:{(time % 60).zero_pad(2)}" }

pub fn subject_label(subject: Subject) -> Text {
  match subject {
    :person(person) => person.label
    :thing(kind) => kind.label
  }
}

pub fn spot_text(spot: Spot) -> Text {
  match spot {
    :carried => "with Pim"
    :kept_by(person) => "with {person.label}"
    :lying(place) => "left {place.at}"
    :inside_goat => "inside the goat"
    :elsewhere => "out of the village"
  }
}

pub fn loan_text(loan: Loan) -> Text { "{capitalized(loan.item.kind.name)} to {loan.lender.label}" }

pub fn fact_text(fact: Fact) -> Text {
  news = match fact.news {
    :is_at(subject, place) => "{subject_label(subject)} {was(subject)} {place.at}"
    :is_not_at(subject, place) => "{subject_label(subject)} {was(subject)}n’t {place.at} now"
    :wants(person, kind) => "{if person == :pell { "she" } else { "he" }} wanted {kind.label}"
    :is_due_home(person, time) => "{person.label} would be back at {clock(time)}"
  }

  match fact.source {
    :own_eyes => "He saw that {news}."
    :told_by(person) => "{capitalized(person.label)} said that {news}."
    :note_from(_) => "A note said that {news}."
  }
}

fn was(subject: Subject) -> Text {
  if subject is :thing(:eggs | :spectacles) { "were" } else { "was" }
}

expect clock(7 * 60 + 5) == "7:05"
expect capitalized("the goat") == "The goat"
expect card_text(:order(:swap(:eggs))) == "Swap the eggs for butter"
expect card_text(:order(:knock)) == "Knock"

expect fact_text(Fact { news: :is_at(:thing(:spectacles), :pond), source: :told_by(:dunn) })
  == "Farmer Dunn said that the spectacles were by the pond."

expect fact_text(Fact { news: :is_not_at(:thing(:goat), :green), source: :own_eyes })
  == "He saw that the goat wasn’t on the green now."

expect fact_text(Fact { news: :wants(:pell, :bowl), source: :told_by(:pell) })
  == "Mrs. Pell said that she wanted the bowl."

expect fact_text(Fact { news: :is_due_home(:dunn, 8 * 60 + 30), source: :note_from(:dunn) })
  == "A note said that Farmer Dunn would be back at 8:30."

// A thing can be owed to someone who isn't its owner.
expect loan_text(Loan { item: :bowl, lender: :quill }) == "Bowl to Parson Quill"
