// What the apprentice knows. This module can't see the village, so a memory starts empty and grows
// only by `look` and `hear`.
import ./village { Kind, Person, Place }

// A thing counts as being at a place only while it's lying there for anyone to pick up.
pub type Subject = person(Person) | thing(Kind)

pub type News = is_at(Subject, Place) | is_not_at(Subject, Place) | wants(Person, Kind)
pub type Source = own_eyes | told_by(Person) | note_from(Person)
pub data Fact { news: News, source: Source }

// Where he believes that something is, and why.
pub data Lead { place: Place, source: Source }

pub type Memory { pub readonly facts: List<Fact> }

pub fn Memory.new() -> Memory {
  claim result.facts.is_empty()

  Memory { facts: [] }
}

fn Fact.is_about(self, subject: Subject) -> Bool {
  match @news {
    :is_at(other, _) | :is_not_at(other, _) => other == subject
    :wants(_, _) => false
  }
}

// He has learned that it's at this place, and hasn't since found that it isn't.
spec fn Memory.has_reason_to_try(self, subject: Subject, place: Place) -> Bool {
  any at in 0..@facts.size {
    @facts[at].news == :is_at(subject, place)
      and every later in at + 1..@facts.size { @facts[later].news != :is_not_at(subject, place) }
  }
}

// He believes whatever he learned last, even if it's wrong.
pub fn Memory.lead_to(self, subject: Subject) -> Lead? {
  claim if result is some(lead) {
    @facts.has(Fact { news: :is_at(subject, lead.place), source: lead.source })
  }

  // He's never at a loss while there's a place left to try, and never tries one that he has ruled
  // out.
  claim if result is some(lead) { @has_reason_to_try(subject, lead.place) }
  claim every place: Place {
    if @has_reason_to_try(subject, place) { result is not none }
  }

  claim every at, fact in @facts {
    if fact.is_about(subject)
        and every later in at + 1..@facts.size { not @facts[later].is_about(subject) } {
      if fact.news is :is_at(_, place) {
        result == Lead { place, source: fact.source }
      } else {
        result is none
      }
    }
  }

  fact = try @facts.last_where(known => known.is_about(subject))
  :is_at(_, place) = fact.news else return none
  Lead { place, source: fact.source }
}

pub fn Memory.last_request(self) -> Kind? {
  claim if result is some(kind) {
    any fact in @facts { fact.news is :wants(_, wanted) and wanted == kind }
  }

  // A request stands until he hears another.
  claim every at, fact in @facts {
    if fact.news is :wants(_, wanted) {
      result == wanted or any later in at + 1..@facts.size { @facts[later].news is :wants(_, _) }
    }
  }

  fact = try @facts.last_where(known => known.news is :wants(_, _))
  :wants(_, kind) = fact.news else return none
  kind
}

pub fn Memory.hear(edit self, news: News, source: Source) {
  claim @facts == old @facts + [Fact { news, source }]

  @facts.push(Fact { news, source })
}

spec fn is_plain_to_see(news: News, here: Place, in_sight: [Subject]) -> Bool {
  match news {
    :is_at(subject, place) => place == here and in_sight.has(subject)
    :is_not_at(subject, place) => place == here and not in_sight.has(subject)
    :wants(_, _) => false
  }
}

const subjects: List<Subject> =
  Person.all.map(person => Subject.person(person)) + Kind.all.map(kind => Subject.thing(kind))

// Notes whatever surprises him here: something that's in sight, or something that isn't after all.
pub fn Memory.look(edit self, here: Place, in_sight: [Subject]) {
  claim every fact in @facts {
    (old @facts).has(fact)
      or (fact.source == :own_eyes and is_plain_to_see(fact.news, here, in_sight))
  }

  // He forgets nothing, and knows afterward just what's here.
  claim (old @facts).is_prefix_of(@facts)
  claim every subject: Subject { @has_reason_to_try(subject, here) == in_sight.has(subject) }

  for subject in subjects {
    is_expected = @lead_to(subject)?.place == here
    if in_sight.has(subject) == is_expected { continue }
    news: News = if is_expected { :is_not_at(subject, here) } else { :is_at(subject, here) }
    @facts.push(Fact { news, source: :own_eyes })
  }
}
