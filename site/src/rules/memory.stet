// What the apprentice knows. This module can't see the village, so a memory starts empty and grows
// only by `look` and `hear`.
import ./village { Kind, Person, Place }

// A thing counts as being at a place only while it's lying there for anyone to pick up.
pub type Subject = person(Person) | thing(Kind)

pub type News =
  | is_at(Subject, Place)
  | is_not_at(Subject, Place)
  | wants(Person, Kind)
  | is_due_home(Person, time: Int)

pub type Source = own_eyes | told_by(Person) | note_from(Person)
pub data Fact { news: News, source: Source }

// Where he believes that something is, and why.
pub data Lead { place: Place, source: Source }

pub type Memory { pub readonly facts: List<Fact> }

pub fn Memory.new() -> Memory {
  claim result.facts.is_empty()

  Memory { facts: [] }
}

// He has learned that it's at this place, and hasn't since found that it isn't.
spec fn Memory.has_reason_to_try(self, subject: Subject, place: Place) -> Bool {
  opaque
  any at in 0..@facts.size {
    @facts[at].news == :is_at(subject, place)
      and every later in at + 1..@facts.size { @facts[later].news != :is_not_at(subject, place) }
  }
}

fn Memory.expects(self, subject: Subject, place: Place) -> Bool {
  claim result == @has_reason_to_try(subject, place)

  latest = @facts.last_where(
    fact => fact.news == :is_at(subject, place) or fact.news == :is_not_at(subject, place)
  )
  latest?.news == :is_at(subject, place)
}

// He believes whatever he learned last, even if it's wrong, until he has found that place empty.
pub fn Memory.lead_to(self, subject: Subject) -> Lead? {
  claim if result is some(lead) {
    @facts.has(Fact { news: :is_at(subject, lead.place), source: lead.source })
  }

  // He never tries a place that he has ruled out, and isn't at a loss while there's one left.
  claim if result is some(lead) { @has_reason_to_try(subject, lead.place) }
  claim every place: Place {
    if @has_reason_to_try(subject, place) { result is not none }
  }

  // The newest lead comes first.
  claim every at, fact in @facts {
    if fact.news is :is_at(about, place) and about == subject and @has_reason_to_try(about, place) {
      result is some(lead) and any later in at..@facts.size {
        @facts[later] == Fact { news: :is_at(subject, lead.place), source: lead.source }
      }
    }
  }

  for fact in reverse @facts {
    if fact.news is :is_at(about, place) and about == subject and @expects(subject, place) {
      return Lead { place, source: fact.source }
    }
  }

  none
}

pub fn Memory.last_request(self) -> Kind? {
  claim if result is some(kind) {
    any fact in @facts { fact.news is :wants(_, wanted) and wanted == kind }
  }

  // A request stands until he hears another.
  claim every at, fact in @facts {
    if fact.news is :wants(_, wanted) {
      result == wanted or any later in at + 1..@facts.size { @facts[later].news is :wants(_, _) }
    }
  }

  fact = try @facts.last_where(known => known.news is :wants(_, _))
  :wants(_, kind) = fact.news else return none
  kind
}

// When he has read that whoever lives at this place will be back.
pub fn Memory.homecoming_at(self, place: Place) -> Int? {
  claim if result is some(time) {
    any fact in @facts {
      fact.news is :is_due_home(person, due) and person.home == place and due == time
    }
  }

  claim every fact in @facts {
    if fact.news is :is_due_home(person, _) and person.home == place { result is not none }
  }

  for fact in reverse @facts {
    if fact.news is :is_due_home(person, time) and person.home == place { return time }
  }

  none
}

// What he knows, with each fact listed once. That's where he last learned it, since order matters.
pub fn Memory.digest(self) -> List<Fact> {
  var facts = List<Fact>()
  for fact in @facts {
    facts.retain(earlier => earlier != fact)
    facts.push(fact)
  }

  facts
}

pub fn Memory.hear(edit self, news: News, source: Source) {
  claim @facts == old @facts + [Fact { news, source }]

  @facts.push(Fact { news, source })
}

spec fn is_plain_to_see(news: News, here: Place, in_sight: [Subject]) -> Bool {
  match news {
    :is_at(subject, place) => place == here and in_sight.has(subject)
    :is_not_at(subject, place) => place == here and not in_sight.has(subject)
    :wants(_, _) | :is_due_home(_, _) => false
  }
}

const subjects: List<Subject> =
  Person.all.map(person => Subject.person(person)) + Kind.all.map(kind => Subject.thing(kind))

// Notes whatever surprises him here: something that's in sight, or something that isn't after all.
pub fn Memory.look(edit self, here: Place, in_sight: [Subject]) {
  claim every fact in @facts {
    (old @facts).has(fact)
      or (fact.source == :own_eyes and is_plain_to_see(fact.news, here, in_sight))
  }

  // He forgets nothing, and knows afterward just what's here.
  claim (old @facts).is_prefix_of(@facts)
  claim every subject: Subject { @has_reason_to_try(subject, here) == in_sight.has(subject) }

  for at, subject in subjects {
    invariant every done in subjects[..at] { @has_reason_to_try(done, here) == in_sight.has(done) }

    @look_for(subject, here, in_sight.has(subject))
  }
}

fn Memory.look_for(edit self, subject: Subject, here: Place, is_here: Bool) {
  claim @has_reason_to_try(subject, here) == is_here
  claim every other: Subject {
    other == subject or @has_reason_to_try(other, here) == (old self).has_reason_to_try(other, here)
  }

  if is_here and @lead_to(subject)?.place != here {
    @facts.push(Fact { news: :is_at(subject, here), source: :own_eyes })
  } else if not is_here and @expects(subject, here) {
    @facts.push(Fact { news: :is_not_at(subject, here), source: :own_eyes })
  }
}
