// The cards that the player can pick from, and what each one means.
import ../rules/errand { Face }
import ../rules/plan { Ware }
import ../rules/village { Kind, Person, Place }

// Cards in one pile differ only in their blank.
pub data Pile { faces: List<Face>, meaning: Text }

const wares = Kind.all.map(kind => Ware.named(kind)) + [Ware.requested]

pub const piles: List<Pile> = [
  Pile {
    faces: [:group(:do_all)],
    meaning: "He does each in turn. If one fails, he stops, and the whole group fails.",
  },
  Pile {
    faces: [:group(:try_each)],
    meaning: "He tries each only after the one before fails. If they all do, so does the group.",
  },
  Pile {
    faces: Place.all.map(place => Face.order(:go(place))),
    meaning: "Any other place is ten minutes’ walk. This never fails.",
  },
  Pile {
    faces: [:order(:knock)],
    meaning: "Fails unless someone is in and free to talk. He reads any note on the door.",
  },
  Pile {
    faces: Kind.all.map(kind => Face.order(:borrow(kind))),
    meaning: "He asks whoever is there. Fails unless they have it and will lend it.",
  },
  Pile {
    faces: Kind.all.filter(kind => kind != :butter).map(kind => Face.order(:swap(kind))),
    meaning: "Fails unless he has the thing, and someone there will give butter for it.",
  },
  Pile {
    faces: wares.map(ware => Face.order(:hand_over(ware))),
    meaning: "He gives it to whoever, or whatever, is there. Fails only if he hasn’t got it.",
  },
  Pile {
    faces: [:order(:help)],
    meaning: "Half an hour’s work frees a busy neighbor. Fails at once if nobody is busy.",
  },
  Pile {
    faces: [:order(:wait)],
    meaning: "He waits up to an hour, or till the time on this door’s note if he has knocked. Fails if nobody is free by then.",
  },
  Pile {
    faces: [:order(:ask_news)],
    meaning: "He believes whatever he hears. Fails unless someone is free to talk.",
  },
  Pile {
    faces: wares.map(ware => Face.order(:fetch(ware))),
    meaning: "Unless he has it, he goes where he thinks it’s lying, and comes back. Fails without it.",
  },
  Pile {
    faces: Person.all.map(person => Face.order(:find(person))),
    meaning: "He goes where he last saw or heard of them. Fails unless they’re there and free.",
  },
  Pile {
    faces: [:order(:shrug)],
    meaning: "Does nothing, and always works. As a last fallback, it lets him carry on.",
  },
]

pub fn pile_of(face: Face) -> Pile? { piles.first_where(pile => pile.faces.has(face)) }
