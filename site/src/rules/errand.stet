// The errand as the player writes it: a flat list of cards, each of which names its group.
import json { Json }
import extra/viewers/nesting
import ./plan { Instruction, Mode, Order, Step }

part proofs/errand

pub const max_cards = 99

pub type Face = order(Order) | group(Mode)

pub fn Face.mode(self) -> Mode? {
  if self is :group(mode) { mode } else { none }
}

// Cards with no parent are at the top, where he does them all.
pub data Card { id: Int, parent: Int?, face: Face }

pub Face is Json
pub Card is Json

pub type Errand { pub readonly cards: List<Card> }
  // No two cards share an id, so a result that's recorded under an id is just one card's.
  claim every later in 0..@cards.size {
    every earlier in 0..later { @cards[earlier].id != @cards[later].id }
  }
  claim every card in @cards { 1 <= card.id <= max_cards }
  // No card is inside an order, or a group that has gone, where Pim would never come to it.
  claim every card in @cards { card.parent is none or has_group(@cards, card.parent) }

fn has_group(cards: [Card], id: Int?) -> Bool {
  cards.any(card => card.id == id and card.face is :group(_))
}

pub fn Errand.new() -> Errand { Errand { cards: [] } }

pub fn Errand.card(self, id: Int?) -> Card? { @cards.first_where(card => card.id == id) }

pub fn Errand.cards_in(self, group: Int?) -> List<Card> {
  @cards.filter(card => card.parent == group)
}

pub fn Errand.mode_of(self, group: Int?) -> Mode { @card(group)?.face.mode() else :do_all }

// The modes of the groups that a card is in, from the outermost.
pub fn Errand.modes_around(self, card: Card) -> List<Mode> {
  group = @card(card.parent) else return []
  @modes_around(group) + [@mode_of(group.id)]
}

pub fn Errand.is_first(self, card: Card) -> Bool { @cards_in(card.parent).first() == card }

// Whether reaching this card means that he has just given up on an earlier choice.
pub fn Errand.begins_fallback(self, card: Card) -> Bool {
  if not @is_first(card) { return @mode_of(card.parent) == :try_each }
  @card(card.parent) is some(group) and @begins_fallback(group)
}

// Whether a step says what's on a card. A group's has a step for each card in it, in their order.
pub spec fn Errand.reads_as(self, id: Int?, face: Face, step: Step) -> Bool {
  inside = @cards.filter(card => card.parent == id)
  match step {
    :single(instruction) => id == instruction.card and face == :order(instruction.order)
    :group(mode, steps) => face == :group(mode)
      and steps.size == inside.size
      and every at in 0..steps.size { @reads_as(inside[at].id, inside[at].face, steps[at]) }
  }
}

pub spec fn Errand.has_plan(self, plan: Step) -> Bool { @reads_as(none, :group(:do_all), plan) }

pub fn Errand.plan(self) -> Step {
  claim @has_plan(result)

  :group(:do_all, @steps_in(none))
}

fn Errand.steps_in(self, group: Int?) -> List<Step> {
  spec inside = @cards.filter(card => card.parent == group)
  claim result.size == inside.size
  claim every at, card in inside { @reads_as(card.id, card.face, result[at]) }

  @cards_in(group).map(card => @step_of(card))
}

pub fn Errand.step_of(self, card: Card) -> Step {
  claim @reads_as(card.id, card.face, result)

  match card.face {
    :order(order) => :single(Instruction { card: card.id, order })
    :group(mode) => :group(mode, @steps_in(card.id))
  }
}

// The cards inside a group at any depth, in the order that they're read.
pub fn Errand.cards_under(self, group: Int?) -> List<Card> {
  claim every card in @cards {
    if card.parent == group or any outer in result { outer.id == card.parent } { result.has(card) }
  }

  var found = List<Card>()
  for card in @cards_in(group) {
    found.push(card)
    found.append(@cards_under(card.id))
  }

  found
}

// Whether the player would see the same cards in the same places, whatever order they're stored in.
pub fn Errand.is_same_as(self, other: Errand) -> Bool {
  @cards_under(none) == other.cards_under(none)
}

// Whether the cards say the same things in the same places, even if they aren't the very same
// cards.
pub fn Errand.reads_like(self, other: Errand) -> Bool {
  @indented_faces() == other.indented_faces()
}

fn Errand.indented_faces(self) -> List<(Size, Face)> {
  @cards_under(none).map(card => (@modes_around(card).size, card.face))
}

fn Errand.unused_id(self) -> Int? {
  claim if result is some(id) {
    1 <= id <= max_cards and every card in @cards { card.id != id }
  }

  for id in 1..=max_cards {
    if @card(id) is none { return id }
  }

  none
}

// Puts a card at the end of the group `near`, or after the order `near`, or else last of all.
// Returns its id, or none if the errand is full.
pub fn Errand.add(edit self, face: Face, near: Int?) -> Int? {
  id = try @unused_id()
  position = @cards.find_where(card => card.id == near)
  if position is some(at) and @cards[at].face is :order(_) {
    @cards.insert(at + 1, Card { id, parent: @cards[at].parent, face })
  } else {
    @cards.push(Card { id, parent: @card(near)?.id, face })
  }

  id
}

// Puts a new group where a card is, with that card inside it, and returns the group's id.
pub fn Errand.wrap(edit self, wrapped: Int, mode: Mode) -> Int? {
  id = try @unused_id()
  at = try @cards.find_where(card => card.id == wrapped)
  parent = replace(edit @cards[at].parent, id)
  @cards.insert(at, Card { id, parent, face: :group(mode) })
  id
}

// A group goes with all that's in it.
pub fn Errand.remove(edit self, id: Int) {
  inside = @cards_under(id)
  @cards.retain(card => card.id != id and not inside.has(card))
}

// A group can only become another group, so that its cards still have somewhere to be.
pub fn Errand.rewrite(edit self, id: Int, face: Face) {
  for edit card in @cards {
    if card.id == id and (card.face is :group(_)) == (face is :group(_)) { card.face = face }
  }
}

pub fn Errand.move(edit self, move: nesting.Move) {
  var cards = copy @cards
  _ = move.apply(
    edit cards,
    card => "{card.id}",
    card => card.parent.map(id => "{id}"),
    (card, parent) => Card { ..card, parent: parent?.to_int() },
  )

  if Errand.from_stand_in(cards) is some(moved) { self = moved }
}

// Saved cards may have been changed by hand, so they're only loaded if they make a proper tree.
pub Errand is StandIn {
  fn stand_in(self) -> List<Card> { @cards }

  fn from_stand_in(take cards: List<Card>) -> Errand? {
    if not are_well_numbered(cards) { return none }
    errand = Errand { cards }
    if errand.is_tree() { errand } else { none }
  }
}

fn are_well_numbered(cards: [Card]) -> Bool {
  for at, card in cards {
    if card.id < 1 or card.id > max_cards { return false }
    if cards[..at].any(earlier => earlier.id == card.id) { return false }
    if card.parent is not none and not has_group(cards, card.parent) { return false }
  }

  true
}

// Groups that are inside each other can't be reached from the top.
fn Errand.is_tree(self) -> Bool { @cards_under(none).size == @cards.size }
