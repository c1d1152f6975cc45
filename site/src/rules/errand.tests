const knock = Face.order(:knock)

fn outline(errand: Errand, group: Int? = none) -> Text {
  parts = errand.cards_in(group).map(card => match card.face {
    :order(_) => "{card.id}"
    :group(_) => "{card.id}({outline(errand, group: card.id)})"
  })

  parts.join(" ")
}

fn small_errand() -> Errand {
  var errand = Errand()
  _ = errand.add(:group(:try_each), none)
  _ = errand.add(knock, 1)
  _ = errand.add(knock, 1)
  _ = errand.add(knock, none)
  errand
}

test "a card goes into a group, or after an order" {
  var errand = small_errand()
  expect outline(errand) == "1(2 3) 4"
  _ = errand.add(knock, 2)
  _ = errand.add(knock, 1)
  expect outline(errand) == "1(2 5 3 6) 4"
}

test "a wrapped card keeps its place, and is removed with its group" {
  var errand = small_errand()
  _ = errand.wrap(2, :do_all)
  expect outline(errand) == "1(5(2) 3) 4"
  errand.remove(1)
  expect errand.cards.map(card => card.id) == [4]
}

test "a fallback begins at the first card of any choice but the first" {
  var errand = small_errand()
  _ = errand.wrap(3, :do_all)
  _ = errand.add(knock, 3)
  expect outline(errand) == "1(2 5(3 6)) 4"
  expect errand.cards.filter(card => errand.begins_fallback(card)).map(card => card.id) == [5, 3]
}

test "a card moves into a group, but not into an order or itself" {
  var errand = small_errand()
  errand.move(nesting.Move { id: "4", parent: "2", before: none })
  errand.move(nesting.Move { id: "1", parent: "1", before: none })
  expect errand == small_errand()
  errand.move(nesting.Move { id: "4", parent: "1", before: "3" })
  expect outline(errand) == "1(2 4 3)"
}

test "a full errand takes no more cards" {
  var errand = Errand()
  for id in 1..=99 { expect errand.add(:group(:do_all), id - 1) == id }
  expect errand.add(knock, none) is none and errand.wrap(1, :do_all) is none
  expect json.try_decode<Errand>(json.encode(errand)) == errand
}

test "saved cards that aren't a tree aren't loaded" {
  group = Face.group(:do_all)
  top = Card { id: 1, parent: none, face: group }
  expect Errand.from_stand_in([top, Card { id: 1, parent: 1, face: group }]) is none
  expect Errand.from_stand_in([top, Card { id: 2, parent: 2, face: group }]) is none
  expect Errand.from_stand_in([top, Card { id: 2, parent: 7, face: knock }]) is none
  expect Errand.from_stand_in([Card { ..top, face: knock }, Card { id: 2, parent: 1, face: knock }])
    is none
  expect Errand.from_stand_in([top, top]) is none
  expect Errand.from_stand_in([Card { ..top, id: each(0, 100) }]) is none
}

type SmallId = Int where 1 <= it <= 8

type Edit =
  | add(Face, SmallId?)
  | wrap(SmallId, Mode)
  | remove(SmallId)
  | rewrite(SmallId, Face)
  | move(SmallId, SmallId)

test "no run of edits leaves a card outside the tree" (edits: List<Edit>) {
  var errand = small_errand()
  for change in edits {
    match change {
      :add(face, near) => _ = errand.add(face, near)
      :wrap(id, mode) => _ = errand.wrap(id, mode)
      :remove(id) => errand.remove(id)
      :rewrite(id, face) => errand.rewrite(id, face)
      :move(id, into) => errand.move(nesting.Move { id: "{id}", parent: "{into}", before: none })
    }

    expect are_well_numbered(errand.cards) and errand.is_tree()
  }
}
