const knock = Face.order(:knock)

fn outline(errand: Errand, group: Int? = none) -> Text {
  parts = errand.cards_in(group).map(card => match card.face {
    :order(_) => "{card.id}"
    :group(_) => "{card.id}({outline(errand, group: card.id)})"
  })

  parts.join(" ")
}

fn small_errand() -> Errand {
  var errand = Errand()
  _ = errand.add(:group(:try_each), none)
  _ = errand.add(knock, 1)
  _ = errand.add(knock, 1)
  _ = errand.add(knock, none)
  errand
}

test "a card goes into a group, or after an order" {
  var errand = small_errand()
  expect outline(errand) == "1(2 3) 4"
  _ = errand.add(knock, 2)
  _ = errand.add(knock, 1)
  expect outline(errand) == "1(2 5 3 6) 4"
}

test "a wrapped card keeps its place, and is removed with its group" {
  var errand = small_errand()
  _ = errand.wrap(2, :do_all)
  expect outline(errand) == "1(5(2) 3) 4"
  errand.remove(1)
  expect errand.cards.map(card => card.id) == [4]
}

test "a fallback begins at the first card of any choice but the first" {
  var errand = small_errand()
  _ = errand.wrap(3, :do_all)
  _ = errand.add(knock, 3)
  expect outline(errand) == "1(2 5(3 6)) 4"
  expect errand.cards.filter(card => errand.begins_fallback(card)).map(card => card.id) == [5, 3]
}

test "a card moves into a group, but not into an order or itself" {
  var errand = small_errand()
  errand.move(nesting.Move { id: "4", parent: "2", before: none })
  errand.move(nesting.Move { id: "1", parent: "1", before: none })
  expect errand == small_errand()
  errand.move(nesting.Move { id: "4", parent: "1", before: "3" })
  expect outline(errand) == "1(2 4 3)"
}

test "errands read alike whatever their ids, but not with a card reworded, regrouped or gone" {
  var errand = small_errand()
  errand.move(nesting.Move { id: "3", parent: "1", before: "2" })
  expect errand.reads_like(small_errand()) and not errand.is_same_as(small_errand())
  apply(
    edit errand,
    each(Edit.rewrite(4, :order(:wait)), :move(4, 1, 3), :remove(4), :add(knock, 4)),
  )
  expect not errand.reads_like(small_errand())
}

test "a full errand takes no more cards" {
  var errand = Errand()
  for id in 1..=99 { expect errand.add(:group(:do_all), id - 1) == id }
  expect errand.add(knock, none) is none and errand.wrap(1, :do_all) is none
  expect json.try_decode<Errand>(json.encode(errand)) == errand
}

test "saved cards that aren't a tree aren't loaded" {
  group = Face.group(:do_all)
  top = Card { id: 1, parent: none, face: group }
  expect Errand.from_stand_in([top, Card { id: 1, parent: 1, face: group }]) is none
  expect Errand.from_stand_in([top, Card { id: 2, parent: 2, face: group }]) is none
  expect Errand.from_stand_in([top, Card { id: 2, parent: 7, face: knock }]) is none
  expect Errand.from_stand_in([Card { ..top, face: knock }, Card { id: 2, parent: 1, face: knock }])
    is none
  expect Errand.from_stand_in([top, top]) is none
  expect Errand.from_stand_in([Card { ..top, id: each(0, 100) }]) is none
}

type SmallId = Int where 1 <= it <= 8

type Edit =
  | add(Face, SmallId?)
  | wrap(SmallId, Mode)
  | remove(SmallId)
  | rewrite(SmallId, Face)
  | move(SmallId, into: SmallId?, position: SmallId)

// A move puts the card at that position in the group, or last if there aren't so many.
fn apply(edit errand: Errand, change: Edit) {
  match change {
    :add(face, near) => _ = errand.add(face, near)
    :wrap(id, mode) => _ = errand.wrap(id, mode)
    :remove(id) => errand.remove(id)
    :rewrite(id, face) => errand.rewrite(id, face)
    :move(id, into, position) => {
      others = errand.cards_in(into).filter(card => card.id != id)
      before = others.get(position - 1).map(card => "{card.id}")
      errand.move(nesting.Move { id: "{id}", parent: into.map(group => "{group}"), before })
    }
  }
}

test "no run of edits leaves a card outside the tree" (edits: List<Edit>) {
  var errand = small_errand()
  for change in edits {
    apply(edit errand, change)
    expect are_well_numbered(errand.cards) and errand.is_tree()
  }
}

// The model is the errand as the player sees it: rows, each indented under its group.
data Row { depth: Int, id: Int, face: Face }

// Where the rows that are indented under this one end.
fn end_of(rows: [Row], at: Int) -> Int {
  var end = at + 1
  while end < rows.size and rows[end].depth > rows[at].depth { end += 1 }
  end
}

fn row_of(rows: [Row], id: Int?) -> Int? { rows.find_where(row => row.id == id) }

fn apply_to_rows(edit rows: List<Row>, change: Edit) {
  var new_id = 1
  while row_of(rows, new_id) is not none { new_id += 1 }
  if new_id > 99 and change is :add(_, _) | :wrap(_, _) { return }
  match change {
    :add(face, near) => if row_of(rows, near) is some(at) {
      depth = rows[at].depth + if rows[at].face is :group(_) { 1 } else { 0 }
      rows.insert(end_of(rows, at), Row { depth, id: new_id, face })
    } else {
      rows.push(Row { depth: 0, id: new_id, face })
    }
    :wrap(id, mode) => if row_of(rows, id) is some(at) {
      group = Row { depth: rows[at].depth, id: new_id, face: :group(mode) }
      for inner in at..end_of(rows, at) { rows[inner].depth += 1 }
      rows.insert(at, group)
    }
    :remove(id) => if row_of(rows, id) is some(at) { rows.remove_range(at, end_of(rows, at)) }
    :rewrite(id, face) => if row_of(rows, id) is some(at) {
      if (rows[at].face, face) is (:group(_), :group(_)) | (:order(_), :order(_)) {
        rows[at].face = face
      }
    }
    :move(id, into, position) => if moved(rows, id, into, position) is some(after) { rows = after }
  }
}

fn moved(rows: [Row], id: Int, into: Int?, position: Int) -> List<Row>? {
  from = try row_of(rows, id)
  rest = rows[..from] + rows[end_of(rows, from)..]
  var to = 0, depth = 0
  if into is not none {
    group = try row_of(rest, into)
    if rest[group].face is :order(_) { return none }
    (to, depth) = (group + 1, rest[group].depth + 1)
  }

  for _ in 1..position {
    if rest.get(to)?.depth == depth { to = end_of(rest, to) }
  }

  shift = depth - rows[from].depth
  rest[..to]
    + rows[from..end_of(rows, from)].map(row => Row { ..row, depth: row.depth + shift })
    + rest[to..]
}

fn steps_of(rows: [Row]) -> List<Step> {
  row = rows.first() else return []
  step: Step = match row.face {
    :order(order) => :single(Instruction { card: row.id, order })
    :group(mode) => :group(mode, steps_of(rows[1..end_of(rows, 0)]))
  }

  [step] + steps_of(rows[end_of(rows, 0)..])
}

fn rows_of(errand: Errand) -> List<Row> {
  errand.cards_under(none)
    .map(card => Row { depth: errand.modes_around(card).size, id: card.id, face: card.face })
}

test "edits do what they would to indented rows, and the plan reads those rows" (
  edits: List<Edit>,
) {
  var errand = small_errand(), rows = rows_of(errand)
  for change in edits {
    apply(edit errand, change)
    apply_to_rows(edit rows, change)
    expect rows_of(errand) == rows
    expect errand.plan() == :group(:do_all, steps_of(rows))
  }

  expect json.try_decode<Errand>(json.encode(errand)) == errand
}

test "two errands are the same just when their rows are" (edits: List<Edit>) {
  var errand = small_errand(), rows = rows_of(errand)
  var earlier: List<(Errand, List<Row>)> = []
  for change in edits {
    earlier.push((errand, rows))
    apply(edit errand, change)
    apply_to_rows(edit rows, change)
    for (other, other_rows) in earlier { expect errand.is_same_as(other) == (rows == other_rows) }
  }
}
