// The errand's nested cards, which can be selected, dragged and moved by the keys.
import extra/tree_view
import extra/tree_view/movable
import extra/viewers/trees
import ../book
import ./comic { Verdict }
import ../desk
import ../rules/errand { Card, Errand }
import ../rules/plan { Mode }
import ../words/phrases { card_text, wording_of }

pub live outline =
  trees.from_records(desk.errand.cards, item_of, card => card.parent.map(id => "{id}"))

fn item_of(card: Card) -> trees.Item {
  trees.Item {
    id: "{card.id}",
    label: card_text(card.face),
    is_branch: card.face is :group(_),
    starts_open: true,
  }
}

live selected_id = desk.selected.map(card => "{card.id}")

live tree = tree_view.tree(
  @outline,
  selected: @selected_id,
  selects_branches: true,
  on.select: desk.select(value.to_int()),
)

// The arrow keys go from card to card without selecting any.
pub fn are_keys_on_unselected_card() -> Bool {
  has_focus = not Window.find(".card-tree:focus-within", "id").is_empty()
  has_focus and @tree.row(@tree.shown.current).id != @selected_id
}

// The tree goes to a card by itself only when the selection changes. On a narrow screen, the desk
// may be a long way from the comic.
pub fn point_out(id: Int) {
  desk.select(id)
  @tree.go_to(trees.find(@tree.shown, "{id}") else panic("the card is on the desk"))
  Window.focus(@tree.id)
  Window.scroll_into_view("desk")
  show_current_card()
}

// The tree scrolls only up and down to follow the keys, and a deep card is off to the side.
fn show_current_card() { Window.scroll_into_view("current-card") }

pub view CardTree() {
  <movable.Movable
    tree={@tree}
    label="Cards in the errand"
    class="card-tree"
    on.move={desk.move(value)}
    on.keydown={
      if event.key is not "Tab" | "Shift" | "Control" | "Alt" | "Meta" { show_current_card() }
    }
    on.keyup={if event.key == "Tab" { show_current_card() }}
  >
    view text(row) {
      if desk.errand.card(row.id.to_int()) is some(card) {
        <CardFace card={card} is_current={row.is_current}/>
      }
    }
  </movable.Movable>
}

table lead_in(mode: Mode, is_first: Bool) -> Str {
  _         | true  => ""
  :do_all   | false => "then"
  :try_each | false => "or else"
}

view CardFace(card: Card, is_current: Bool) {
  live wording = wording_of(card.face)
  live within = desk.errand.mode_of(card.parent)
  live verdict = book.marked_strip?.verdict(desk.errand, card)
  live is_culprit = book.marked_strip?.culprits().has(card.id) else false

  // These join up from row to row, into a colored spine down the side of each group.
  <span class="spines">
    for at, around in desk.errand.modes_around(card) key at {
      <span data-mode={around.name}></span>
    }
  </span>
  <span
    id={if is_current { "current-card" } else { none }}
    class="slip"
    class.culprit={@is_culprit}
    class.untried={book.marked_strip is not none and @verdict is none}
    data-card={card.id}
    data-mode={card.face.mode()?.name}
  >
    <i class="in-{@within.name}">"{lead_in(@within, desk.errand.is_first(card))} "</i>
    <span class="words">"{@wording.verb} " <b>{@wording.blank}</b></span>
    if @verdict is some(did_work) { <Verdict did_work={did_work}/> }
  </span>
}
