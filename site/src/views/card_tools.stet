// What can be done to the selected card, for people who'd rather not drag it.
import icons { Icon }
import extra/tree_view/movable
import widgets/menus
import ../desk
import ../rules/errand { Card }
import ../rules/plan { Mode }
import ../words/phrases { card_text }
import ../words/deck { pile_of }
import ./card_deck { Blanks }
import ./card_tree

pub view CardTools() {
  <div class="card-tools">
    if desk.selected is some(card) {
      <MoveButton card={card} step={:up} label="Move up"><Icon name={icons.arrow_up}/></MoveButton>
      <MoveButton card={card} step={:down} label="Move down">
        <Icon name={icons.arrow_down}/>
      </MoveButton>
      <MoveButton card={card} step={:outward} label="Move out of its group">
        <Icon name={icons.arrow_left}/>
      </MoveButton>
      <MoveButton card={card} step={:inward} label="Move into the group above">
        <Icon name={icons.arrow_right}/>
      </MoveButton>
      <menus.Menu class="ghost small" disabled={desk.is_full}>
        view label() { "Wrap in…" }
        <Modes on.pick={desk.wrap(card.id, value)}/>
      </menus.Menu>
      <ChangeMenu card={card}/>
      <button
        class="ghost icon small end"
        aria-label="Remove"
        data-tip="Remove"
        on.click={desk.remove(card.id)}
      >
        <Icon name={icons.trash_2}/>
      </button>
      <p>{pile_of(card.face)?.meaning else ""}</p>
    } else {
      <p class="idle">
        "Pim reads from the top. Drag a card to move it, or select one to change it or to add more there."
      </p>
    }
  </div>
}

view ChangeMenu(card: Card) {
  pile = pile_of(card.face) else return

  <menus.Menu class="ghost small" disabled={card.face is :order(_) and pile.faces.size == 1}>
    view label() { "Change…" }
    if card.face is :group(_) {
      <Modes on.pick={desk.rewrite(card.id, :group(value))}/>
    } else {
      <Blanks pile={pile} on.pick={desk.rewrite(card.id, value)}/>
    }
  </menus.Menu>
}

view Modes(on.pick: Mode) {
  for mode in Mode.all {
    <menus.MenuItem on.click={on.pick(mode)}>{card_text(:group(mode))}</menus.MenuItem>
  }
}

view MoveButton(card: Card, step: movable.Step, label: Str, children: view()) {
  live move = movable.move_by(card_tree.outline, "{card.id}", step)

  <button
    class="ghost icon small"
    aria-label={label}
    data-tip={label}
    disabled={@move is none}
    on.click={if @move is some(move) { desk.move(move) }}
  >
    children()
  </button>
}
