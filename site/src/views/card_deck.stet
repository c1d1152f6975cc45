// The piles that new cards are taken from.
import widgets/menus
import ../desk
import ../rules/errand { Face, max_cards }
import ../words/deck { Pile, piles }
import ../words/phrases { card_text, wording_of }

pub view CardDeck() {
  <div class="deck" role="group" aria-label="New cards">
    <p class="destination"><Destination/></p>
    for at, pile in piles key at { <PileButton pile={pile}/> }
  </div>
}

view Destination() {
  if desk.is_full {
    <span>"The baker has only {max_cards} cards."</span>
  } else if desk.selected is some(card) {
    <span>
      "Add {if card.face is :group(_) { "inside" } else { "after" }} “{card_text(card.face)}”"
    </span>
    <button class="link" on.click={desk.select(none)}>"or at the end"</button>
  } else {
    <span>"Add a card at the end"</span>
  }
}

view PileButton(pile: Pile) {
  if pile.faces is [face] {
    <button
      class="pile"
      data-mode={face.mode()?.name}
      data-tip={pile.meaning}
      disabled={desk.is_full}
      on.click={desk.add(face)}
    >
      {card_text(face)}
    </button>
  } else {
    <menus.Menu class="pile" data-tip={pile.meaning} disabled={desk.is_full}>
      view label() { "{wording_of(pile.faces[0]).verb}…" }
      <Blanks pile={pile} on.pick={desk.add(value)}/>
    </menus.Menu>
  }
}

pub view Blanks(pile: Pile, on.pick: Face) {
  for at, face in pile.faces key at {
    <menus.MenuItem on.click={on.pick(face)}>{wording_of(face).blank}</menus.MenuItem>
  }
}
