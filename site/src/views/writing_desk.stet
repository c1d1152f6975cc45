// The side of the page where the errand is written.
import icons { Icon }
import widgets/dialog
import widgets/menus
import ../rules/errand { Errand }
import ../rules/samples { first_draft }
import ../book
import ../desk
import ./card_deck { CardDeck }
import ./card_tools { CardTools }
import ./card_tree { CardTree }
import ./keys

pub view WritingDesk() {
  <section id="desk" class="desk" aria-label="The errand" on.keydown={keys.remove_card(event)}>
    <header>
      <h2>"The errand"</h2>
      <span class="card-count">{desk.errand.cards.size.with_noun("card", "cards")}</span>
      <button
        class="ghost icon"
        aria-label="Undo"
        data-tip="Undo"
        disabled={not desk.can_undo}
        on.click={desk.undo_change()}
      >
        <Icon name={icons.undo_2}/>
      </button>
      <button
        class="ghost icon"
        aria-label="Redo"
        data-tip="Redo"
        disabled={not desk.can_redo}
        on.click={desk.redo_change()}
      >
        <Icon name={icons.redo_2}/>
      </button>
      <MoreMenu/>
    </header>
    if desk.shows_damage_notice {
      <p class="unreadable" role="status">"The saved errand couldn’t be read."</p>
    }
    if desk.errand.cards.is_empty() {
      <p class="no-cards">
        "There are no cards yet, and Pim will do exactly that. Pick one below."
      </p>
    } else {
      <CardTree/>
    }
    <CardTools/>
    <CardDeck/>
    <button class="primary send" on.click={book.send_out()}>"Send Pim out"</button>
  </section>
}

view MoreMenu() {
  <menus.Menu class="ghost icon" aria-label="More">
    view label() { <Icon name={icons.ellipsis}/> }
    <menus.MenuItem on.click={start_over(first_draft, "Go back to the first draft?", "Go back")}>
      "Go back to the first draft"
    </menus.MenuItem>
    <menus.MenuItem on.click={start_over(Errand(), "Clear all the cards?", "Clear them")}>
      "Clear all the cards"
    </menus.MenuItem>
    <menus.MenuItem on.click={offer_answer()}>"Copy the baker’s own errand"</menus.MenuItem>
  </menus.Menu>
}

const undo_limit =
  "Undo keeps the last {desk.undo_steps.with_commas()} steps, until you leave the page."

action start_over(errand: Errand, question: Text, accept: Text) {
  skip if running

  detail = "Your errand will be gone, though Undo can bring it back. {undo_limit}"
  if desk.has_nothing_to_lose()
      or await dialog.confirm(question, detail: detail, accept: accept, is_destructive: true) {
    desk.replace_errand(errand)
  }
}

action offer_answer() {
  skip if running

  detail = "The baker’s errand solves all ten mornings. It replaces yours, which Undo can bring back. {undo_limit}"
  if await dialog.confirm("See the answer?", detail: detail, accept: "Show me") {
    desk.replace_errand(book.round.answer)
  }
}
