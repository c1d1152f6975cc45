// Every round that has a record, for the foot of the account.
import ../book
import ../progress
import ../rules/rounds { RoundNumber }

pub view RecordList() {
  live rounds = progress.records.rounds()

  <section class="records">
    <h3>"Records"</h3>
    if @rounds.is_empty() {
      <p>"None yet. Earn all ten stars with an errand of your own."</p>
    } else {
      <ul>
        for number in @rounds key number {
          cards = progress.records.of(number) else continue
          <li>
            <button aria-current={number == book.round_number} on.click={visit(number)}>
              <b>"Round {number}:"</b> " {cards.with_noun("card", "cards")}"
            </button>
          </li>
        }
      </ul>
    }
  </section>
}

// The list may be far below the round's number.
fn visit(number: RoundNumber) {
  if number == book.round_number { return }
  book.open_round(number)
  Window.scroll_to("book")
}
