// The open round's number and record, which head every page of the book, and the ways to another
// round.
import ../book
import ../progress
import ../rules/rounds { RoundNumber, last_round, read_number }

pub view RoundBar() {
  var typed = ""
  var is_refused = false
  live next = RoundNumber.of(book.round_number + 1)

  fn clear() {
    @typed = ""
    @is_refused = false
  }

  task clear_for_each_round {
    restart on book.round_number

    clear()
  }

  fn open_typed() {
    number = read_number(@typed) else {
      @is_refused = true
      return
    }

    clear()
    book.open_round(number)
  }

  <div class="round-bar">
    <p class="round" role="status">
      <b>"Round {book.round_number}"</b>
      " "
      <i>
        if progress.records.of(book.round_number) is some(cards) {
          "Record: {cards.with_noun("card", "cards")}"
        } else {
          "No record yet"
        }
      </i>
    </p>
    <form on.submit={open_typed()}>
      <input
        aria-label="Go to round"
        aria-invalid={@is_refused}
        placeholder="1–{last_round}"
        inputmode="numeric"
        autocomplete="off"
        value={edit @typed}
      />
      <button>"Go"</button>
      <button
        type="button"
        disabled={@next is none}
        on.click={if @next is some(next) { book.open_round(next) }}
      >
        "Next round"
      </button>
    </form>
    if @is_refused {
      <p class="refusal" role="alert">"A round is a whole number from 1 to {last_round}."</p>
    }
    if progress.shows_damage_notice {
      <p class="unreadable" role="status">"The saved rounds and records couldn’t be read."</p>
    }
  </div>
}
