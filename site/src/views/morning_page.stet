// The page of the book for one morning.
import ../book
import ../rules/mornings { Morning, mornings_per_round }
import ../rules/outing { Outing }
import ../rules/strip { Strip }
import ../words/phrases { clock }
import ./comic { Comic, Frame }
import ./morning_tally { MorningTally }

pub view MorningPage(index: Int) {
  live morning = book.round.mornings[index]

  <article>
    <header>
      <hgroup>
        <h2>"{index + 1}. {@morning.title}"</h2>
        <p>{@morning.forecast}</p>
      </hgroup>
      if book.strips.get(index) is some(strip) {
        <p class="stamp grade-{strip.grade().name}">{outcome(strip)}</p>
      }
    </header>
    if book.sent is some(errand) and book.strips.get(index) is some(strip) {
      <Comic key={book.edition} strip={strip} errand={errand} weather={@morning.weather}/>
    } else {
      <Dawn morning={@morning}/>
    }
    <footer>
      <details>
        <summary>"Ask the baker for a hint"</summary>
        <p>{@morning.hint}</p>
      </details>
      if index + 1 < mornings_per_round {
        <button on.click={book.jump_to(:morning(index + 1))}>"Next morning"</button>
      } else {
        <button on.click={book.jump_to(:account)}>"See the final account"</button>
      }
    </footer>
    if book.strips.get(index) is some(strip) { <MorningTally strip={strip}/> }
  </article>
}

fn outcome(strip: Strip) -> Text {
  butter: Text = if strip.delivery_time() is some(time) {
    "Butter at {clock(time)}"
  } else {
    "No butter"
  }

  count = strip.culprits().size
  if count == 0 { butter } else { "{butter}, {count.with_noun("absurdity", "absurdities")}" }
}

view Dawn(morning: Morning) {
  <div class="dawn">
    <Frame panel={Outing(morning).panels[0]} weather={morning.weather}/>
    <p>"Send Pim out to see how this morning goes."</p>
  </div>
}
