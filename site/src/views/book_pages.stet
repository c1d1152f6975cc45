// The comic book, with a tab for each page. The mornings' tabs double as the scoreboard.
import widgets/tabs
import ../book { Leaf }
import ../rules/mornings { mornings_per_round }
import ../rules/strip { Grade }
import ./account_page { AccountPage }
import ./morning_page { MorningPage }
import ./round_bar { RoundBar }
import ./village_guide { VillageGuide }

const leaves: List<Leaf> =
  [Leaf.village] + List.filled_by(mornings_per_round, at => Leaf.morning(at)) + [Leaf.account]

pub view BookPages() {
  <section id="book" aria-label="The ten mornings">
    <RoundBar/>
    <tabs.Tabs
      id="leaves"
      aria-label="Pages"
      items={leaves}
      selected={book.leaf}
      on.select={book.turn_to(value)}
    >
      view label(leaf) {
        match leaf {
          :village => <span class="leaf-tab">"Village"</span>
          :morning(index) => <MorningTab index={index}/>
          :account => <span class="leaf-tab">"Account"</span>
        }
      }
    </tabs.Tabs>
    if book.is_out_of_date {
      <p class="out-of-date" role="status">
        "You’ve changed the errand since he went out. "
        <button class="link" on.click={book.send_out()}>"Send him again"</button>
      </p>
    }
    <tabs.Panel id="leaves">
      match book.leaf {
        :village => <VillageGuide/>
        :morning(index) => <MorningPage key="{book.round_number}/{index}" index={index}/>
        :account => <AccountPage/>
      }
    </tabs.Panel>
    <button class="primary to-desk" on.click={Window.scroll_to("desk")}>"Write the errand"</button>
  </section>
}

table symbol(grade: Grade) -> Str {
  :no_butter => "✗"
  :muddled   => "?!"
  :perfect   => "★"
}

view MorningTab(index: Int) {
  if book.strips.get(index)?.grade() is some(grade) {
    <span
      class="leaf-tab grade-{grade.name}"
      role="img"
      aria-label="Morning {index + 1}: {grade.label}"
    >
      "{index + 1}" <small>{symbol(grade)}</small>
    </span>
  } else {
    <span class="leaf-tab" role="img" aria-label="Morning {index + 1}">"{index + 1}"</span>
  }
}
