// One morning's comic strip.
import ../art/scene { Scene }
import ../book
import ../rules/errand { Card, Errand }
import ../rules/events { Panel }
import ../rules/mornings { Weather }
import ../rules/strip { Strip }
import ../words/follies { explanation }
import ../words/phrases { card_text, clock }
import ../words/script { script_of }
import ./card_tree

pub view Comic(strip: Strip, errand: Errand, weather: Weather) {
  <ol class="comic" aria-label="Comic strip">
    for at, panel in strip.panels key at {
      <li class.absurd={panel.culprit() is not none} style.animation-delay="{min(at, 12) * 70}ms">
        <figure>
          <Frame panel={panel} weather={weather}/>
          <Footnote strip={strip} errand={errand} at={at} panel={panel}/>
        </figure>
        if panel.event is :absurd(folly, culprit) and errand.card(culprit) is some(card) {
          <Blame card={card} reason={explanation(folly)}/>
        }
      </li>
    }
  </ol>
}

pub view Frame(panel: Panel, weather: Weather) {
  <div class="frame sky-{weather.name}">
    for at, line in script_of(panel) key at {
      match line {
        :caption(text) => <p class="caption">{text}</p>
        :pim(text) => <p class="bubble pim"><span class="sr-only">"Pim: "</span>{text}</p>
        :reply(text) => <p class="bubble reply">{text}</p>
      }
    }
    <Scene panel={panel} weather={weather}/>
  </div>
}

// The time and the card. A card that takes several panels gets its verdict under the last.
view Footnote(strip: Strip, errand: Errand, at: Int, panel: Panel) {
  <figcaption>
    <time>{clock(panel.time)}</time>
    if errand.card(panel.card) is some(card) {
      is_first = strip.panels.get(at - 1)?.card != card.id
      is_last = strip.panels.get(at + 1)?.card != card.id
      <span class="obeying">
        if is_first and errand.begins_fallback(card) { <b>"or else "</b> }
        {card_text(card.face)}
      </span>
      if is_last and strip.results.get(card.id) is some(did_work) { <Verdict did_work={did_work}/> }
    }
  </figcaption>
}

pub view Verdict(did_work: Bool) {
  <span
    class="verdict"
    class.failed={not did_work}
    role="img"
    aria-label={if did_work { "worked" } else { "failed" }}
  >
    if did_work { "✓" } else { "✗" }
  </span>
}

view Blame(card: Card, reason: Str) {
  <div class="blame">
    <p>"Precisely as told:"</p>
    <mark>{card_text(card.face)}</mark>
    <p>{reason}</p>
    if book.can_find(card.id) {
      <button class="link" on.click={card_tree.point_out(card.id)}>"Find this card"</button>
    }
  </div>
}
