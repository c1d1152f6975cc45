import ../art/staging { staging_of }
import ../rules/errand { Card, Errand }
import ../rules/goods { Spot }
import ../rules/helpers { Draft, in_order, morning_of, with_items }
import ../rules/mornings { Morning, deadline }
import ../rules/plan { Ware }
import ../rules/rounds { Round, RoundNumber }
import ../rules/samples { Sketch, write_out }
import ../rules/strip { Strip, send }
import ../rules/village { Item, Person }
import ./script { script_of }

test "the reason beside each blamed card is true of that card, and of how it went" (draft: Draft) {
  check_blame(draft.errand())
}

test "the reasons are as true in any round" (number: RoundNumber, draft: Draft) {
  check_blame(draft.errand(), number)
}

test "the blame is right in a full errand, whose last group had no card left to go in it" {
  knocks = Sketch.try_each(List.filled(96, Sketch.card(:knock)))
  errand = write_out([knocks, :card(:go(:pond)), :try_each([:card(:shrug)])])
  expect errand.cards.size == 99
  check_blame(errand)
}

test "Farmer Dunn pockets eggs that are handed to him, and the reason points to a swap" {
  ware: Ware = each(:requested, :named(:eggs))
  strip = send(in_order([:go(:dairy), :knock, :hand_over(ware), :go(:bakery)]), morning_of(1, 1))
  [panel] = strip.panels.filter(it => it.culprit() is not none) else panic("not one absurdity")
  :absurd(folly, culprit) = panel.event else panic("only an absurdity has a culprit")
  expect panel.time == 7 * 60 + 20 and culprit == 3 and strip.results.get(3) == true
  expect explanation(folly) == "The card said to hand them over, not to swap them."
  expect script_of(panel)
    == [Line.caption("Farmer Dunn pockets the bakery’s eggs."), :reply("Free eggs! Much obliged.")]
  expect strip.goods.items_at(:kept_by(:dunn)) == [Item.dunn_butter, :baker_eggs]
}

test "whoever is handed the thing that they want is glad of it" {
  morning = morning_of(1, each(1..=10))
  for host in Person.all {
    place = morning.troubles.place_of(host, deadline) else continue
    for item in Item.all.filter(it => it.kind == morning.troubles.price_of(host)) {
      basket: List<(Item, Spot)> = [(:baker_eggs, :elsewhere), (item, :carried)]
      errand = write_out([
        :card(:go(place)),
        :try_each([:card(:help), :card(:wait)]),
        :card(:hand_over(:named(item.kind))),
      ])
      strip = send(errand, with_items(morning, basket))
      gift = strip.panels[strip.panels.size - 2]
      expect gift.goods.spot_of(item) == :kept_by(host)
      expect not script_of(gift).has(:reply("For me? Whatever for?"))
      expect staging_of(gift.event).host_mood == :glad
      check_blame(errand)
    }
  }
}

fn check_blame(errand: Errand, round: RoundNumber = 1) {
  for morning in Round.of(round).mornings {
    strip = send(errand, morning)
    for at, panel in strip.panels {
      :absurd(folly, culprit) = panel.event else continue
      card = errand.card(culprit) else panic("the blame is on a card that isn't in the errand")
      check_reason(explanation(folly), card, errand, morning, strip, at)
    }
  }
}

// This goes by the words that the player reads, so a reason under the wrong folly is caught too.
fn check_reason(reason: Str, card: Card, errand: Errand, morning: Morning, strip: Strip, at: Int) {
  panel = strip.panels[at]
  did_work = strip.verdict(errand, card) else panic("the blame is on a card that he never reached")
  is_last = at == strip.panels.size - 1
    and errand.cards_under(none).last_where(other => strip.verdict(errand, other) is not none)
      == card
  has_given_up = is_last and errand.cards_in(none).any(top => strip.verdict(errand, top) == false)
  pats = panel.goods.items_at(:carried).count(item => item.kind == :butter)
  obeying = if panel.card == card.id and card.face is :order(order) { some(order) } else { none }
  basket = strip.panels[at - 1].goods.items_at(:carried)
  given = basket.filter(item => panel.goods.spot_of(item) != :carried)

  match reason {
    "He was there already, but the card said to go." => {
      expect obeying == :go(strip.panels[at - 1].place) and did_work
    }
    "The card didn’t say that it had to be a door." => {
      expect obeying == :knock and not did_work and panel.place is :green | :pond
    }
    "Waiting doesn’t get a chore done." => {
      expect obeying == :wait and not did_work and panel.chore is not none
    }
    "The card didn’t say to check that anyone was there." => {
      expect obeying is some(:borrow(_) | :ask_news) and not did_work and panel.host is none
    }
    "The card didn’t say who to swap with." => {
      expect obeying is some(:swap(_)) and not did_work and panel.host is none
    }
    "The card didn’t say to leave the bakery first." => {
      expect obeying == :borrow(:butter) and not did_work and panel.place == :bakery
    }
    "The card didn’t say who to." => {
      expect obeying is some(:hand_over(_)) and did_work
      [item] = given else panic("he hands over one thing at a time")
      expect panel.host != if item.kind == :butter { Person.baker } else { item.owner }
      if panel.host is some(host) { expect morning.troubles.price_of(host) != item.kind }
    }
    "The card said to hand them over, not to swap them." => {
      expect obeying is some(:hand_over(_)) and did_work and panel.host == :dunn
      expect given is [item] and item.kind == :eggs
      expect panel.goods.items_at(:carried) == basket.filter(item => item.kind != :eggs)
    }
    "He had butter already, but this card came up anyway." => {
      expect obeying is some(:borrow(:butter) | :swap(:eggs)) and did_work and pats > 1
    }
    "This gave him the goat, and nothing kept her from the butter." => {
      without =
        strip.panels[..=at].find_last_where(earlier => earlier.goods.spot_of(:goat) != :carried)
      expect without is some(last)
        and last < at
        and strip.panels[last + 1].card == card.id
        and did_work
      expect panel.goods.find(:butter, :inside_goat) is not none
    }
    "This was the last card that he reached, and the butter was still in his hands." => {
      expect is_last and pats > 0 and panel.place == :bakery and strip.delivery_time() is none
    }
    "This failed, and there was nothing left to fall back on." => {
      expect not did_work and is_last and has_given_up and panel.place != :bakery
    }
    "This was the last card that he reached, and it didn’t say to come home." => {
      expect did_work and is_last and not has_given_up and panel.place != :bakery
    }
    else => panic("nothing checks the reason “{reason}”")
  }
}
