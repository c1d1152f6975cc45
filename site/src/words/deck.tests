import ../rules/errand { Errand }
import ../rules/events { Panel }
import ../rules/helpers { Draft, Part, morning_of }
import ../rules/plan { Order }
import ../rules/round_one { round_one_mornings }
import ../rules/samples { write_out }
import ../rules/strip { send }

// A fallback hangs on whether a card fails, so that has to be what the deck tells the player.
test "a card works just when its pile says that it does" (draft: Draft) {
  check_results(draft.errand())
}

test "a second hand isn't needed once the chore is done" {
  errand = write_out([:card(:go(:cottage)), :card(:help), :card(:help)])
  expect send(errand, morning_of(1, 3)).results.values() == [true, true, false]
  check_results(errand)
}

test "asking the cow for news has failed, even if Farmer Dunn then comes home" {
  first: List<Part> = [:trip(:bowl_for_butter), :trip(:call_at(:dairy)), :card(:ask_news)]
  errand = Draft { first, last: [:card(:ask_news)] }.errand()
  expect round_one_mornings.any(
    it => send(errand, it).panels.any(panel => panel.event == :came_home(:dunn))
  )
  check_results(errand)
}

fn check_results(errand: Errand) {
  for morning in round_one_mornings {
    strip = send(errand, morning)
    for id, did_work in strip.results {
      some(:order(order)) = errand.card(id)?.face else panic("a result isn't any order's")
      first = strip.panels.find_where(panel => panel.card == id) else panic("a card has no panel")
      shown = strip.panels.filter(panel => panel.card == id)
      expect did_work == should_work(order, strip.panels[..first], shown)
    }
  }
}

// This judges by the comic alone: the panels before the card, and the card's own.
fn should_work(order: Order, earlier: [Panel], shown: [Panel]) -> Bool {
  (start, end) = (earlier[earlier.size - 1], shown[shown.size - 1])
  is_free = end.host is not none and end.chore is none
  gained = end.goods.items_at(:carried).filter(item => start.goods.spot_of(item) != :carried)
  match order {
    :go(_) | :shrug => true
    :knock => is_free and end.place is not :green | :pond
    :wait => is_free
    // Someone who comes home after he has asked is too late.
    :ask_news => shown[0].host is not none and shown[0].chore is none
    :find(person) => is_free and end.host == person and end.event is not :no_idea(_)
    // The panel in which he finishes a chore still pictures it.
    :help => start.chore is not none and start.event is not :helped(_)
    :borrow(kind) => gained.any(item => item.kind == kind)
    :swap(_) => gained.any(item => item.kind == :butter)
    :hand_over(ware) => carries(start, kind_of(ware, earlier))
    :fetch(ware) => carries(end, kind_of(ware, earlier))
  }
}

fn carries(panel: Panel, kind: Kind?) -> Bool {
  panel.goods.items_at(:carried).any(item => item.kind == kind)
}

fn kind_of(ware: Ware, earlier: [Panel]) -> Kind? {
  if ware is :named(kind) { return kind }
  for panel in reverse earlier {
    if panel.event is :greeted(_, some(price)) | :refused(_, price) { return price }
  }

  none
}
