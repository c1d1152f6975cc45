import random
import test_tabs { BrowserTab, css, open_tab, role }
import ./helpers { copy_answer, open_and_send, pick, saved_text, slip }
import ./rules/samples { Sketch, write_out }

with test_tabs

fn count(tab: BrowserTab) -> Text { tab.texts(css(".card-count")).join("") }

fn add_two_cards(tab: BrowserTab) {
  for card in ["Knock", "Lend a hand"] { tab.click(role(:button, card)) }
}

test "changing a card to what it already says is no step" {
  tab = open_tab("/")
  tab.click(role(:button, "Knock"))
  tab.click("Undo")
  tab.click(slip(3))
  pick(tab, "Change…", "Mrs. Pell’s cottage")
  expect tab.is_disabled("Undo")
  tab.click("Redo")
  expect count(tab) == "8 cards"
}

test "Undo brings my errand back from behind another tab's edits" {
  set_time_limit(120s)
  (one, two) = (open_tab("/"), open_tab("/"))
  add_two_cards(one)
  mine = one.texts(css(".slip"))
  copy_answer(one)
  two.click(role(:button, "Never mind"))
  two.click("Undo")
  for cards in ["38 cards", "37 cards", "9 cards"] {
    expect one.is_enabled("Undo")
    one.click("Undo")
    expect count(one) == cards and count(two) == cards
  }

  expect one.texts(css(".slip")) == mine and two.texts(css(".slip")) == mine
  two.click("Undo")
  expect count(one) == "37 cards" and count(two) == "37 cards"
}

test "Undo brings my errand back after a clearing of the desk that this tab missed" {
  tab = open_tab("/")
  add_two_cards(tab)
  tab.store(:local, "errand", saved_text(Errand()), is_heard: false)
  tab.click(role(:button, "Knock"))
  expect count(tab) == "0 cards" and tab.is_enabled("Undo")
  for (button, cards) in [("Undo", "9 cards"), ("Redo", "0 cards"), ("Undo", "9 cards")] {
    tab.click(button)
    expect count(tab) == cards
  }

  // The Knock that was dropped left no step.
  tab.click("Undo")
  expect count(tab) == "8 cards"
}

test "another tab's save of the same errand is no step, even if it's stored in another order" {
  tab = open_tab("/")
  tab.click(role(:button, "Knock"))
  tab.click("Undo")
  cards = first_draft.cards
  reordered = Errand.from_stand_in(cards[1..5] + [cards[0]] + cards[5..]) else panic("not a tree")
  tab.store(:local, "errand", saved_text(reordered), is_heard: each(false, true))
  expect tab.is_disabled("Undo")
  tab.click("Redo")
  expect count(tab) == "8 cards"
  tab.click("Undo")
  expect count(tab) == "7 cards" and tab.is_disabled("Undo")
}

test "a culprit is found again once Undo has taken back another tab's change" {
  tab = open_and_send(write_out([:card(:go(:pond))]))
  tab.store(:local, "errand", saved_text(write_out([:card(:go(:pond)), :card(:shrug)])))
  expect not tab.is_visible("Find this card")
  tab.click("Undo")
  tab.click(role(:button, "Knock"))
  expect tab.is_visible("Find this card")
}

// A plain model of one tab. Every errand here is a row of Never minds, so its size tells it apart.
data Model { past: List<Int> = [], shown: Int = 0, future: List<Int> = [] }

// Returns whether that was a change. A damaged save is none.
fn Model.step_to(edit self, errand: Int?) -> Bool {
  next = errand else return false
  if next == @shown { return false }
  self = Model { past: @past + [@shown], shown: next }
  true
}

fn never_minds(size: Int) -> Text {
  saved_text(write_out(List.filled(size, Sketch.card(:shrug))))
}

fn check_desk(tab: BrowserTab, model: Model) {
  expect count(tab) == model.shown.with_noun("card", "cards")
  expect tab.is_disabled("Undo") == model.past.is_empty()
  expect tab.is_disabled("Redo") == model.future.is_empty()
}

test "whatever other tabs do, heard or missed, Undo leads back through each errand that a tab showed" {
  set_time_limit(120s)
  var rng = random.new(each(0..6))
  first = open_tab("/")
  first.store(:local, "errand", never_minds(0))
  first.reload()
  tabs = [first, open_tab("/")]
  var models = [Model {}, Model {}], saved: Int? = 0
  for turn in 1..=30 {
    at = rng.below(2)
    (tab, choice) = (tabs[at], rng.below(8))
    var model = copy models[at]
    if choice < 2 {
      // This tab misses a third tab's save, or some damage. The spaces make it a new text each
      // time.
      saved = if rng.below(5) == 0 { none } else { rng.below(3) }
      text = (saved.map(never_minds) else "damaged") + " ".repeat(turn)
      tab.store(:local, "errand", text, is_heard: false)
    } else {
      button = match choice {
        2..=4 if not model.past.is_empty() => "Undo"
        4..=6 if not model.future.is_empty() => "Redo"
        else => "Never mind"
      }

      tab.click(role(:button, button))
      if tab.is_visible("or at the end") { tab.click("or at the end") }
      if model.step_to(saved) {
        // The press only showed what had been missed.
        models[at] = model
        check_desk(tab, model)
        continue
      }

      if button == "Undo" {
        model.future.push(model.shown)
        model.shown = model.past.pop() else panic("there's a step to undo")
      } else if button == "Redo" {
        model.past.push(model.shown)
        model.shown = model.future.pop() else panic("there's a step to redo")
      } else {
        _ = model.step_to(model.shown + 1)
      }

      saved = model.shown
    }

    models[at] = model
    _ = models[1 - at].step_to(saved)
    for which, each_tab in tabs { check_desk(each_tab, models[which]) }
  }

  // A last save brings both tabs up to date.
  first.store(:local, "errand", never_minds(40))
  at = rng.below(2)
  _ = models[at].step_to(40)
  for errand in reverse models[at].past {
    tabs[at].click("Undo")
    expect count(tabs[at]) == errand.with_noun("card", "cards")
  }

  expect tabs[at].is_disabled("Undo")
}
