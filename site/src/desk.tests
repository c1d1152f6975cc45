// The saved errand: reloads, damage, and Undo across two tabs. The desk's controls are tested in
// views/writing_desk.tests.
import random
import test_tabs { BrowserTab, css, open_tab, role }
import ./helpers {
  copy_answer, cut_in_half, errand_notice, first_shape, open_and_send, pick, saved_text, shape,
  slip,
}
import ./rules/samples { Sketch, write_out }

with test_tabs

fn count(tab: BrowserTab) -> Text { tab.texts(css(".card-count")).join("") }

fn add_two_cards(tab: BrowserTab) {
  for card in ["Knock", "Lend a hand"] { tab.click(role(:button, card)) }
}

// A tab that the browser has frozen isn't told of another tab's saves.
fn save_unheard(tab: BrowserTab, errand: Errand) {
  tab.store(:local, "errand", saved_text(errand), is_heard: false)
}

type Change = add | wrap | rewrite | remove | move | clear | undo | redo

fn make(tab: BrowserTab, change: Change) {
  match change {
    :add => tab.click(role(:button, "Knock"))
    :wrap => pick(tab, "Wrap in…", "Do all of these")
    :rewrite => pick(tab, "Change…", "the pond")
    :remove => tab.click("Remove")
    :move => tab.click("Move down")
    :clear => {
      pick(tab, "More", "Clear all the cards")
      tab.click("Clear them")
    }
    :undo => tab.click("Undo")
    :redo => tab.click("Redo")
  }
}

// Leaves the desk so that each kind of change can be made.
fn open_midway() -> BrowserTab {
  tab = open_tab("/")
  for change in [Change.add, :add, :undo] { make(tab, change) }
  tab.click(slip(3))
  tab
}

test "changing a card to what it already says is no step" {
  tab = open_tab("/")
  tab.click(role(:button, "Knock"))
  tab.click("Undo")
  tab.click(slip(3))
  pick(tab, "Change…", "Mrs. Pell’s cottage")
  expect tab.is_disabled("Undo")
  tab.click("Redo")
  expect count(tab) == "8 cards"
}

test "the errand survives a reload, and a damaged one gives way to the first draft" {
  tab = open_tab("/")
  tab.click(slip(1))
  tab.click("Remove")
  tab.reload()
  expect shape(tab) == "6 7"
  tab.store(:local, "errand", `{"errand":[{"id":1,"parent":1,"face":{"group":"do_all"}}]}`)
  tab.reload()
  expect shape(tab) == first_shape
}

test "the errand can still be written while it can't be saved" {
  tab = open_midway()
  tab.set_storage_full(true)
  for change in [Change.add, :add, :add, :undo] { make(tab, change) }
  expect tab.is_visible("10 cards")
  tab.set_storage_full(false)
  make(tab, :redo)
  tab.reload()
  expect tab.is_visible("11 cards")
}

test "the desk says that a save couldn't be read, until the next edit" {
  tab = open_tab("/")
  expect not tab.has_text(css("#desk"), errand_notice)
  tab.click(role(:button, "Knock"))
  cut_in_half(tab, "errand", is_heard: false)
  tab.reload()
  expect shape(tab) == first_shape and tab.has_text(css("#desk"), errand_notice)
  tab.click(role(:button, "Knock"))
  expect not tab.has_text(css("#desk"), errand_notice)
  tab.reload()
  expect tab.is_visible("8 cards") and not tab.has_text(css("#desk"), errand_notice)
}

test "a save is either opened or said to be unreadable, whatever it holds" {
  set_time_limit(120s)
  good = saved_text(write_out([:all([:card(:help)])]))
  damaged: List<Text> = [
    "",
    "null",
    `{}`,
    good[..good.size - 1],
    good.replace("help", "yodel"),
    good.replace(`"id":2`, `"id":1`),
    good.replace(`"parent":1`, `"parent":2`),
  ]
  readable = [
    (good, "1 -2"),
    (saved_text(write_out([])), ""),
    (saved_text(first_draft), first_shape),
  ]
  tab = open_tab("/")
  is_reloaded = each(false, true)
  var last_read: Text = first_shape
  for at, text in damaged {
    tab.store(:local, "errand", text)
    if is_reloaded { tab.reload() }
    expect tab.has_text(css("#desk"), errand_notice)
    expect shape(tab) == if is_reloaded { first_shape } else { last_read }

    (saved, cards) = readable[at % readable.size]
    tab.store(:local, "errand", saved)
    if is_reloaded { tab.reload() }
    expect shape(tab) == cards and not tab.has_text(css("#desk"), errand_notice)
    last_read = cards
  }
}

test "the notice outlasts all but an edit, and any edit ends it, even one that can't be saved" {
  set_time_limit(120s)
  tab = open_tab("/")
  tab.store(:local, "errand", "damaged")
  tab.reload()
  tab.click("Send Pim out")
  tab.click(slip(3))
  expect tab.has_text(css("#desk"), errand_notice)

  (change, is_storage_full) = each(
    (Change.add, true),
    (Change.wrap, false),
    (Change.rewrite, false),
    (Change.remove, false),
    (Change.move, false),
  )
  tab.set_storage_full(is_storage_full)
  make(tab, change)
  expect not tab.has_text(css("#desk"), errand_notice)
  make(tab, :undo)
  expect shape(tab) == first_shape and not tab.has_text(css("#desk"), errand_notice)
}

test "a tab that finds the save damaged at its next edit mends it, and loses nothing" {
  tab = open_midway()
  tab.store(:local, "errand", "damaged", is_heard: false)
  make(tab, :add)
  expect tab.is_visible("9 cards") and not tab.has_text(css("#desk"), errand_notice)
  tab.reload()
  expect tab.is_visible("9 cards") and not tab.has_text(css("#desk"), errand_notice)
}

test "two tabs share the errand, and either can undo the other's work" {
  (one, other) = (open_tab("/"), open_tab("/"))
  one.click(slip(7))
  other.click(slip(6))
  one.click("Remove")
  expect not other.is_visible("Remove")
  other.click(slip(6))
  other.click("Remove")
  expect shape(one) == "1 -2 --3 --4 --5"
  one.click("Undo")
  expect shape(one) == "1 -2 --3 --4 --5 6" and shape(other) == "1 -2 --3 --4 --5 6"
}

test "a tab that missed another's save doesn't write its own older errand over it" {
  tab = open_tab("/")
  save_unheard(tab, write_out([:all([:card(:help)])]))
  tab.click(role(:button, "Knock"))
  tab.reload()
  expect tab.texts(css(".slip .words")) == ["Do all of these", "Lend a hand"]
}

test "no change is saved over an errand that the player hasn't seen, which is shown instead" {
  set_time_limit(120s)
  tab = open_midway()
  seen = shape(tab)
  newer = write_out(List.filled(9, Sketch.card(:help)))
  save_unheard(tab, newer)
  make(tab, Change.all[each(0..8)])
  expect tab.stored(:local, "errand") == saved_text(newer)
  expect shape(tab) == "1 2 3 4 5 6 7 8 9"
  expect tab.is_disabled("Redo") and not tab.is_visible("Remove")
  make(tab, :add)
  expect shape(tab) == "1 2 3 4 5 6 7 8 9 10"
  for cards in ["1 2 3 4 5 6 7 8 9", seen, first_shape] {
    make(tab, :undo)
    expect shape(tab) == cards
  }

  expect tab.is_disabled("Undo")
}

test "Undo brings my errand back from behind another tab's edits" {
  set_time_limit(120s)
  (one, two) = (open_tab("/"), open_tab("/"))
  add_two_cards(one)
  mine = one.texts(css(".slip"))
  copy_answer(one)
  two.click(role(:button, "Never mind"))
  two.click("Undo")
  for cards in ["38 cards", "37 cards", "9 cards"] {
    expect one.is_enabled("Undo")
    one.click("Undo")
    expect count(one) == cards and count(two) == cards
  }

  expect one.texts(css(".slip")) == mine and two.texts(css(".slip")) == mine
  two.click("Undo")
  expect count(one) == "37 cards" and count(two) == "37 cards"
}

test "Undo brings my errand back after a clearing of the desk that this tab missed" {
  tab = open_tab("/")
  add_two_cards(tab)
  save_unheard(tab, Errand())
  tab.click(role(:button, "Knock"))
  expect count(tab) == "0 cards" and tab.is_enabled("Undo")
  for (button, cards) in [("Undo", "9 cards"), ("Redo", "0 cards"), ("Undo", "9 cards")] {
    tab.click(button)
    expect count(tab) == cards
  }

  // The Knock that was dropped left no step.
  tab.click("Undo")
  expect count(tab) == "8 cards"
}

test "another tab's save of the same errand is no step, even if it's stored in another order" {
  tab = open_tab("/")
  tab.click(role(:button, "Knock"))
  tab.click("Undo")
  cards = first_draft.cards
  reordered = Errand.from_stand_in(cards[1..5] + [cards[0]] + cards[5..]) else panic("not a tree")
  tab.store(:local, "errand", saved_text(reordered), is_heard: each(false, true))
  expect tab.is_disabled("Undo")
  tab.click("Redo")
  expect count(tab) == "8 cards"
  tab.click("Undo")
  expect count(tab) == "7 cards" and tab.is_disabled("Undo")
}

test "a culprit is found again once Undo has taken back another tab's change" {
  tab = open_and_send(write_out([:card(:go(:pond))]))
  tab.store(:local, "errand", saved_text(write_out([:card(:go(:pond)), :card(:shrug)])))
  expect not tab.is_visible("Find this card")
  tab.click("Undo")
  tab.click(role(:button, "Knock"))
  expect tab.is_visible("Find this card")
}

// A plain model of one tab. Every errand here is a row of Never minds, so its size tells it apart.
data Model { past: List<Int> = [], shown: Int = 0, future: List<Int> = [] }

// Returns whether that was a change. A damaged save is none.
fn Model.step_to(edit self, errand: Int?) -> Bool {
  next = errand else return false
  if next == @shown { return false }
  self = Model { past: @past + [@shown], shown: next }
  true
}

fn never_minds(size: Int) -> Text {
  saved_text(write_out(List.filled(size, Sketch.card(:shrug))))
}

fn check_desk(tab: BrowserTab, model: Model) {
  expect count(tab) == model.shown.with_noun("card", "cards")
  expect tab.is_disabled("Undo") == model.past.is_empty()
  expect tab.is_disabled("Redo") == model.future.is_empty()
}

test "whatever other tabs do, heard or missed, Undo leads back through each errand that a tab showed" {
  set_time_limit(120s)
  var rng = random.new(each(0..6))
  first = open_tab("/")
  first.store(:local, "errand", never_minds(0))
  first.reload()
  tabs = [first, open_tab("/")]
  var models = [Model {}, Model {}], saved: Int? = 0
  for turn in 1..=30 {
    at = rng.below(2)
    (tab, choice) = (tabs[at], rng.below(8))
    var model = copy models[at]
    if choice < 2 {
      // This tab misses a third tab's save, or some damage. The spaces make it a new text each
      // time.
      saved = if rng.below(5) == 0 { none } else { rng.below(3) }
      text = (saved.map(never_minds) else "damaged") + " ".repeat(turn)
      tab.store(:local, "errand", text, is_heard: false)
    } else {
      button = match choice {
        2..=4 if not model.past.is_empty() => "Undo"
        4..=6 if not model.future.is_empty() => "Redo"
        else => "Never mind"
      }

      tab.click(role(:button, button))
      if tab.is_visible("or at the end") { tab.click("or at the end") }
      if model.step_to(saved) {
        // The press only showed what had been missed.
        models[at] = model
        check_desk(tab, model)
        continue
      }

      if button == "Undo" {
        model.future.push(model.shown)
        model.shown = model.past.pop() else panic("there's a step to undo")
      } else if button == "Redo" {
        model.past.push(model.shown)
        model.shown = model.future.pop() else panic("there's a step to redo")
      } else {
        _ = model.step_to(model.shown + 1)
      }

      saved = model.shown
    }

    models[at] = model
    _ = models[1 - at].step_to(saved)
    for which, each_tab in tabs { check_desk(each_tab, models[which]) }
  }

  // A last save brings both tabs up to date.
  first.store(:local, "errand", never_minds(40))
  at = rng.below(2)
  _ = models[at].step_to(40)
  for errand in reverse models[at].past {
    tabs[at].click("Undo")
    expect count(tabs[at]) == errand.with_noun("card", "cards")
  }

  expect tabs[at].is_disabled("Undo")
}
