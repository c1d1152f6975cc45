// The desk's controls. Saving, damage and two tabs are tested in desk.tests.
import test_tabs { BrowserTab, css, open_blank_tab, open_tab, role, wait }
import ../helpers {
  ask_for_answer, copy_answer, first_shape, go_to_round, open_and_send, pick, saved_text,
  scoreboard, shape, slip,
}
import ../rules/rounds { Round, RoundNumber }
import ../rules/samples { Sketch, round_one_answer, write_out }

with test_tabs

test "the first draft is laid out in its groups" {
  tab = open_tab("/")
  expect shape(tab) == first_shape and tab.is_visible("7 cards")
  expect tab.texts(css(".slip"))[..4] == [
    "Try these until one works",
    "Do all of these",
    "Go to Mrs. Pell’s cottage",
    "then Hand over the bowl",
  ]
}

test "the arrows move a card about, and in and out of groups" {
  tab = open_tab("/")
  tab.click(slip(4))
  tab.click("Move up")
  expect shape(tab) == "1 -2 --4 --3 --5 6 7"
  tab.click("Move out of its group")
  expect shape(tab) == "1 -2 --3 --5 -4 6 7"
  expect tab.texts(slip(4)) == ["or else Hand over the bowl"]
  tab.click("Move into the group above")
  expect shape(tab) == "1 -2 --3 --5 --4 6 7"
  expect tab.is_disabled("Move into the group above")
}

test "a card can be dragged into a group, and Escape calls a drag off" {
  tab = open_tab("/")
  tab.point_at(slip(6), 60.0, 14.0)
  tab.pointer_down()
  tab.point_at(slip(4), 60.0, 14.0)
  tab.point_at(slip(1), 60.0, 14.0)
  is_called_off = each(false, true)
  if is_called_off { tab.press("escape") }
  tab.pointer_up()
  expect shape(tab) == if is_called_off { first_shape } else { "1 -2 --3 --4 --5 -6 7" }
}

test "a card can be dragged by a finger, on a phone" {
  tab = open_blank_tab()
  tab.add_touch_screen()
  tab.resize(390, 800)
  tab.visit("/")
  tab.tap("Write the errand")
  tab.finger_down(slip(6), 60.0, 14.0)
  wait(1s)
  tab.finger_move(slip(1), 60.0, 14.0)
  tab.finger_up()
  expect shape(tab) == "1 -2 --3 --4 --5 -6 7"
}

test "wrapping and removing can be undone and redone" {
  tab = open_tab("/")
  expect tab.is_disabled("Undo")
  tab.click(slip(4))
  tab.click("Wrap in…")
  tab.click(role(:menuitem, "Try these until one works"))
  expect shape(tab) == "1 -2 --3 --8 ---4 --5 6 7"
  tab.click("Remove")
  expect shape(tab) == "1 -2 --3 --5 6 7"
  tab.click("Undo")
  tab.click("Undo")
  expect shape(tab) == first_shape and tab.is_disabled("Undo")
  tab.click("Redo")
  expect shape(tab) == "1 -2 --3 --8 ---4 --5 6 7"
}

test "Delete removes only the selected card, however often it's pressed" {
  tab = open_tab("/")
  tab.click(slip(6))
  tab.press("delete")
  tab.press("delete")
  expect shape(tab) == "1 -2 --3 --4 --5 7"
  tab.press("ctrl+z")
  expect shape(tab) == first_shape
}

test "Backspace in a menu doesn't remove the selected card" {
  tab = open_tab("/")
  tab.click(slip(2))
  tab.click(role(:button, "Go to…"))
  tab.press("t")
  tab.press("backspace")
  expect shape(tab) == first_shape
}

test "Delete doesn't remove a card that the keys have left behind" {
  tab = open_tab("/")
  tab.click(slip(1))
  tab.press("end")
  tab.press("delete")
  expect shape(tab) == first_shape
  tab.press("enter")
  tab.press("delete")
  expect shape(tab) == "1 -2 --3 --4 --5 6"
}

test "no key in any menu changes the errand behind it" {
  set_time_limit(120s)
  tab = open_tab("/")
  tab.click(role(:button, "Knock"))
  tab.click(slip(3))
  labels = ["More", "Wrap in…", "Change…"] + tab.texts(css(".deck [aria-haspopup=menu]"))
  expect labels.size == tab.count(css("[aria-haspopup=menu]"))
  for label in labels {
    tab.click(role(:button, label))
    for key in ["delete", "backspace", "ctrl+z", "down", "delete", "backspace", "ctrl+z"] {
      tab.press(key)
      expect tab.texts(css(".card-count")) == ["8 cards"]
    }

    tab.press("escape")
  }
}

test "in the errand, Delete and Backspace remove the selected card just when the keys are on it" {
  set_time_limit(120s)
  key = each("delete", "backspace")
  tab = open_tab("/")
  for selected in [1, 4, 7] {
    for row in 1..=7 {
      tab.click(slip(selected))
      tab.press("home")
      for _ in 1..row { tab.press("down") }
      tab.press(key)
      expect tab.is_enabled("Undo") == (row == selected)
      if row == selected {
        expect tab.count(slip(row)) == 0
        tab.click("Undo")
      }
    }
  }
}

test "Delete removes a card that has just been added or moved by a button" {
  tab = open_tab("/")
  pick(tab, "Go to…", "the pond")
  tab.press("delete")
  expect shape(tab) == first_shape
  tab.click(slip(1))
  tab.press("end")
  tab.click("Move down")
  tab.press("delete")
  expect shape(tab) == "6 7"
}

test "the cards aren't cleared or replaced until the player agrees" {
  (item, accept, left) = each(
    ("Clear all the cards", "Clear them", "0 cards"),
    ("Go back to the first draft", "Go back", "7 cards"),
  )
  tab = open_tab("/")
  tab.store(:local, "errand", saved_text(round_one_answer))
  pick(tab, "More", item)
  expect tab.is_visible("37 cards")
  tab.click("Cancel")
  tab.reload()
  expect tab.is_visible("37 cards")

  pick(tab, "More", item)
  tab.click(accept)
  expect tab.is_visible(left)
  tab.click("Undo")
  expect tab.is_visible("37 cards")
}

test "nothing is asked of a desk that's empty or holds just the first draft" {
  tab = open_tab("/")

  // This writes the last card anew, under another id.
  pick(tab, "Hand over…", "the butter")
  tab.click(slip(7))
  tab.click("Remove")
  expect shape(tab) == "1 -2 --3 --4 --5 6 8"
  for (item, left) in [
    ("Clear all the cards", "0 cards"),
    ("Clear all the cards", "0 cards"),
    ("Go back to the first draft", "7 cards"),
    ("Go back to the first draft", "7 cards"),
    ("Clear all the cards", "0 cards"),
  ] {
    pick(tab, "More", item)
    expect tab.count(css("dialog")) == 0 and tab.is_visible(left)
  }
}

test "one moved card is worth asking about, and Escape leaves the desk just as it was" {
  tab = open_tab("/")
  tab.click(slip(5))
  tab.click("Move out of its group")
  pick(tab, "More", each("Clear all the cards", "Go back to the first draft"))
  expect tab.count(css("dialog")) == 1
  tab.press("escape")
  expect shape(tab) == "1 -2 --3 --4 -5 6 7" and tab.is_visible("Add after “Borrow the butter”")
  tab.click("Undo")
  expect shape(tab) == first_shape and tab.is_disabled("Undo")
}

test "declining the answer leaves the errand alone" {
  tab = open_tab("/")
  ask_for_answer(tab)
  tab.press("escape")
  expect shape(tab) == first_shape
}

test "the menu's answer wins the open round, and the baker measures the player against it" {
  set_time_limit(120s)
  number: RoundNumber = each(2, 42, 999)
  tab = open_tab("/")
  go_to_round(tab, "{number}")
  copy_answer(tab)
  tab.click("Account")
  tab.click("Send Pim out")
  round = Round.of(number)
  expect scoreboard(tab) == "★★★★★★★★★★" and tab.is_visible("{round.answer.cards.size} cards")
  expect tab.has_text(css(".finale"), "in under {round.answer.cards.size} cards?")
  expect tab.texts(css(".ledger button.link"))
    == List.filled_by(10, at => "{at + 1}. {round.mornings[at].title}")
}

// This many groups, each inside the one before, and these cards in the last.
fn nested(depth: Int, cards: [Sketch]) -> Errand {
  var sketches: List<Sketch> = cards
  for _ in 0..depth { sketches = [:all(sketches)] }
  write_out(sketches)
}

// The card's words and its mark are inside the tree's box, and inside the window.
fn check_in_view(tab: BrowserTab, id: Int, width: Int) {
  tree = tab.bounding_box(css(".card-tree"))
  for box in tab.bounding_boxes(css("[data-card='{id}'] :is(.words, .verdict)")) {
    expect max(tree.x, 0.0) <= box.x and box.x + box.width <= min(tree.x + tree.width, F64(width))
    expect max(tree.y, 0.0) <= box.y and box.y + box.height <= min(tree.y + tree.height, 800.0)
  }
}

test "the arrow keys bring a card inside 98 groups into view, with its tick" {
  set_time_limit(120s)
  width = each(1366, 390)
  tab = open_and_send(nested(98, [:card(:knock)]))
  tab.resize(width, 800)
  tab.press_in(css(".card-tree"), "home")
  for _ in 0..98 { tab.press("down") }
  expect tab.texts(css("[data-card='99'] :is(.words, .verdict)")) == ["Knock", "✓"]
  check_in_view(tab, 99, width)
}

// Checks whichever card the tree says that the keys are on.
fn check_current(tab: BrowserTab, width: Int) {
  row = tab.attribute(css(".card-tree"), "aria-activedescendant") else panic("no current row")
  id = tab.attribute(css("[id='{row}'] .slip"), "data-card")?.to_int() else panic("no card there")
  check_in_view(tab, id, width)
}

test "wherever the keys go, at any depth, that card's words and mark are in view" {
  set_time_limit(120s)
  (width, depth) = (each(1366, 390), each(9, 30, 94))
  widest: List<Sketch> = [
    :card(:swap(:spectacles)),
    :card(:swap(:spectacles)),
    :card(:hand_over(:requested)),
    :try_each([]),
  ]
  tab = open_and_send(nested(depth, [:try_each(widest)]))
  tab.resize(width, 800)
  tab.focus(css(".card-tree"))
  keys = [
    "end", "up", "up", "up", "left", "left", "right", "pageup", "pageup", "home", "down",
    "pagedown", "s", "enter", "alt+shift+left", "ctrl+z",
  ]
  for key in keys {
    tab.press(key)
    check_current(tab, width)
  }
}

test "a deep card is in view when the keys come back to it, by Tab or from the comic" {
  set_time_limit(120s)
  width = each(1366, 390)
  tab = open_tab("/")
  tab.resize(width, 800)
  tab.store(:local, "errand", saved_text(nested(40, [:card(:go(:pond))])))
  tab.press_in(css(".card-tree"), "end")

  // The card gets wider when it's marked.
  tab.press_in("Send Pim out", "enter")
  tab.press_in("More", "tab")
  check_in_view(tab, 41, width)
  tab.press("home")
  tab.click("Find this card")
  check_in_view(tab, 41, width)
}
