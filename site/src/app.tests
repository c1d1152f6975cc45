import random
import test_tabs { BrowserTab, css, open_tab, role }
import ./helpers { open_and_send, open_morning, pick, saved_text, scoreboard, slip }
import ./rules/helpers as rule_helpers { in_order }
import ./rules/plan { Order }
import ./rules/samples { Sketch, first_draft, write_out }
import ./rules/village { Kind }

with test_tabs

test "the page opens on the village and its people" {
  tab = open_tab("/")
  expect tab.texts(css(".guide dt")) == ["The baker", "Mrs. Pell", "Farmer Dunn", "Parson Quill"]
}

test "a morning has no strip until Pim has been sent" {
  tab = open_tab("/")
  open_morning(tab, 3)
  expect tab.is_visible("Send Pim out to see how this morning goes.")
  tab.click("Send Pim out")
  expect tab.is_visible("3. Wash Day") and tab.count(css(".comic li")) == 5
}

test "the first draft brings butter home on an ordinary day" {
  tab = open_tab("/")
  tab.click("Send Pim out")
  expect tab.texts(css(".stamp")) == ["Butter at 7:35"]
  expect tab.texts(css(".comic time")) == ["7:00", "7:10", "7:15", "7:20", "7:30", "7:35", "7:35"]
  expect tab.count(css(".blame")) == 0
  expect scoreboard(tab) == "★✗✗✗✗✗✗✗✗✗"
}

test "each absurdity has the card that caused it beside it" {
  tab = open_tab("/")
  tab.click("Send Pim out")
  tab.click("Next morning")
  expect tab.texts(css(".stamp")) == ["No butter, 3 absurdities"]
  expect tab.texts(css(".absurd mark"))
    == ["Hand over the bowl", "Borrow the butter", "Borrow the butter"]
  expect tab.texts(css(".comic .verdict")) == ["✓", "✓", "✗"]
}

test "a panel draws who and what is there, once each" {
  tab = open_tab("/")
  tab.click("Send Pim out")
  third = ".comic li:nth-child(3)"
  expect tab.count(css("{third} [data-person=pell]")) == 1
  expect tab.count(css("{third} [data-thing=bowl]")) == 1
  expect tab.count(css("{third} [data-thing=goat]")) == 0
  expect tab.count(css(".comic li:nth-child(4) [data-thing=butter]")) == 1
  open_morning(tab, 2)
  expect tab.count(css("{third} [data-place=cottage]")) == 1
  expect tab.count(css("{third} [data-person=pell]")) == 0
  expect tab.count(css("{third} [data-thing=bowl]")) == 1
  expect tab.count(css("{third} [data-thing=goat]")) == 1
}

test "each thing is drawn once as it goes from Pim's hands to the ground" {
  kinds = [Kind.bowl, :eggs, :spectacles, :goat]
  var orders: List<Order> = [:go(:parsonage), :borrow(:goat), :borrow(:spectacles), :go(:green)]
  for kind in kinds { orders.push(:hand_over(:named(kind))) }
  tab = open_and_send(in_order(orders))
  for panel in 4..=10 {
    for kind in kinds {
      expect tab.count(css(".comic li:nth-child({panel}) [data-thing={kind.name}]")) == 1
    }
  }
}

test "the errand is marked with how each card went on the open morning" {
  tab = open_tab("/")
  tab.click(role(:button, "Do all of these"))
  tab.click("Send Pim out")
  expect tab.texts(css(".slip .verdict")).join("") == "✓✓✓✓✓✓✓✓"
  open_morning(tab, 2)
  expect tab.texts(css(".slip .verdict")).join("") == "✗✗✓✓✗"
  expect tab.texts(css(".culprit .words")) == ["Hand over the bowl", "Borrow the butter"]
  expect tab.count(css(".untried")) == 3
}

test "a culprit leads to its card, and the strip stays as it was until he's sent again" {
  tab = open_tab("/")
  open_morning(tab, 2)
  tab.click("Send Pim out")
  tab.click(css(".comic li:nth-child(3) button"))
  expect tab.texts(css("[aria-selected=true] .words")) == ["Hand over the bowl"]
  tab.click("Remove")
  expect tab.count(css(".absurd")) == 3 and tab.count(css(".absurd button")) == 2
  expect tab.count(css(".slip .verdict")) == 0
  tab.click("Send him again")
  expect tab.count(css(".absurd")) == 2 and not tab.is_visible("Send him again")
}

test "a culprit's button doesn't lead to a new card with the same words" {
  tab = open_and_send(write_out([:card(:shrug), :card(:go(:pond))]))
  tab.click(slip(2))
  tab.click("Remove")
  pick(tab, "Go to…", "the pond")
  tab.click("Move up")
  expect not tab.is_visible("Find this card")

  for _ in 0..3 { tab.click("Undo") }
  tab.click("Find this card")
  expect tab.texts(css("[aria-selected=true] .culprit .words")) == ["Go to the pond"]
}

// All these cards have the same words, and each is a culprit, since he's at the bakery already.
// The model tells them apart by giving each a number that no other has had.
test "after any edits, each culprit's button leads to that very card, if it's on the desk" {
  set_time_limit(120s)
  var rng = random.new(each(0..4))
  tab = open_and_send(write_out(List.filled(3, Sketch.card(:go(:bakery)))))
  var versions: List<List<Int>> = [[-1, -2, -3]], now = 0, sent = versions[0]
  for number in 0..24 {
    var cards = copy versions[now]
    at = rng.below(cards.size)
    match rng.below(7) {
      0 if now > 0 => {
        tab.click("Undo")
        now -= 1
      }
      1 if now + 1 < versions.size => {
        tab.click("Redo")
        now += 1
      }
      2 if number % 2 == 0 => {
        tab.click("Send Pim out")
        sent = cards
      }
      else => {
        tab.click(row(at))
        match rng.below(3) {
          0 if at > 0 => {
            tab.click("Move up")
            cards.swap(at - 1, at)
          }
          _ if cards.size > 2 => {
            tab.click("Remove")
            _ = cards.remove(at)
          }
          else => {
            pick(tab, "Go to…", "the bakery")
            cards.insert(at + 1, number)
          }
        }

        now += 1
        versions = versions[..now] + [cards]
      }
    }

    // A desk that's just as it was sent is marked afresh, whichever cards it has.
    check_buttons(tab, sent, if tab.is_visible("Send him again") { versions[now] } else { sent })
  }
}

fn row(at: Int) -> Text { css(":nth-child({at + 1} of [role=treeitem]) .slip") }

fn check_buttons(tab: BrowserTab, sent: [Int], on_desk: [Int]) {
  for panel, card in sent {
    button = css(".comic li:nth-child({panel + 2}) button")
    expect (tab.count(button) == 1) == on_desk.has(card)
    at = on_desk.find(card) else continue
    tab.click(button)
    expect tab.attribute(css("[aria-selected=true] .slip"), "data-card")
      == tab.attribute(row(at), "data-card")
  }
}

test "a culprit isn't found among cards that replaced the errand, or came from another tab" {
  tab = open_tab("/")
  open_morning(tab, 2)
  tab.click("Send Pim out")
  tab.click(slip(1))
  tab.click("Remove")
  if each(false, true) {
    pick(tab, "More", "Go back to the first draft")
    tab.click("Go back")
  } else {
    tab.store(:local, "errand", saved_text(first_draft))
  }

  expect tab.count(css(".absurd button")) == 3 and not tab.is_visible("Send him again")
  tab.click(role(:button, "Knock"))
  expect tab.count(css(".absurd button")) == 0
}

test "a card that's moved and moved back leaves the strip up to date" {
  tab = open_tab("/")
  tab.click("Send Pim out")
  tab.click(slip(2))
  tab.click("Move out of its group")
  expect tab.is_visible("Send him again")
  tab.click("Move into the group above")
  expect not tab.is_visible("Send him again") and tab.count(css(".slip .verdict")) == 7
}

test "a culprit that's selected already is found again, after its group has been folded" {
  tab = open_tab("/")
  open_morning(tab, 2)
  tab.click("Send Pim out")
  tab.click(slip(4))
  tab.press("left")
  tab.press("left")
  expect tab.count(slip(4)) == 0
  tab.click(css(".comic li:nth-child(3) button"))
  expect tab.count(slip(4)) == 1
}

test "however the desk was left, a culprit's button brings its card into view, under the keys" {
  set_time_limit(120s)
  shrugs = List.filled(40, Sketch.card(:shrug))
  tab = open_and_send(write_out([:all(shrugs + [Sketch.card(:go(:pond))])]))
  tab.resize(each(1280, 390), 800)
  if each(false, true) { tab.click("Find this card") }
  tab.press_in(css(".card-tree"), "home")
  if each(false, true) { tab.press("left") }

  tab.press_in("Find this card", "enter")
  (card, tree) = (tab.bounding_box(slip(42)), tab.bounding_box(css(".card-tree")))
  expect tree.y <= card.y and card.y + card.height <= tree.y + tree.height
  expect 0.0 <= card.y and card.y + card.height <= 800.0
  tab.press("delete")
  expect tab.is_visible("41 cards") and tab.count(slip(42)) == 0
}

test "Ctrl+Z still undoes after the player has looked at a morning" {
  tab = open_tab("/")
  tab.click(slip(6))
  tab.press("delete")
  open_morning(tab, 2)
  tab.press("ctrl+z")
  expect tab.is_visible("7 cards")
}

test "undo and redo take one step from any part of the page, but Delete stays on the desk" {
  set_time_limit(120s)
  tab = open_tab("/")
  tab.click("Send Pim out")
  tab.click(role(:button, "Knock"))
  tab.click(role(:button, "Knock"))
  in_book: List<Text> = [
    css("h1"), css("summary"), "Next morning", "Account", css(".totals"), "Village",
  ]
  for target in in_book + [css(".card-count"), slip(3), "Send Pim out"] {
    tab.click(target)
    if in_book.has(target) { tab.press("delete") }
    tab.press("ctrl+z")
    expect tab.is_visible("8 cards")
    tab.press("ctrl+shift+z")
    expect tab.is_visible("9 cards")
  }
}

test "on a phone nothing is cut off, and buttons lead between the comic and the desk" {
  tab = open_tab("/")
  tab.resize(360, 740)
  tab.click("Write the errand")
  expect tab.bounding_box(css("#desk")).y.abs() < 2.0
  tab.click("Send Pim out")
  expect tab.bounding_box(css("#book")).y.abs() < 2.0
  for button in ["Next morning", "Account", "Village"] {
    tab.click(button)
    expect not tab.overflows_horizontally(css("html"))
  }
}

test "clicking about at random breaks nothing" {
  set_time_limit(120s)
  tab = open_tab("/")
  tab.click("Send Pim out")
  tab.click(slip(4))
  tab.run_random_steps(80)
}
