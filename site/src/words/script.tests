import ../rules/goods { Loan, Spot }
import ../rules/helpers { in_order }
import ../rules/mornings { Morning, mornings }
import ../rules/obey { obey }
import ../rules/outing { Outing }
import ../rules/plan { Instruction, Order }
import ../rules/samples { Sketch, bakers_errand, first_draft, write_out }
import ../rules/strip { Strip, send }
import ../rules/village { Item }
import ./phrases { fact_text }

const hand_bowl = Order.hand_over(:named(:bowl))
const hand_butter = Order.hand_over(:named(:butter))

// The lines under a clock that says this time.
fn lines_at(strip: Strip, time: Str) -> List<Line> {
  strip.panels.filter(panel => clock(panel.time) == time).flat_map(script_of)
}

fn absurd_times(strip: Strip) -> List<Text> {
  strip.panels.filter(panel => panel.culprit() is not none).map(panel => clock(panel.time))
}

test "the second morning is told as it happened" {
  scripts = send(first_draft, mornings[1]).panels.map(script_of)
  expect scripts[1..4].map(lines => lines[0]) == [
    Line.caption("Off to Mrs. Pell’s cottage."),
    :caption("The goat accepts the blue bowl."),
    :caption("He asks the door."),
  ]
}

test "the reader is told the rumor, the note and the request that Pim goes by" {
  lines = send(bakers_errand, mornings[9]).panels.flat_map(script_of)
  expect lines.has(:reply("I’m sure I saw the goat on the green."))
  expect lines.has(:pim("“Find me by the pond.”"))
  expect lines.has(:pim("Parson Quill? By the pond! The note said so."))
  expect lines.has(:reply("Ask me nothing until my goat is found."))
  expect lines.has(:pim("The goat? On the green! Farmer Dunn said so."))
}

test "with no place left to look, he doesn't deny having heard of one" {
  fetch = Sketch.card(:fetch(:named(:spectacles)))
  errand = write_out([:card(:go(:cottage)), :card(:ask_news), :try_each([fetch, fetch])])
  lines = send(errand, mornings[7]).panels.flat_map(script_of)
  expect lines.has(:pim("I’ve no idea where to look for the spectacles."))
}

test "Mrs. Pell thanks him for the butter that she has just lent" {
  give_back: List<Order> = [:go(:cottage), hand_bowl, :borrow(:butter), hand_butter]
  errand = in_order(give_back + [:go(:dairy), :swap(:eggs), :go(:bakery), hand_butter])
  strip = send(errand, mornings[0])
  expect lines_at(strip, "7:25")
    == [Line.caption("He hands over Mrs. Pell’s butter."), :reply("Back so soon? Thank you.")]
  expect strip.delivery_time() == 7 * 60 + 55 and strip.grade() == :perfect
  expect strip.goods.loans.is_empty()
}

test "butter that Mrs. Pell didn't lend is still an absurd gift" {
  errand =
    in_order([:go(:dairy), :swap(:eggs), :go(:cottage), hand_bowl, hand_butter, :go(:bakery)])
  strip = send(errand, mornings[0])
  expect absurd_times(strip) == ["7:35"]
  expect lines_at(strip, "7:35").has(:reply("For me? Whatever for?"))
}

test "whoever lends a thing thanks him for it, and only its owner greets it as their own" {
  (item, lender) = (Item.all[each(0..8)], each(Person.baker, :pell, :quill))
  spots: List<(Item, Spot)> = [
    (:baker_eggs, :elsewhere),
    (:bowl, :kept_by(:pell)),
    (item, :kept_by(lender)),
  ]
  var outing = Outing(Morning { ..mornings[0], items: spots })
  outing.walk_to(lender.home, :walked)
  outing.borrow(item, lender)
  expect obey(edit outing, Instruction { card: 1, order: :hand_over(:named(item.kind)) })

  reply: Text = match (lender, item) {
    (:pell, :bowl) => "My bowl! And only a year late."
    (:quill, :goat) => "Bathsheba! You wicked girl."
    (:quill, :spectacles) => "Why, it’s Pim! I took you for the bishop."
    (:quill, :quill_eggs) | (:baker, :baker_eggs) => "Back so soon?"
    else => "Back so soon? Thank you."
  }

  expect outing.panels.last().map(script_of)?.last() == Line.reply(reply)
  expect outing.panels.all(panel => panel.culprit() is none) and outing.goods.loans.is_empty()
}

test "Farmer Dunn's “I swap, for eggs” is a request even once he has some" {
  call_on_both: List<Order> = [:go(:dairy), :swap(:eggs), :go(:cottage), :knock, :go(:dairy)]
  errand = write_out(
    call_on_both.map(order => Sketch.card(order)) + [
      :try_each([:card(:borrow(:butter)), :card(:hand_over(:requested)), :card(:shrug)]),
      :card(:go(:bakery)),
      :card(hand_butter),
    ]
  )
  strip = send(errand, mornings[0])
  expect lines_at(strip, "7:45") == [
    Line.pim("Please may I borrow—"),
    :reply("I don’t lend. I swap, for eggs."),
    :caption("He searches the basket twice."),
    :pim("No eggs."),
    :pim("Never mind."),
  ]
  expect strip.delivery_time() == 8 * 60 and strip.grade() == :perfect
  expect strip.goods.spot_of(:bowl) == :carried
  expect strip.goods.loans == [Loan { item: :bowl, lender: :pell }]
  expect strip.memory.digest().last().map(fact_text) == "Farmer Dunn said that he wanted the eggs."
}

test "once Farmer Dunn has eggs, his greeting asks for nothing" {
  errand = in_order([:go(:dairy), :swap(:eggs), :knock])
  strip = send(errand, mornings[0])
  expect lines_at(strip, "7:20") == [Line.pim("Good morning!"), :reply("Morning, lad.")]
  expect strip.memory.last_request() is none
}
