import ../words/script { Line }
import ./helpers { absurd_times, hand_bowl, hand_butter, in_order, lines_at, morning_of }
import ./plan { Order }
import ./strip { send }
import ./village { Place }

test "only the borrowed pat ends a loan of butter" {
  borrow: List<Order> = [:go(:cottage), hand_bowl, :borrow(:butter)]
  deliver: List<Order> = [:go(:bakery), hand_butter]
  repay: List<Order> = [:go(:dairy), :swap(:eggs), :go(:cottage), hand_butter]
  goods = send(in_order(borrow + deliver + repay), morning_of(1, 1)).goods
  expect goods.spot_of(:dunn_butter) == :kept_by(:pell)
  expect goods.loans == [Loan { item: :pell_butter, lender: :pell }]
}

test "butter that Mrs. Pell didn't lend is still an absurd gift" {
  errand =
    in_order([:go(:dairy), :swap(:eggs), :go(:cottage), hand_bowl, hand_butter, :go(:bakery)])
  strip = send(errand, morning_of(1, 1))
  expect absurd_times(strip) == ["7:35"]
  expect lines_at(strip, "7:35").has(:reply("For me? Whatever for?"))
}

// This leaves him with two pats at 7:55. The dairy's is owed to the parson.
const get_two_pats: List<Order> = [
  :go(:dairy), :swap(:eggs), :go(:parsonage), hand_butter, :borrow(:butter),
  :go(:cottage), hand_bowl, :borrow(:butter),
]

test "with two pats, he hands the parson the one that he's owed" {
  errand = in_order(get_two_pats + [:go(:parsonage), hand_butter, :go(:bakery), hand_butter])
  strip = send(errand, morning_of(1, 1))
  expect lines_at(strip, "8:10")
    == [Line.caption("He hands over the dairy’s butter."), :reply("Back so soon? Thank you.")]
  expect absurd_times(strip) == ["7:30", "7:55"]
  expect strip.delivery_time() == 8 * 60 + 25
  expect strip.goods.spot_of(:pell_butter) == :kept_by(:baker)
  expect strip.goods.loans == [Loan { item: :pell_butter, lender: :pell }]
}

test "with two pats, anyone who isn't owed the second gets the first, as does the pump" {
  place: Place = each(:bakery, :dairy, :green)
  goods = send(in_order(get_two_pats + [:go(place), hand_butter]), morning_of(1, 1)).goods
  expect goods.items_at(:carried) == [Item.dunn_butter]
}
