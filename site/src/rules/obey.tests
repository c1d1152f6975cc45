import ./events { Event }
import ./helpers { hand_bowl, morning_of }
import ./village { Person }

data Trial { outing: Outing, did_work: Bool, event: Event }

// Obeys every order on this morning of round 1, and reports on the last of them.
fn trial(number: Int, orders: [Order]) -> Trial {
  var outing = Outing(morning_of(1, number)), did_work = false
  for card, order in orders { did_work = obey(edit outing, Instruction { card, order }) }
  event = outing.panels[outing.panels.size - 1].event
  Trial { outing, did_work, event }
}

fn Trial.ending(self) -> (Bool, Event) { (@did_work, @event) }

test "Mrs. Pell lends only after her bowl is returned" {
  expect trial(1, [:go(:cottage), :borrow(:butter)]).ending() == (false, :refused(:pell, :bowl))
  polite = trial(1, [:go(:cottage), hand_bowl, :borrow(:butter)])
  expect polite.ending() == (true, :borrowed(:pell, :pell_butter))
  expect polite.outing.goods.loans == [Loan { item: :pell_butter, lender: :pell }]
}

test "Farmer Dunn swaps butter for eggs, and for nothing else, and never lends" {
  goods = trial(1, [:go(:dairy), :swap(:eggs)]).outing.goods
  expect goods.items_at(:carried) == [Item.dunn_butter, :bowl]
  expect goods.items_at(:kept_by(:dunn)) == [Item.baker_eggs]
  expect trial(1, [:go(:dairy), :swap(:bowl)]).ending() == (false, :no_swap(:dunn, :bowl))
  expect not trial(1, [:go(:cottage), :swap(:eggs)]).did_work
  expect not trial(1, [:go(:dairy), :hand_over(:named(:eggs)), :borrow(:butter)]).did_work
}

test "he keeps the eggs when there's no butter to swap them for" {
  short = trial(6, [:go(:dairy), :swap(:eggs)])
  expect short.ending() == (false, :none_to_spare(:dunn, :butter))
  expect short.outing.goods.spot_of(:baker_eggs) == :carried
}

test "borrowed eggs are still owed after they've been swapped" {
  goods = trial(5, [:go(:parsonage), :borrow(:eggs), :go(:dairy), :swap(:eggs)]).outing.goods
  expect goods.spot_of(:quill_eggs) == :kept_by(:dunn)
  expect goods.loans.has(Loan { item: :quill_eggs, lender: :quill })
}

test "with nobody there, he hands things to a door or a goat" {
  expect trial(5, [:go(:cottage), hand_bowl]).ending()
    == (true, :absurd(:gave_to_fixture(:bowl), 1))
  fed = trial(2, [:go(:cottage), hand_bowl, :hand_over(:named(:eggs))])
  expect fed.event == :absurd(:gave_to_goat(:baker_eggs), 2)
  expect fed.outing.goods.spot_of(:bowl) == :lying(:cottage)
  expect fed.outing.goods.spot_of(:baker_eggs) == :inside_goat
}

test "spectacles that are handed to the pump stay on the green, and are still owed" {
  spectacles = Ware.named(:spectacles)
  orders: List<Order> = [:go(:parsonage), :borrow(:spectacles), :go(:green), :hand_over(spectacles)]
  goods = trial(1, orders).outing.goods
  expect goods.spot_of(:spectacles) == :lying(:green)
  expect goods.loans.has(Loan { item: :spectacles, lender: :quill })
  expect trial(1, orders + [:go(:pond), :fetch(spectacles)]).did_work
}

test "a busy neighbor has time for him once he has helped, and not if he only waits" {
  expect trial(3, [:go(:cottage), :knock]).ending() == (false, :too_busy(:pell, :laundry))
  expect trial(3, [:go(:cottage), :wait]).ending() == (false, :absurd(:watched_chore(:pell), 1))
  helpful = trial(3, [:go(:cottage), :help, :knock])
  expect helpful.did_work and helpful.outing.time == 7 * 60 + 45
}

test "with no note to go by, he waits until someone comes, but for no more than an hour" {
  expect trial(4, [:go(:dairy), :wait]).outing.time == 8 * 60
  expect trial(4, [:go(:dairy), :wait]).did_work
  expect trial(3, [:go(:dairy), :wait]).ending() == (false, :waited(60, none))
}

test "he can find Mrs. Pell only after he has read her note" {
  expect trial(7, [:go(:cottage), :find(:pell)]).ending() == (false, :no_idea(:person(:pell)))
  found = trial(7, [:go(:cottage), :knock, :find(:pell)])
  expect found.did_work and found.outing.place == :green
}

test "he fetches from where he was told to look, rightly or wrongly" {
  fetch = Order.fetch(:named(:spectacles))
  misled = trial(8, [:go(:cottage), :ask_news, fetch])
  expect not misled.did_work and misled.outing.panels.any(panel => panel.place == :green)
  expect trial(8, [:go(:dairy), :ask_news, fetch]).outing.carried(:spectacles) is not none
}

test "when one rumor turns out to be false, he tries the other" {
  fetch = Order.fetch(:named(:spectacles))
  expect trial(8, [:go(:dairy), :ask_news, :go(:cottage), :ask_news, fetch, fetch]).did_work
}

test "fetching one pat of butter doesn't make him forget where he left another" {
  butter = Ware.named(:butter)
  get_two: List<Order> = [:go(:cottage), hand_bowl, :borrow(:butter), :go(:dairy), :swap(:eggs)]
  leave_both: List<Order> = [:go(:green), :hand_over(butter), :go(:pond), :hand_over(butter)]
  bring_one: List<Order> = [:fetch(butter), :go(:bakery), :hand_over(butter)]
  expect trial(1, get_two + leave_both + bring_one + [:fetch(butter)]).did_work
}

test "a fetch fails if the goat eats the butter on the way back" {
  butter = Ware.named(:butter)
  leave_it: List<Order> = [:go(:dairy), :swap(:eggs), :go(:green), :hand_over(butter)]
  expect trial(1, leave_it + [:go(:parsonage), :borrow(:goat), :fetch(butter)]).ending()
    == (false, :absurd(:goat_ate_butter, 5))
}

test "what was asked for means nothing until someone has asked" {
  expect trial(6, [:go(:dairy), :fetch(:requested)]).ending() == (false, :nothing_requested)
  favor =
    trial(6, [:go(:dairy), :go(:parsonage), :knock, :fetch(:requested), :hand_over(:requested)])
  expect favor.ending() == (true, :returned(:quill, :goat))
}

test "standing at the parson's door doesn't tell him what the parson wants" {
  unasked = trial(6, [:go(:dairy), :go(:parsonage), :fetch(:requested)])
  expect unasked.ending() == (false, :nothing_requested)
  expect unasked.outing.goods.spot_of(:goat) == :lying(:dairy)
  with_goat =
    trial(6, [:go(:dairy), :fetch(:named(:goat)), :go(:parsonage), :hand_over(:requested)])
  expect with_goat.ending() == (false, :nothing_requested)
}

test "at the parson's door, what was asked for is still Mrs. Pell's bowl" {
  expect trial(6, [:go(:cottage), :knock, :go(:parsonage), :hand_over(:requested)]).ending()
    == (true, :absurd(:gave_away(:quill, :bowl), 3))
}

test "he takes other cards literally too" {
  expect trial(1, [:go(:bakery)]).event == :absurd(:walked_in_circle, 0)
  expect trial(1, [:borrow(:butter)]).event == :absurd(:asked_baker_for_butter, 0)
  expect trial(1, [:go(:pond), :knock]).event == :absurd(:knocked_outdoors, 1)
  greedy = trial(1, [:go(:cottage), hand_bowl, :borrow(:butter), :go(:dairy), :swap(:eggs)])
  expect greedy.event == :absurd(:too_much_butter(:dunn_butter), 4)
}

test "a gift is absurd unless it's butter for the baker, or anything else for its owner" {
  (item, host) = (Item.all[each(0..8)], Person.all[each(0..4)])
  var morning = morning_of(1, 1)
  morning.troubles.items = [(:baker_eggs, :elsewhere), (item, :carried)]
  var outing = Outing(morning)
  outing.walk_to(host.home, :walked)
  expect obey(edit outing, Instruction { card: 1, order: :hand_over(:named(item.kind)) })
  is_welcome = (host, item) is (:baker, :pell_butter | :dunn_butter | :quill_butter | :baker_eggs)
    | (:pell, :bowl)
    | (:quill, :quill_eggs | :goat | :spectacles)
  expect (outing.panels.last()?.culprit() == 1) == not is_welcome
}

test "the goat eats butter on any walk, and the latest card to take her along is to blame" {
  goat = Ware.named(:goat)
  borrow_both: List<Order> = [:go(:parsonage), :borrow(:goat), :go(:dairy), :swap(:eggs)]
  place: Place = each(:bakery, :cottage, :parsonage, :green, :pond)
  expect trial(1, borrow_both + [:go(place)]).event == :absurd(:goat_ate_butter, 1)
  take_twice: List<Order> = [
    :go(:parsonage),
    :borrow(:goat),
    :go(:green),
    :hand_over(goat),
    :fetch(goat),
  ]
  expect trial(1, take_twice + [:go(:dairy), :swap(:eggs), :go(place)]).event
    == :absurd(:goat_ate_butter, 4)
}

test "a rumor is told only by the one who has it" {
  var told = List<Text>()
  for number in 1..=10 {
    for place in Place.all {
      asked = trial(number, [:go(place), :help, :ask_news])
      if asked.event is :heard_rumor(kind, rumored) {
        told.push("{number} {place.at}: {kind.name} {rumored.at}")
      }
    }
  }

  expect told == [
    "8 at the cottage: spectacles on the green",
    "8 at the dairy: spectacles by the pond",
    "9 at the bakery: bowl by the pond",
    "10 at the dairy: goat on the green",
  ]
}
