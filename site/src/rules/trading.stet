// The cards by which things change hands. Each function returns whether its card worked.
// `Outing.is_caught_up` says why every card claims it, and only some require it.
import ./calling { request_of, speak_up }
import ./events { Event }
import ./goods { Goods, Loan }
import ./outing { Outing, tick_minutes }
import ./village { Item, Kind, Person }

pub fn borrow(edit outing: Outing, kind: Kind) -> Bool {
  claim outing.is_caught_up()

  // Mrs. Pell lends only after her bowl is returned.
  claim if result and outing.host() == Person.pell {
    (old outing).goods.spot_of(:bowl) == :kept_by(:pell)
  }

  host = speak_up(edit outing, :asked_fixture_for(kind)) else return false
  if host == :baker and kind == :butter {
    outing.blunder(:asked_baker_for_butter)
    return false
  }

  // Farmer Dunn doesn't lend, however many eggs he has been given.
  request = if host == :dunn { some(Kind.eggs) } else { request_of(outing, host) }
  if request is some(price) {
    outing.hear(:wants(host, price), :told_by(host), :refused(host, price))
    return false
  }

  item = spare(edit outing, host, kind) else return false
  outing.borrow(item, host)
  show_gain(edit outing, item, :borrowed(host, item))
  true
}

pub fn swap(edit outing: Outing, kind: Kind) -> Bool {
  proved require outing.is_caught_up()
  claim outing.is_caught_up()

  // Farmer Dunn parts with butter only for eggs out of Pim's basket.
  claim if result {
    (old outing).carried(:eggs) is some(eggs) and outing.goods.spot_of(eggs) == :kept_by(:dunn)
  }

  claim result or identical(outing.goods, (old outing).goods)

  offer = search_basket(edit outing, kind) else return false
  host = speak_up(edit outing, :haggled_with_fixture(offer)) else return false
  if host != :dunn or kind != :eggs {
    outing.show(:no_swap(host, offer))
    return false
  }

  butter = spare(edit outing, host, :butter) else return false
  outing.move(offer, :kept_by(host))
  outing.move(butter, :carried)
  show_gain(edit outing, butter, :swapped(butter))
  true
}

// He gives the first thing of that kind in his basket, unless there's a pat that the host is owed.
spec fn due(goods: Goods, kind: Kind, host: Person?) -> Item? {
  if kind == :butter and host is some(lender) {
    for_host = [Item.pell_butter, :dunn_butter, :quill_butter].first_where(
      item => goods.spot_of(item) == :carried and goods.loans.has(Loan { item, lender })
    )
    if for_host is not none { return for_host }
  }

  goods.find(kind, :carried)
}

// This works whenever he has the thing, since the card doesn't say who is to get it.
pub fn hand_over(edit outing: Outing, kind: Kind) -> Bool {
  proved require outing.is_caught_up()
  claim outing.is_caught_up()
  claim result == ((old outing).carried(kind) is not none)

  // Butter is never an absurd gift to someone who is owed a pat that he has with him.
  claim every loan in (old outing).goods.loans {
    if kind == :butter
        and loan.item.kind == :butter
        and loan.lender == outing.host()
        and (old outing).goods.spot_of(loan.item) == :carried {
      outing.panels.last()?.event is some(:returned(lender, pat))
        and lender == loan.lender
        and (old outing).goods.loans.has(Loan { item: pat, lender })
    }
  }

  // It goes to whoever is there. With nobody there it stays on the spot, unless it's eaten.
  claim every item: Item {
    outing.goods.spot_of(item) == match outing.host() {
      _ if item != due((old outing).goods, kind, outing.host()) => (old outing).goods.spot_of(item)
      some(host) => :kept_by(host)
      _ if item.kind is :butter | :eggs and outing.goods.spot_of(:goat) == :lying(outing.place) =>
        :inside_goat
      else => :lying((old outing).place)
    }
  }

  if search_basket(edit outing, kind) is none { return false }
  outing.spend(tick_minutes)
  item = choose_gift(outing, kind) else panic("his search found one")
  if outing.host() is some(host) {
    give(edit outing, item, host)
  } else {
    abandon(edit outing, item)
  }

  true
}

// A pat that's owed to whoever is there comes before any other.
fn choose_gift(outing: Outing, kind: Kind) -> Item? {
  if kind == :butter and outing.host() is some(host) and owed_pat(outing.goods, host) is some(pat) {
    return pat
  }

  outing.carried(kind)
}

fn owed_pat(goods: Goods, lender: Person) -> Item? {
  Item.all.first_where(
    item => item.kind == :butter
      and goods.spot_of(item) == :carried
      and goods.loans.has(Loan { item, lender })
  )
}

fn give(edit outing: Outing, item: Item, host: Person) {
  proved require outing.goods.spot_of(item) == :carried and outing.host() == host

  is_owed = outing.goods.loans.has(Loan { item, lender: host })
  outing.move(item, :kept_by(host))
  if is_owed or (item.kind != :butter and item.owner == host) {
    outing.show(:returned(host, item))
  } else if item.kind == :butter and host == :baker {
    outing.show(:delivered(item))
  } else if item.kind == :eggs and host == :dunn {
    outing.blunder(:gave_instead_of_swapping(item))
  } else {
    outing.blunder(:gave_away(host, item))
  }
}

fn abandon(edit outing: Outing, item: Item) {
  proved require outing.goods.spot_of(item) == :carried

  if outing.goods.spot_of(:goat) == :lying(outing.place) {
    outing.move(item, if item.kind.is_edible { :inside_goat } else { :lying(outing.place) })
    outing.blunder(:gave_to_goat(item))
  } else {
    outing.move(item, :lying(outing.place))
    outing.blunder(:gave_to_fixture(item))
  }
}

// Finds a thing in his basket, or shows that he has none.
fn search_basket(edit outing: Outing, kind: Kind) -> Item? {
  proved require outing.is_caught_up()

  item = outing.carried(kind)
  if item is none { outing.show(:has_none(kind)) }
  item
}

// Finds a thing of the host's, or shows that they have none.
fn spare(edit outing: Outing, host: Person, kind: Kind) -> Item? {
  item = outing.goods.find(kind, :kept_by(host))
  if item is none { outing.show(:none_to_spare(host, kind)) }
  item
}

fn show_gain(edit outing: Outing, item: Item, event: Event) {
  proved require event is :borrowed(_, _) | :swapped(_)

  butter_count = outing.goods.items_at(:carried).count(other => other.kind == :butter)
  if item.kind == :butter and butter_count > 1 {
    outing.blunder(:too_much_butter(item))
  } else {
    outing.show(event)
  }
}
