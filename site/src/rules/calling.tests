import ../art/staging { staging_of }
import ../words/phrases { clock }
import ../words/script { Line, script_of }
import ./errand { Errand }
import ./goods { Loan }
import ./helpers { butter_run, cards, dealt_mornings, morning_of, one_of, star_time }
import ./mornings { Morning }
import ./plan { Order }
import ./round_one { round_one_mornings }
import ./samples { Sketch, write_out }
import ./strip { Strip, send }
import ./village { Place }

const dairy_errand = butter_run(:dairy, [:knock, :wait], [:swap(:eggs)])

// When each card with this order ended, how it went, and the caption that it began with.
fn endings(order: Order, errand: Errand, morning: Morning) -> List<Text> {
  strip = send(errand, morning)
  errand.cards.filter(card => card.face == :order(order)).map(card => {
    panels = strip.panels.filter(panel => panel.card == card.id)
    last = panels.last() else return "untried"
    verdict = if strip.verdict(errand, card) == true { "works" } else { "fails" }
    ending = "{verdict} at {clock(last.time)}"
    if script_of(panels[0])[0] is :caption(text) { "{ending}: {text}" } else { ending }
  })
}

test "one Wait lasts until Farmer Dunn is back, as his note said" {
  morning = morning_of(42, 2)
  expect endings(:knock, dairy_errand, morning) == ["fails at 7:15: No answer, but a note:"]
  expect endings(:wait, dairy_errand, morning)
    == ["works at 8:30: 75 minutes later, Farmer Dunn appears."]
  expect endings(:swap(:eggs), dairy_errand, morning) == ["works at 8:35"]
  expect star_time(send(dairy_errand, morning)) == "8:50"
}

test "a second Wait is never tried after a long one" {
  errand = butter_run(:dairy, [:knock, :wait, :wait], [:swap(:eggs)])
  expect endings(:wait, errand, morning_of(42, 2))
    == ["works at 8:30: 75 minutes later, Farmer Dunn appears.", "untried"]
  expect star_time(send(errand, morning_of(42, 2))) == "8:50"
}

test "after a long wait, Mrs. Pell asks for her bowl" {
  errand = butter_run(:cottage, [:knock, :wait], [:hand_over(:named(:bowl)), :borrow(:butter)])
  expect endings(:wait, errand, morning_of(8, 1))
    == ["works at 8:30: 75 minutes later, Mrs. Pell appears."]
  strip = send(errand, morning_of(8, 1))
  expect script_of(strip.panels[4])
    == [Line.pim("Good morning!"), :reply("Not a thing will I lend until my bowl comes home.")]
  expect star_time(strip) == "8:55"
  expect strip.goods.loans == [Loan { item: :pell_butter, lender: :pell }]
}

test "after a long wait, the parson lends his butter" {
  errand = butter_run(:parsonage, [:knock, :wait], [:borrow(:butter)])
  expect endings(:wait, errand, morning_of(32, 2))
    == ["works at 8:30: 75 minutes later, Parson Quill appears."]
  strip = send(errand, morning_of(32, 2))
  expect star_time(strip) == "8:50"
  expect strip.goods.loans
    == [Loan { item: :bowl, lender: :pell }, Loan { item: :quill_butter, lender: :quill }]
}

test "a wait ends early if the note's time comes within the hour" {
  expect endings(:wait, dairy_errand, morning_of(1, 4))
    == ["works at 8:00: 45 minutes later, Farmer Dunn appears."]
  expect star_time(send(dairy_errand, morning_of(1, 4))) == "8:20"
}

test "he gives up after an hour on someone who is in town or by the pond" {
  morning = each(morning_of(1, 3), morning_of(42, 8))
  expect endings(:wait, dairy_errand, morning) == ["fails at 8:15: 60 minutes pass. Nobody comes."]
}

test "watching a busy neighbor for an hour is absurd" {
  expect endings(:wait, dairy_errand, morning_of(42, 5))
    == ["fails at 8:15: He waits, watching Farmer Dunn closely."]
  expect send(dairy_errand, morning_of(42, 5)).panels[3].event is :absurd(:watched_chore(:dunn), _)
}

test "the note on one door doesn't keep him waiting anywhere else" {
  errand = write_out([
    :card(:go(:dairy)),
    one_of([:knock, :shrug]),
    :card(:go(each(Place.green, :cottage))),
    one_of([:wait, :shrug]),
    :card(:go(:bakery)),
  ])
  expect endings(:wait, errand, morning_of(42, 2))
    == ["fails at 8:25: 60 minutes pass. Nobody comes."]
  strip = send(errand, morning_of(42, 2))
  expect strip.panels.last().map(end => (clock(end.time), end.place)) == ("8:35", Place.bakery)
  expect strip.grade() == :no_butter and strip.culprits().is_empty()
}

test "until he has read the note, he can't tell a neighbor who is due back from one in town" {
  errand = butter_run(:dairy, [:wait], [:swap(:eggs)])
  due = morning_of(42, 2)
  expect endings(:wait, errand, due) == ["fails at 8:10: 60 minutes pass. Nobody comes."]

  // That's as far as the end of the wait. He's then stranded there, and sees who has come by ten.
  var in_town = copy due
  in_town.troubles.absences = [(:dunn, :in_town)]
  expect send(errand, due).panels[..3] == send(errand, in_town).panels[..3]
}

test "he goes by this door's note after he has been away and read another" {
  var morning = morning_of(1, 4)
  morning.troubles.absences = [(:pell, :back_at(9 * 60)), (:dunn, :back_at(9 * 60 + 30))]
  errand = write_out([
    :card(:go(:dairy)),
    one_of([:knock, :go(:cottage)]),
    one_of([:knock, :go(:dairy)]),
    :card(:wait),
  ])
  expect endings(:wait, errand, morning)
    == ["works at 9:30: 110 minutes later, Farmer Dunn appears."]
}

test "he waits for someone who is due at ten, but only an hour for someone who is due later" {
  (back, ending) = each(
    (10 * 60, "works at 10:00: 165 minutes later, Farmer Dunn appears."),
    (10 * 60 + 5, "fails at 8:15: 60 minutes pass. Nobody comes."),
  )
  var morning = morning_of(1, 4)
  morning.troubles.absences = [(:dunn, :back_at(back))]
  expect endings(:wait, dairy_errand, morning) == [ending]
}

// When and where the comic first draws someone.
fn first_drawn(person: Person, strip: Strip) -> Text? {
  panel =
    try strip.panels.first_where(it => it.host == person and staging_of(it.event).shot != :close)
  "{clock(panel.time)} {panel.place.at}"
}

// He interviews the parson's door, and the parson is back at 7:30 in round 2, morning 1.
fn interview_errand(fallbacks: [Order], afterward: [Order] = []) -> Errand {
  call = [Sketch.card(:go(:parsonage)), one_of([Order.knock, :ask_news] + fallbacks)]
  write_out(call + cards(afterward + [Order.go(:bakery)]))
}

fn end_of(strip: Strip) -> (Text, Place)? {
  strip.panels.last().map(end => (clock(end.time), end.place))
}

test "the comic shows a neighbor who comes home while Pim waits for the door to answer" {
  errand = interview_errand([:shrug])
  strip = send(errand, morning_of(2, 1))
  expect first_drawn(:quill, strip) == "7:30 at the parsonage"
  expect strip.results.values() == [true, false, false, true, true]
  expect strip.culprits().map(id => errand.card(id)?.face) == [some(:order(:ask_news))]
  expect end_of(strip) == ("7:40", Place.bakery)
}

test "the first card that looks for a neighbor who has just come home finds him" {
  errand = interview_errand([:find(:quill), :find(:quill)])
  expect endings(:find(:quill), errand, morning_of(2, 1)) == ["works at 7:30", "untried"]
}

test "he has seen who came home, even if his next card leads him away" {
  errand = interview_errand([:go(:green)], afterward: [:find(:quill)])
  strip = send(errand, morning_of(2, 1))
  expect first_drawn(:quill, strip) == "7:30 at the parsonage"
  expect endings(:go(:green), errand, morning_of(2, 1)) == ["works at 7:40: Off to the green."]
  expect endings(:find(:quill), errand, morning_of(2, 1)) == ["works at 7:50"]
  expect end_of(strip) == ("8:00", Place.bakery)
}

test "he finds Farmer Dunn, who comes home during a third talk with the cow" {
  tries: List<Order> = [:knock, :swap(:eggs), :borrow(:butter), :ask_news, :find(:dunn)]
  errand = butter_run(:dairy, tries, [:swap(:eggs)])
  expect endings(:find(:dunn), errand, morning_of(1, 4)) == ["works at 8:00"]
  strip = send(errand, morning_of(1, 4))
  expect strip.delivery_time().map(clock) == "8:20" and strip.culprits().size == 3
}

test "he still has no idea where to look for Farmer Dunn before he's back" {
  tries = one_of([:knock, :ask_news, :find(:dunn), :shrug])
  errand = write_out([:card(:go(:dairy)), tries, :card(:go(:bakery))])
  expect endings(:find(:dunn), errand, morning_of(1, 4)) == ["fails at 7:30"]
  strip = send(errand, morning_of(1, 4))
  expect strip.panels[4].event == :no_idea(:person(:dunn)) and first_drawn(:dunn, strip) is none
}

test "any card that waits for an answer shows who came home meanwhile, at once, and still fails" {
  person = each(Person.pell, :dunn, :quill)
  order = each(Order.ask_news, :borrow(:butter), :swap(:eggs))
  errand = write_out([:card(:go(person.home)), one_of([order, :go(:bakery)])])

  // He asks at 7:15, and gives up on an answer at 7:25.
  for back in [7 * 60 + 20, 7 * 60 + 25, 7 * 60 + 30] {
    var morning = morning_of(1, 1)
    morning.troubles.absences = [(person, :back_at(back))]
    strip = send(errand, morning)
    is_back = back <= 7 * 60 + 25
    expect first_drawn(person, strip) == if is_back { "7:25 {person.home.at}" } else { none }
    expect strip.memory.lead_to(:person(person))?.place == if is_back { person.home } else { none }
    expect strip.results.values() == [true, false, true] and strip.culprits().size == 1
    expect end_of(strip) == ("7:35", Place.bakery)
  }
}

// When a wait that began at `start` should end, and whether it should work.
fn plain_wait(morning: Morning, place: Place, start: Int, has_knocked: Bool) -> (Int, Bool) {
  end = min(start + 60, 10 * 60)
  for person in Person.all {
    match morning.troubles.absence_of(person) {
      none if person.home == place and morning.troubles.chore_of(person) is none =>
        return (start, true)
      some(:over_at(haunt)) if haunt == place => return (start, true)
      some(:back_at(back)) if person.home == place and (has_knocked or back <= end) =>
        return (max(start, back), true)
      else => {}
    }
  }

  (end, false)
}

test "every wait goes as the rules say, wherever and whenever it's begun" {
  set_time_limit(120s)
  for morning in round_one_mornings + dealt_mornings(last: 10) {
    for place in Place.all {
      for has_knocked in [false, true] {
        for idling in 0..160 by 5 {
          var outing = Outing(morning)
          outing.take_up(1)
          outing.spend(idling)
          outing.walk_to(place, :walked)
          if has_knocked { _ = knock(edit outing) }
          (start, shown) = (outing.time, outing.panels.size)
          did_work = wait(edit outing)
          expect (outing.time, did_work) == plain_wait(morning, place, start, has_knocked)
          is_busy = morning.troubles.chores.any(entry => entry.0.home == place)
          expect outing.panels[shown..].any(panel => panel.culprit() is not none) == is_busy
        }
      }
    }
  }
}

test "in every round, a knock and one Wait get him to each neighbor who is due back" {
  set_time_limit(120s)
  for morning in dealt_mornings() {
    for (person, absence) in morning.troubles.absences {
      :back_at(back) = absence else continue
      strip = send(butter_run(person.home, [:knock, :wait], []), morning)
      expect strip.panels[3].event == :waited(back - (7 * 60 + 15), person)
      expect strip.panels[4].event is :greeted(host, _) and host == person
      expect strip.panels[4].time == back and strip.results.values()[..3] == [true, false, true]
    }
  }
}
