import ../rules/errand { Errand }
import ../rules/goods { Goods, Loan }
import ../rules/helpers {
  Draft, absurd_times, cards, dealt_mornings, hand_bowl, hand_butter, in_order, lines_at,
  morning_of, one_of, stubborn,
}
import ../rules/memory { Fact }
import ../rules/mornings { Morning, Rumor, deadline, start_time }
import ../rules/obey { obey }
import ../rules/outing { Outing }
import ../rules/plan { Instruction, Order }
import ../rules/round_one { round_one_mornings }
import ../rules/rounds { Round, RoundNumber }
import ../rules/samples { Sketch, first_draft, round_one_answer, write_out }
import ../rules/strip { Strip, send }
import ../rules/village { Item }
import ./phrases { fact_text }

test "round 1's second morning is told as it happened" {
  scripts = send(first_draft, morning_of(1, 2)).panels.map(script_of)
  expect scripts[1..4].map(lines => lines[0]) == [
    Line.caption("Off to Mrs. Pell’s cottage."),
    :caption("The goat accepts the blue bowl."),
    :caption("He asks the door."),
  ]
}

test "the reader is told the rumor, the note and the request that Pim goes by" {
  lines = send(round_one_answer, morning_of(1, 10)).panels.flat_map(script_of)
  expect lines.has(:reply("I’m sure I saw the goat on the green."))
  expect lines.has(:pim("“Find me by the pond.”"))
  expect lines.has(:pim("Parson Quill? By the pond! The note said so."))
  expect lines.has(:reply("Ask me nothing until my goat is found."))
  expect lines.has(:pim("The goat? On the green! Farmer Dunn said so."))
}

test "he finds Mrs. Pell where he saw her, and that fails while she's busy" {
  errand = write_out([
    :card(:go(:cottage)),
    :card(:go(:bakery)),
    one_of([:find(:pell), :help]),
    :card(hand_bowl),
    :card(:borrow(:butter)),
    :card(:go(:bakery)),
    :card(hand_butter),
  ])
  strip = send(errand, morning_of(1, 3))
  expect lines_at(strip, "7:30") == [
    Line.pim("Mrs. Pell? At the cottage! I saw for myself."),
    :reply("Not now! These sheets won’t wring themselves."),
  ]
  expect strip.results.values() == [true, true, false, true, true, true, true, true]
  expect lines_at(strip, "8:00").has(:caption("Half an hour of wringing."))
  expect strip.delivery_time() == 8 * 60 + 25 and strip.grade() == :perfect
}

test "everyone has an answer when they have no news, no swap or no butter for him" {
  errand = write_out([
    :card(:ask_news),
    :card(:go(:cottage)),
    :card(:ask_news),
    one_of([:swap(:eggs), :go(:dairy)]),
    :card(:ask_news),
    :card(:go(:parsonage)),
    :card(:ask_news),
    one_of([:borrow(:butter), :go(:bakery)]),
  ])
  strip = send(errand, morning_of(1, 1))
  lines = strip.panels.filter(panel => panel.card is not none).flat_map(script_of)
  expect lines.filter(line => line is :reply(_)) == [
    Line.reply("Yes. We need butter."),
    :reply("I never gossip before noon."),
    :reply("This is not a shop."),
    :reply("Cow’s well."),
    :reply("Only the Good News, I’m afraid."),
    :reply("I’ve no butter today."),
  ]
  expect strip.panels.last().map(end => (clock(end.time), end.place)) == ("8:10", Place.bakery)
  expect strip.goods.items_at(:carried) == [Item.baker_eggs, :bowl]
  expect strip.grade() == :no_butter and strip.culprits().is_empty()
}

test "the goat gulps the eggs but leaves the bowl, which he can fetch on the spot" {
  errand = in_order([
    :go(:cottage),
    :hand_over(:named(:eggs)),
    hand_bowl,
    :fetch(:named(:bowl)),
    :go(:bakery),
  ])
  strip = send(errand, morning_of(1, 2))
  expect lines_at(strip, "7:15").has(:reply("Gulp."))
    and lines_at(strip, "7:20").has(:reply("Meh."))
  expect absurd_times(strip) == ["7:15", "7:20"]
  [fetch] = strip.panels.filter(panel => panel.card == 4) else panic("the Fetch has not one panel")
  expect (clock(fetch.time), fetch.place) == ("7:20", Place.cottage)
    and strip.results.get(4) == true
  expect strip.goods.spot_of(:baker_eggs) == :inside_goat and strip.goods.spot_of(:bowl) == :carried
  expect strip.goods.loans == [Loan { item: :bowl, lender: :pell }]
}

test "with no place left to look, he doesn't deny having heard of one" {
  fetch = Sketch.card(:fetch(:named(:spectacles)))
  errand = write_out([:card(:go(:cottage)), :card(:ask_news), :try_each([fetch, fetch])])
  lines = send(errand, morning_of(1, 8)).panels.flat_map(script_of)
  expect lines.has(:pim("I’ve no idea where to look for the spectacles."))
}

test "Mrs. Pell thanks him for the butter that she has just lent" {
  give_back: List<Order> = [:go(:cottage), hand_bowl, :borrow(:butter), hand_butter]
  errand = in_order(give_back + [:go(:dairy), :swap(:eggs), :go(:bakery), hand_butter])
  strip = send(errand, morning_of(1, 1))
  expect lines_at(strip, "7:25")
    == [Line.caption("He hands over Mrs. Pell’s butter."), :reply("Back so soon? Thank you.")]
  expect strip.delivery_time() == 7 * 60 + 55 and strip.grade() == :perfect
  expect strip.goods.loans.is_empty()
}

test "whoever lends a thing thanks him for it, and only its owner greets it as their own" {
  (item, lender) = (Item.all[each(0..8)], each(Person.baker, :pell, :quill))
  var morning = morning_of(1, 1)
  morning.troubles.items = [
    (:baker_eggs, :elsewhere),
    (:bowl, :kept_by(:pell)),
    (item, :kept_by(lender)),
  ]
  var outing = Outing(morning)
  outing.walk_to(lender.home, :walked)
  outing.borrow(item, lender)
  expect obey(edit outing, Instruction { card: 1, order: :hand_over(:named(item.kind)) })

  reply: Text = match (lender, item) {
    (:pell, :bowl) => "My bowl! And only a year late."
    (:quill, :goat) => "Bathsheba! You wicked girl."
    (:quill, :spectacles) => "Why, it’s Pim! I took you for the bishop."
    (:quill, :quill_eggs) | (:baker, :baker_eggs) => "Back so soon?"
    else => "Back so soon? Thank you."
  }

  expect outing.panels.last().map(script_of)?.last() == Line.reply(reply)
  expect outing.panels.all(panel => panel.culprit() is none) and outing.goods.loans.is_empty()
}

test "Farmer Dunn's “I swap, for eggs” is a request even once he has some" {
  call_on_both: List<Order> = [:go(:dairy), :swap(:eggs), :go(:cottage), :knock, :go(:dairy)]
  errand = write_out(
    cards(call_on_both) + [
      one_of([:borrow(:butter), :hand_over(:requested), :shrug]),
      :card(:go(:bakery)),
      :card(hand_butter),
    ]
  )
  strip = send(errand, morning_of(1, 1))
  expect lines_at(strip, "7:45") == [
    Line.pim("Please may I borrow—"),
    :reply("I don’t lend. I swap, for eggs."),
    :caption("He searches the basket twice."),
    :pim("No eggs."),
    :pim("Never mind."),
  ]
  expect strip.delivery_time() == 8 * 60 and strip.grade() == :perfect
  expect strip.goods.spot_of(:bowl) == :carried
  expect strip.goods.loans == [Loan { item: :bowl, lender: :pell }]
  expect strip.memory.digest().last().map(fact_text) == "Farmer Dunn said that he wanted the eggs."
}

test "once Farmer Dunn has eggs, his greeting asks for nothing" {
  errand = in_order([:go(:dairy), :swap(:eggs), :knock])
  strip = send(errand, morning_of(1, 1))
  expect lines_at(strip, "7:20") == [Line.pim("Good morning!"), :reply("Morning, lad.")]
  expect strip.memory.last_request() is none
}

test "on round 1's eighth morning, the rumor is of the pond and the request is for spectacles" {
  errand = in_order([:go(:dairy), :ask_news, :go(:parsonage), :knock, :go(:bakery)])
  strip = send(errand, morning_of(1, 8))
  expect lines_at(strip, "7:15").has(:reply("I’m sure I saw the spectacles by the pond."))
  expect lines_at(strip, "7:30")
    .has(:reply("Who’s there? Find my spectacles first, whoever you are."))
}

test "on round 1's fourth morning, Farmer Dunn is back when his note says" {
  errand = write_out([:card(:go(:dairy)), one_of([:knock, :wait]), :card(:go(:bakery))])
  strip = send(errand, morning_of(1, 4))
  expect lines_at(strip, "7:15").has(:pim("“Back at 8:00.”"))
  expect lines_at(strip, "8:00").has(:caption("45 minutes later, Farmer Dunn appears."))
  expect strip.memory.facts.map(fact_text)
    .has("A note said that Farmer Dunn would be back at 8:00.")
}

test "the bird doesn't move in by ten if he's stranded after it" {
  help_first: List<Order> = [:knock, :go(:cottage), :help, :go(:pond)]
  errand = write_out(cards(help_first) + [one_of([:wait, :wait, :go(:green)])])
  strip = send(errand, morning_of(1, 3))
  expect lines_at(strip, "10:05").last() == Line.caption(
    "With no card to go on to, he stays on the green. By 10:05, a bird has moved in."
  )
  expect errand.card(strip.panels.last()?.culprit())?.face == :order(:go(:green))
}

test "a wait that follows a question to the cow is as long as the clocks say" {
  strip = send(write_out([:card(:go(:dairy)), one_of([:borrow(:butter), :wait])]), morning_of(1, 4))
  expect strip.panels[2..4].map(panel => clock(panel.time)) == ["7:15", "8:00"]
  expect script_of(strip.panels[3]) == [Line.caption("45 minutes later, Farmer Dunn appears.")]
}

test "no caption contradicts the clock, on any errand" (draft: Draft) {
  for morning in round_one_mornings { check_clocks(send(draft.errand(), morning)) }
}

test "no caption contradicts the clock, whenever two cards are started" {
  orders: List<Order> = [:go(:green), :knock, :wait, :help, :ask_news, :borrow(:butter)]
  (morning, place) = each((morning_of(1, 3), Place.cottage), (morning_of(1, 4), Place.dairy))

  // Each lap of the bakery takes five minutes.
  for laps in 0..36 {
    arrive = cards(List.filled(laps, Order.go(:bakery)) + [:go(place)])
    for first in orders {
      for second in orders {
        // The second card is a fallback if the first fails, and comes next if it works.
        both = [one_of([first, second]), :card(second)]
        check_clocks(send(write_out(arrive + both), morning))
      }
    }
  }
}

// A reader measures a stretch of time from the clock under the panel before.
fn check_clocks(strip: Strip) {
  for at, panel in strip.panels {
    for line in script_of(panel) {
      :caption(text) = line else continue
      passed = panel.time - strip.panels[at - 1].time
      words = text.replace(",", "").replace(".", "").words().list()
      match words {
        [minutes, "minutes", ..] => expect minutes == "{passed}"
        ["Half", "an", "hour", ..] => expect passed == 30
        _ if text.contains("has struck ten") => expect panel.time >= 10 * 60
        _ if text.contains("By ten") => expect panel.time == 10 * 60
        _ if text.contains("By ") => expect text.contains("By {clock(panel.time)},")
        else =>
          expect not words.any(word => word is "ten" | "hour" | "minutes" or word[0].is_digit())
      }
    }
  }
}

test "the words say just what Pim goes by, on any errand" (draft: Draft) {
  for morning in round_one_mornings { _ = check_words(draft.errand(), morning) }
}

test "the words say just what Pim goes by, at each place on each morning" {
  for morning in round_one_mornings {
    for place in Place.all { _ = check_words(inquiry_at(place), morning) }
  }
}

test "the words and the clocks are as true in any round" (number: RoundNumber, draft: Draft) {
  for morning in Round.of(number).mornings {
    _ = check_words(draft.errand(), morning)
    check_clocks(send(draft.errand(), morning))
  }
}

test "nothing that's said on a dealt morning is belied by its picture, or by what was dealt" {
  set_time_limit(120s)
  for morning in dealt_mornings() {
    for person in Person.all {
      place = morning.troubles.place_of(person, deadline) else continue
      var outing = Outing(morning)
      outing.spend(90)  // Anyone who is coming back has come.
      outing.walk_to(place, :walked)
      for card, order in [Order.knock, :help, :borrow(:butter), :ask_news] {
        _ = obey(edit outing, Instruction { card, order })
      }

      for panel in outing.panels[1..] {
        expect panel.host == person
        for line in script_of(panel) {
          if line is :reply(text) {
            check_reply(text, person, panel, morning.troubles.goods_at_dawn())
          }
        }
      }
    }
  }
}

fn check_reply(text: Str, speaker: Person, panel: Panel, at_dawn: Goods) {
  if text.contains("sheets") { expect (speaker, panel.place) == (:pell, :cottage) }
  if text.contains("cheeses") { expect (speaker, panel.place) == (:dunn, :dairy) }
  if text.contains("bowl comes home") { expect at_dawn.spot_of(:bowl) != :lying(:cottage) }
  in_sight = panel.goods.items_at(:lying(panel.place)) + panel.goods.items_at(:kept_by(speaker))
  match read_reply(text, panel)?.news {
    some(:wants(_, kind)) => {
      expect in_sight.all(item => item.kind != kind)
      if speaker == :quill {
        expect Place.all.any(it => at_dawn.find(kind, :lying(it)) is not none)
      }
    }
    some(:is_at(:thing(kind), place)) =>
      expect in_sight.all(item => item.kind != kind) and place != panel.place
    else => {}
  }
}

test "a rumor of any thing at any place is told as Pim takes it" {
  rumor = Rumor { teller: :pell, kind: Kind.all[each(0..5)], place: Place.all[each(0..6)] }
  var morning = morning_of(1, 1)
  morning.troubles.rumors = [rumor]
  told = check_words(inquiry_at(:cottage), morning)
  expect told.any(fact => fact.news == :is_at(:thing(rumor.kind), rumor.place))
}

test "a request for any thing is made as Pim takes it" {
  kind = Kind.all[each(0..5)]
  var morning = morning_of(1, 1)
  morning.troubles.items = [(:goat, :lying(:green)), (:spectacles, :lying(:pond))]
  morning.troubles.parson_lost = kind
  expect check_words(inquiry_at(:parsonage), morning).any(fact => fact.news == :wants(:quill, kind))
}

test "any note on any door says where its writer is, or when they'll be back" {
  writer = each(Person.pell, :dunn, :quill)
  absences = [Absence.in_town]
    + Place.all.filter(place => place != writer.home).map(place => Absence.over_at(place))
    + List.filled_by(33, at => Absence.back_at(deadline - 5 * at))
  for absence in absences {
    var morning = morning_of(1, 1)
    morning.troubles.absences = [(writer, absence)]
    expect send(inquiry_at(writer.home), morning).panels[2].event == :read_note(absence)
    _ = check_words(inquiry_at(writer.home), morning)
  }
}

// He goes there, hears all that there is to hear, and follows it up.
fn inquiry_at(place: Place) -> Errand {
  orders = [Order.go(place), :knock, :help, :knock, :borrow(:goat), :ask_news]
    + Person.all.map(person => Order.find(person))
    + Kind.all.map(kind => Order.fetch(:named(kind)))
  write_out(stubborn(cards(orders)))
}

// Reads the strip as a player would, by its words and pictures, and never by its events. What that
// teaches has to be all that Pim was told, in the same order. Returns those facts.
fn check_words(errand: Errand, morning: Morning) -> List<Fact> {
  strip = send(errand, morning)
  var told = List<Fact>()
  for panel in strip.panels {
    for line in script_of(panel) {
      match line {
        :reply(text) => if read_reply(text, panel) is some(fact) { told.push(fact) }
        :pim(text) if text.starts_with("“") => if read_note(text, panel, morning) is some(fact) {
          told.push(fact)
        }
        :pim(text) if text.ends_with(" said so.") => expect told.has(read_recollection(text, panel))
        else => {}
      }
    }
  }

  expect told == strip.memory.facts.filter(fact => fact.source != :own_eyes)
  told
}

// These look for a case's own name, so that they share no wording with the script.
fn things_in(text: Str) -> List<Kind> {
  Kind.all.filter(kind => text.lower_ascii().contains(kind.name))
}

fn place_in(text: Str) -> Place {
  [place] = Place.all.filter(it => text.contains(it.name)) else panic("not one place in {text}")
  place
}

fn person_in(text: Str) -> Person {
  [person] = Person.all.filter(it => text.lower_ascii().contains(it.name))
    else panic("not one person in {text}")
  person
}

// Any other reply that names a thing is taken for a rumor or a request.
const remarks: List<Text> = [
  "Go and borrow butter. Do just what the cards say!",
  "Yes. We need butter.",
  "And the butter?",
  "Eggs, lad. Only eggs.",
  "Free eggs! Much obliged.",
  "My bowl! And only a year late.",
]

fn read_reply(text: Str, panel: Panel) -> Fact? {
  if things_in(text).is_empty() or remarks.has(text) or text.starts_with("I’ve no ") { return none }
  [kind] = things_in(text) else panic("more than one thing in {text}")
  speaker = panel.host else panic("nobody is there to say {text}")
  if text.starts_with("I’m sure I saw ") {
    Fact { news: :is_at(:thing(kind), place_in(text)), source: :told_by(speaker) }
  } else {
    Fact { news: :wants(speaker, kind), source: :told_by(speaker) }
  }
}

// Whatever a note says has to come true, whether or not Pim can use it.
fn read_note(text: Str, panel: Panel, morning: Morning) -> Fact? {
  writer = Person.all.first_where(person => person.home == panel.place) else panic("no door")
  if text.starts_with("“Find me ") {
    for time in start_time..=deadline {
      expect morning.troubles.place_of(writer, time) == place_in(text)
    }

    return Fact { news: :is_at(:person(writer), place_in(text)), source: :note_from(writer) }
  }

  is_in_town = text == "“Gone to town all day.”"
  back = if is_in_town { deadline + 1 } else { time_in(text) }
  for time in start_time..=deadline {
    expect morning.troubles.place_of(writer, time)
      == if time >= back { some(panel.place) } else { none }
  }

  if is_in_town { return none }
  Fact { news: :is_due_home(writer, back), source: :note_from(writer) }
}

fn time_in(note: Str) -> Int {
  time = note.strip_prefix("“Back at ")?.strip_suffix(".”") else panic("no time in {note}")
  [hours, minutes] =
    time.split(':').list().filter_map(digits => digits.to_int()) else panic("no time in {note}")
  hours * 60 + minutes
}

// Reads a line such as "The goat? On the green! Farmer Dunn said so.", which he says on arriving.
fn read_recollection(text: Str, panel: Panel) -> Fact {
  (question, some(answer)) = text.cut('?') else panic("no question in {text}")
  (place, some(teller)) = answer.cut('!') else panic("no answer in {text}")
  expect place_in(place) == panel.place
  if things_in(question) is [kind] {
    Fact { news: :is_at(:thing(kind), panel.place), source: :told_by(person_in(teller)) }
  } else {
    expect teller == " The note said so."
    writer = person_in(question)
    Fact { news: :is_at(:person(writer), panel.place), source: :note_from(writer) }
  }
}
