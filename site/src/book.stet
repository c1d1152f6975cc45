// The comic book: the open round, the errand that Pim was last sent into it with, what came of it,
// and the open page.
import ./desk { Version }
import ./progress
import ./rules/records { Win }
import ./rules/rounds { Round, RoundNumber }
import ./rules/strip { Strip, send }

pub type Leaf = village | morning(Int) | account

// This starts from what's saved, but doesn't follow other tabs.
pub var round_number: RoundNumber = progress.last_chosen
pub live round = Round.of(@round_number)

pub var leaf = Leaf.village
var sent_version: Version? = none
pub live sent = @sent_version?.errand

// This changes with each sending, so that the strip is laid out afresh even if it's the same.
pub var edition = 0

pub live strips: List<Strip> = if @sent is some(errand) {
  @round.mornings.map(morning => send(errand, morning))
} else {
  []
}

pub live is_out_of_date = @sent is some(errand) and not errand.is_same_as(desk.errand)

// The open strip, for as long as the cards on the desk are the ones that it came from.
pub live marked_strip: Strip? = if @leaf is :morning(index) and not @is_out_of_date {
  @strips.get(index)
} else {
  none
}

// Whether the card that Pim had under this id is on the desk. An errand that has been written
// again just as it was counts as the same cards, as it does for the marks.
pub fn can_find(id: Int) -> Bool {
  @sent_version is some(version) and (not @is_out_of_date or desk.still_has(version, id))
}

pub fn turn_to(wanted: Leaf) { @leaf = wanted }

// Turns to a page from somewhere that may be far from its top.
pub fn jump_to(wanted: Leaf) {
  @leaf = wanted
  Window.scroll_to("book")
}

pub fn open_round(number: RoundNumber) {
  if number == @round_number { return }
  @round_number = number
  @sent_version = none
  progress.note_choice(number)
}

pub fn send_out() {
  @sent_version = desk.version
  @edition += 1
  progress.note_sending(Win.of(@round, desk.errand))
  jump_to(if @leaf == :village { :morning(0) } else { @leaf })
}
