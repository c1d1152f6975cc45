import ../rules/mornings { mornings }
import ../rules/samples { Sketch, bakers_errand, first_draft, write_out }
import ../rules/strip { send }

test "the second morning is told as it happened" {
  scripts = send(first_draft, mornings[1]).panels.map(script_of)
  expect scripts[1..4].map(lines => lines[0]) == [
    Line.caption("Off to Mrs. Pell’s cottage."),
    :caption("The goat accepts the blue bowl."),
    :caption("He asks the door."),
  ]
}

test "the reader is told the rumor, the note and the request that Pim goes by" {
  lines = send(bakers_errand, mornings[9]).panels.flat_map(script_of)
  expect lines.has(:reply("I’m sure I saw the goat on the green."))
  expect lines.has(:pim("“Find me by the pond.”"))
  expect lines.has(:pim("Parson Quill? By the pond! The note said so."))
  expect lines.has(:reply("Ask me nothing until my goat is found."))
  expect lines.has(:pim("The goat? On the green! Farmer Dunn said so."))
}

test "with no place left to look, he doesn't deny having heard of one" {
  fetch = Sketch.card(:fetch(:named(:spectacles)))
  errand = write_out([:card(:go(:cottage)), :card(:ask_news), :try_each([fetch, fetch])])
  lines = send(errand, mornings[7]).panels.flat_map(script_of)
  expect lines.has(:pim("I’ve no idea where to look for the spectacles."))
}
