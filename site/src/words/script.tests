import ../rules/mornings { mornings }
import ../rules/samples { bakers_errand, first_draft }
import ../rules/strip { send }

test "the second morning is told as it happened" {
  scripts = send(first_draft, mornings[1]).panels.map(script_of)
  expect scripts[1..4].map(lines => lines[0]) == [
    Line.caption("Off to Mrs. Pell’s cottage."),
    :caption("The goat accepts the blue bowl."),
    :caption("He asks the door."),
  ]
}

test "the reader is told the rumor, the note and the request that Pim goes by" {
  lines = send(bakers_errand, mornings[9]).panels.flat_map(script_of)
  expect lines.has(:reply("I’m sure I saw the goat on the green."))
  expect lines.has(:pim("“Find me by the pond.”"))
  expect lines.has(:pim("Parson Quill? By the pond! The note said so."))
  expect lines.has(:reply("Ask me nothing until my goat is found."))
  expect lines.has(:pim("The goat? On the green! Farmer Dunn said so."))
}
