import ../rules/mornings { mornings }
import ../rules/samples { first_draft }
import ../rules/strip { send }

test "the second morning is told as it happened" {
  scripts = send(first_draft, mornings[1]).panels.map(script_of)
  expect scripts[1..4].map(lines => lines[0]) == [
    Line.caption("Off to Mrs. Pell’s cottage."),
    :caption("The goat accepts the blue bowl."),
    :caption("He asks the door."),
  ]
}
