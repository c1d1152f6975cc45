import ./helpers { morning_of }

const goat_morning = morning_of(1, 6)

test "he doesn't know where the goat is until he comes upon her" {
  var outing = Outing(goat_morning)
  outing.walk_to(:cottage, :walked)
  expect outing.memory.lead_to(:thing(:goat)) is none
  outing.walk_to(:dairy, :walked)
  expect outing.memory.lead_to(:thing(:goat))?.place == Place.dairy
  expect outing.panels.map(panel => panel.time) == [420, 430, 440]
}

test "when the goat eats the butter, the card that took her along is to blame" {
  var outing = Outing(goat_morning)
  outing.take_up(1)
  outing.move(:goat, :carried)
  outing.take_up(2)
  outing.borrow(:quill_butter, :quill)
  outing.take_up(3)
  outing.walk_to(:green, :walked)
  expect outing.goods.spot_of(:quill_butter) == :inside_goat
  expect outing.panels.filter_map(panel => panel.culprit()) == [1]
}
