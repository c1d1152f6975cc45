import ./helpers { morning_of }

test "someone who is back at eight is there on the stroke, and not before" {
  expect morning_of(1, 4).troubles.place_of(:dunn, 8 * 60 - 1) is none
  expect morning_of(1, 4).troubles.place_of(:dunn, 8 * 60) == Place.dairy
}
