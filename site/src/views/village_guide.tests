import test_tabs { css, open_tab }
import ../rules/village { Place }

// A neighbor trades wherever they're found, as Farmer Dunn does by the pond in round 42, morning 8.
test "the village page ties nobody's trade to a place" with test_tabs {
  habits = open_tab("/").texts(css(".guide dd"))
  for habit in habits {
    expect Place.all.filter(place => habit.contains(place.name)).is_empty()
  }

  expect habits[2] == "Lends nothing, but swaps his butter for eggs."
}
