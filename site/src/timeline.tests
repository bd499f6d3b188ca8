import test_tabs { css }
import ./player

test "the chart shows where Wilf's throws land, and where they fail" with test_tabs {
  tab = player.take_a_seat()
  _ = player.study(tab, 2)
  player.answer(tab, [5, 0])

  // His three objects go up on beats 1, 3 and 5, and come down on rests.
  expect tab.count(css(".flight")) == 3 and tab.count(css(".flight.height-5")) == 3
  expect tab.attribute(css(".flight:last-of-type"), "d") == "M 112 0 q 70 -100 140 0"
  beats = List.filled_by(12, beat => beat + 1)
  expect beats.filter(beat => tab.count(css(".beat-{beat} .fall")) == 1) == [6, 8, 10]
  expect beats.filter(beat => tab.count(css(".beat-{beat} .gap")) == 1) == [7, 9, 11]
}

test "the trouble is always on the chart" (row: Row, object_count: Height) {
  performer = Performer(row, object_count)
  beat = performer.trouble?.beat() else 0
  expect first_shown(performer) <= beat < first_shown(performer) + beats_shown
}
