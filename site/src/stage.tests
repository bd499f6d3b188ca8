import test_tabs { css, wait }
import ./player

with test_tabs

test "a throw peaks on the line that has its number, and leaves a trail of that color" {
  height = each(2, 5, 7)
  tab = player.take_a_seat()
  tab.set_frame_rate(25)
  tab.click("Rehearsal")
  tab.click("Cascade")
  player.set_arcs(tab, [height])
  var peak = 700.0
  for _ in 0..100 {
    wait(40ms)
    peak = min(peak, player.level_of(tab, "wilf", 0))
  }

  line = css(".height-line.height-{height}", showing: "{height}")
  expect tab.attribute(line, "transform") == "translate(0 {peak.round()})"
  expect tab.count(css(".trail")) > 0 and tab.count(css(".trail:not(.height-{height})")) == 0
}

test "nothing of the act shows while the curtain is down" {
  tab = player.take_a_seat()
  tab.click("Start the act")
  wait(3s)
  expect tab.is_visible(css(".call")) and tab.is_visible(css(".object"))
  tab.click("I’ve got it")
  wait(1s)
  expect not tab.is_visible(css(".call")) and not tab.is_visible(css(".object"))
}
