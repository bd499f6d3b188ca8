import test_tabs { css, open_blank_tab, wait }
import ./player

with test_tabs

test "a pause holds everything still, until the next performance starts" {
  tab = player.take_a_seat()
  tab.click("Pause")
  level = player.level_of(tab, "madame", 0)
  wait(1s)
  expect player.level_of(tab, "madame", 0) == level
  expect player.study(tab, 2).sum() == 6
}

test "slow motion holds the curtain up for longer" {
  tab = player.take_a_seat()
  tab.click("Slow motion")
  tab.click("Start the act")
  wait(27s)
  expect tab.count(css(".curtain.down")) == 0
  wait(1s)
  expect tab.count(css(".curtain.down")) == 1
}

test "a round can be played with the band" {
  tab = player.take_a_seat()
  tab.click("Play a note for each throw")
  player.answer(tab, player.study(tab, 2))
  expect tab.is_visible("Bravo!")
}

test "the page opens paused for someone who wants less motion" {
  tab = open_blank_tab()
  tab.set_reduced_motion(true)
  tab.visit("/")
  expect tab.attribute("Pause", "aria-pressed") == "true"
}
