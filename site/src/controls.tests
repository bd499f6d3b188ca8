import test_tabs { css, wait }
import ./player
import ./tourist

with test_tabs

test "slow motion holds the curtain up for longer" {
  tab = player.take_a_seat()
  tab.click("Slow motion")
  tab.click("Start the act")
  wait(27s)
  expect tab.count(css(".curtain.down")) == 0
  wait(1s)
  expect tab.count(css(".curtain.down")) == 1
}

test "slow motion makes a town's look longer too, and costs no chance" {
  tab = tourist.set_out()
  tab.click("Slow motion")
  tab.click("Start the act")
  wait(54s)
  expect tab.count(css(".curtain.down")) == 0
  wait(2s)
  expect tab.count(css(".curtain.down")) == 1 and tourist.standing(tab) == (1, 3, 0)
}

test "a round can be played with the band" {
  tab = player.take_a_seat()
  tab.click("Play a note for each throw")
  player.answer(tab, player.study(tab, 2))
  expect tab.is_visible("Bravo!")
}
