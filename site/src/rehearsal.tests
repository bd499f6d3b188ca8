import test_tabs { css, wait }
import ./player

with test_tabs

test "Wilf tries a trick, and then a row that can't be juggled" {
  tab = player.take_a_seat()
  tab.click("Rehearsal")
  tab.click("Tower")
  expect tab.texts(css(".knob")) == ["7", "5", "3", "1"] and tab.count(css(".object")) == 4
  expect tab.texts(css(".story")) == ["That works! The throws average 4, so it takes 4 objects."]
  tab.type("Throw 1", "6")
  expect tab.texts(css(".placard .throw")) == ["6", "5", "3", "1"]
  expect tab.texts(css(".story"))
    == ["Collision! On beat 7, the shoe and the turnip come down in the same hand."]
}

test "a row has from one to five throws, and from no objects to seven" {
  tab = player.take_a_seat()
  tab.click("Rehearsal")
  for _ in 0..2 { tab.click("Add a throw") }
  expect tab.texts(css(".knob")) == ["4", "4", "1", "3", "3"] and tab.is_disabled("Add a throw")
  for _ in 0..4 { tab.click("Remove a throw") }
  expect tab.texts(css(".knob")) == ["4"] and tab.is_disabled("Remove a throw")
  for height in [0, 7] {
    player.set_arcs(tab, [height])
    wait(6s)
    expect tab.count(css(".object")) == height
  }
}

test "an act waits while the player is at rehearsal" {
  tab = player.take_a_seat()
  tab.click("Start the act")
  tab.click("Rehearsal")
  wait(20s)
  player.choose_ticket(tab, 1)
  expect tab.is_visible("I’ve got it")
}
