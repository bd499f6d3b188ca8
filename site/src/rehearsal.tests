import test_tabs { BrowserTab, css, wait }
import ./player

with test_tabs

test "Wilf tries a trick, and then a row that can't be juggled" {
  tab = player.take_a_seat()
  tab.click("Rehearsal")
  tab.click("Tower")
  expect tab.texts(css(".knob")) == ["7", "5", "3", "1"] and tab.count(css(".object")) == 4
  expect tab.texts(css(".story")) == ["That works! The throws average 4, so it takes 4 objects."]
  tab.type("Throw 1", "6")
  expect tab.texts(css(".placard .throw")) == ["6", "5", "3", "1"]
  expect tab.texts(css(".story"))
    == ["Collision! On beat 7, the shoe and the turnip come down in the same hand."]
}

test "README.md's example runs as shown" {
  tab = player.take_a_seat(ticket: player.rehearsal_ticket)
  tab.click("Throw 1")
  for key in ["5", "3", "1"] { tab.press(key) }
  expect tab.texts(css(".story")) == ["That works! The throws average 3, so it takes 3 objects."]
  for key in ["4", "3", "2"] { tab.press(key) }
  expect tab.texts(css(".story"))
    == ["Collision! On beat 5, the shoe, the turnip and the teapot come down in the same hand."]
}

test "a collision of three objects, or of five, names them all" {
  tab = player.take_a_seat()
  tab.click("Rehearsal")
  player.set_arcs(tab, [4, 3, 2])
  expect tab.texts(css(".story"))
    == ["Collision! On beat 5, the shoe, the turnip and the teapot come down in the same hand."]
  for _ in 0..2 { tab.click("Add a throw") }
  player.set_arcs(tab, [7, 6, 5, 4, 3])
  expect tab.texts(css(".story")) == [
    "Collision! On beat 8, the shoe, the turnip, the teapot, the herring and the rubber duck come down in the same hand.",
  ]
}

test "a row has from one to five throws, and from no objects to seven" {
  tab = player.take_a_seat()
  tab.click("Rehearsal")
  for _ in 0..2 { tab.click("Add a throw") }
  expect tab.texts(css(".knob")) == ["4", "4", "1", "3", "3"] and tab.is_disabled("Add a throw")
  for _ in 0..4 { tab.click("Remove a throw") }
  expect tab.texts(css(".knob")) == ["4"] and tab.is_disabled("Remove a throw")
  for height in [0, 7] {
    player.set_arcs(tab, [height])
    wait(6s)
    expect tab.count(css(".object")) == height
  }
}

test "an act waits while the player is at rehearsal" {
  tab = player.take_a_seat()
  tab.click("Start the act")
  tab.click("Rehearsal")
  wait(20s)
  player.choose_ticket(tab, 1)
  expect tab.is_visible("I’ve got it")
}

test "an average that isn't whole is rounded up to count his objects" {
  tab = player.take_a_seat()
  tab.click("Rehearsal")
  player.set_arcs(tab, [4, 3, 3])
  expect tab.count(css(".object")) == 4
  player.set_arcs(tab, [1, 0, 0])
  expect tab.count(css(".object")) == 1
  expect tab.texts(css(".story"))
    == ["Dropped! On beat 2 his hand is resting, so he drops the shoe."]
}

test "he rehearses with the curtain up, and the act's curtain is still down afterward" {
  tab = player.take_a_seat()
  player.skip_to_arcs(tab)
  for button in ["Rehearsal", "Cascade"] { tab.click(button) }
  expect tab.count(css(".curtain.down")) == 0 and tab.count(css(".juggler-madame")) == 0
  expect player.count_throws(tab, "wilf", 2) == [3, 3]
  player.choose_ticket(tab, 1)
  expect tab.count(css(".curtain.down")) == 1
}

// The row on the arcs, and the tricks that are marked as pressed.
fn row_and_tricks(tab: BrowserTab) -> (Text, List<Text>) {
  (tab.texts(css(".knob")).join(" "), tab.texts(css(".tricks [aria-pressed=true]")))
}

test "a trick is marked just while the row is written as it is, and the row waits until a reload" {
  tab = player.take_a_seat(ticket: player.rehearsal_ticket)
  expect row_and_tricks(tab) == ("4 4 1", ["Half box"])
  player.set_arcs(tab, [4, 1, 4])
  expect tab.texts(css(".story")) == ["That works! The throws average 3, so it takes 3 objects."]
  expect row_and_tricks(tab) == ("4 1 4", [])
  tab.click("Remove a throw")
  player.set_arcs(tab, [5, 1])
  expect row_and_tricks(tab) == ("5 1", ["Shower"])
  for ticket in [3, player.tour_ticket, player.rehearsal_ticket] {
    player.choose_ticket(tab, ticket)
  }

  expect row_and_tricks(tab) == ("5 1", ["Shower"])
  tab.reload()
  tab.click("Rehearsal")
  expect row_and_tricks(tab) == ("4 4 1", ["Half box"])
}
