// Pausing: what it holds still, and what ends it.
import test_tabs { BrowserTab, css, open_blank_tab, wait }
import ./player
import ./saves { SavedTour }
import ./tourist

with test_tabs

fn is_pause_on(tab: BrowserTab) -> Bool { tab.attribute("Pause", "aria-pressed") == "true" }

// The jugglers whose objects move in the next five seconds.
fn who_moves(tab: BrowserTab) -> List<Text> {
  artists: List<Text> = ["madame", "wilf"]
  before = Map.of(artists, artist => (artist, player.poses(tab, artist)))
  wait(5s)
  artists.filter(artist => before.get(artist) != player.poses(tab, artist))
}

test "a pause holds everything still, until the next performance starts" {
  tab = player.take_a_seat()
  tab.click("Pause")
  level = player.level_of(tab, "madame", 0)
  wait(1s)
  expect player.level_of(tab, "madame", 0) == level
  expect player.study(tab, 2).sum() == 6
}

// A test's browser skips CSS animations, so this looks for the class that stops them.
test "a pause stills the curtain, the roses and the audience too" {
  tab = player.take_a_seat()
  player.answer(tab, player.study(tab, 2))
  for is_paused in [true, false] {
    tab.click("Pause")
    for scenery in ["curtain", "thrown-rose", "spectator"] {
      expect (tab.count(css(".stage.paused .{scenery}")) > 0) == is_paused
    }
  }
}

test "the page opens paused for someone who wants less motion" {
  tab = open_blank_tab()
  tab.set_reduced_motion(true)
  tab.visit("/")
  expect is_pause_on(tab)
}

test "with reduced motion, a row that's typed in Rehearsal waits for \"Let him juggle\"" {
  tab = open_blank_tab()
  tab.set_reduced_motion(true)
  tab.visit("/")
  tab.set_frame_rate(10)
  tab.click("Rehearsal")
  tab.focus("Throw 1")
  for key in ["5", "3", "1"] { tab.press(key) }
  expect is_pause_on(tab) and who_moves(tab) == []
  expect tab.texts(css(".knob")) == ["5", "3", "1"]
  expect tab.texts(css(".placard .throw")) == ["5", "3", "1"]
  expect [5, 3, 1].all(height => tab.count(css(".flight.height-{height}")) == 4)
  expect tab.texts(css(".story")) == ["That works! The throws average 3, so it takes 3 objects."]
  tab.click("Let him juggle")
  expect not is_pause_on(tab) and not tab.is_visible("Let him juggle")
  expect player.count_throws(tab, "wilf", 3, lead_in: 2) == [5, 3, 1]
}

test "a trick, a throw more or fewer and a dragged arc all leave Rehearsal paused" {
  tab = player.take_a_seat()
  for button in ["Rehearsal", "Shower"] { tab.click(button) }
  expect player.count_throws(tab, "wilf", 2, lead_in: 2) == [5, 1]
  for button in ["Pause", "Tower", "Add a throw", "Remove a throw"] {
    tab.click(button)
    expect is_pause_on(tab)
  }

  box = tab.bounding_box("Throw 1")
  rung = box.height / 8.0
  tab.point_at("Throw 1", box.width / 2.0, rung * 0.5)
  tab.pointer_down()
  tab.point_at("Throw 1", box.width / 2.0, rung * 1.5)
  tab.pointer_up()
  expect is_pause_on(tab) and tab.texts(css(".knob")) == ["6", "5", "3", "1"]
  expect tab.texts(css(".story"))
    == ["Collision! On beat 7, the shoe and the turnip come down in the same hand."]
}

test "Wilf starts a row from its beginning, if it was set while he was paused in another" {
  tab = player.take_a_seat()
  tab.click("Rehearsal")
  wait(player.beat * 7)
  for button in ["Pause", "Tower"] { tab.click(button) }
  expect who_moves(tab) == []
  tab.click(each("Pause", "Let him juggle"))
  expect player.count_throws(tab, "wilf", 4, lead_in: 2) == [7, 5, 3, 1]
}

const ends_a_pause: List<Text> = [
  "Pause",
  "Start the act",
  "Peek (costs a rose)",
  "Peek",
  "Peek (costs a chance)",
  "Send Wilf on",
  "Let him juggle",
]

type Card = introduction | watching | recall | last_rose | missed | told | won | review | rehearsal

// Opens the page afresh, plays as far as the card, and pauses there.
fn pause_at(tab: BrowserTab, card: Card) {
  tab.store(:local, "roses", none)
  tab.reload()
  if card == :review { player.choose_ticket(tab, 8) }
  buttons: List<Text> = match card {
    :introduction => []
    :watching => ["Start the act"]
    :recall | :won => player.to_the_arcs
    :missed => player.to_a_miss
    :last_rose => player.to_a_miss + ["Try again", "Send Wilf on", "Try again"]
    :told | :review => player.to_the_answer
    :rehearsal => ["Rehearsal"]
  }

  for button in buttons { tab.click(button) }
  if card == :won {
    // The first act has just these two loops.
    player.answer(tab, [4, 2])
    if tab.is_visible("Try again") {
      tab.click("Try again")
      player.answer(tab, [5, 1])
    }
  }

  tab.click("Pause")
  if card == :review { tab.click("Read the review") }

  // Let the card's buttons settle.
  wait(1s)
}

test "sending Wilf on or taking a peek ends a pause, and whoever is on stage moves" {
  tab = player.take_a_seat()
  pause_at(tab, :recall)
  (button, moving) = each(("Send Wilf on", "madame wilf"), ("Peek (costs a rose)", "madame"))
  tab.click(button)
  expect not is_pause_on(tab) and who_moves(tab).join(" ") == moving
}

test "a right answer ends a pause too, even if it's sent with Enter" {
  tab = player.take_a_seat()
  player.set_arcs(tab, player.study(tab, 2))
  tab.click("Pause")
  wait(1s)
  tab.press_in("Throw 1", "enter")
  expect tab.is_visible("Bravo!")
  expect not is_pause_on(tab) and who_moves(tab) == ["madame", "wilf"]
}

test "a pause outlasts each way on from a verdict, and the tickets after it" {
  (card, button) = each(
    (Card.won, "Encore"),
    (Card.won, "Next act"),
    (Card.missed, "Try again"),
    (Card.missed, "Tell me the answer"),
  )
  tab = player.take_a_seat()
  pause_at(tab, card)
  tab.click(button)

  // After "Try again", the cast is taken off behind the curtain.
  if button == "Try again" { wait(1s) }
  expect is_pause_on(tab) and who_moves(tab) == []
  for ticket in [4, player.rehearsal_ticket, 1] {
    player.choose_ticket(tab, ticket)
    expect is_pause_on(tab) and who_moves(tab) == []
  }
}

test "a pause outlasts coming back to a round in progress" {
  tab = player.take_a_seat()
  pause_at(tab, each(Card.watching, Card.recall, Card.missed))
  for ticket in [2, 1] { player.choose_ticket(tab, ticket) }
  expect is_pause_on(tab) and who_moves(tab) == []
}

// Whatever can be pressed. It's read off the screen, so as to take in a button that's added later.
fn buttons_on(tab: BrowserTab) -> List<Text> {
  labels: List<Text> = tab.screen().split('[').list()[1..].map(rest => rest.cut(']').0)
  labels.filter(label => not label.ends_with(", disabled")).map(label => label.replace(", on", ""))
}

test "on every card, each button ends a pause just if it's one of those that should" {
  set_time_limit(120s)
  card = each(Card.all)
  tab = player.take_a_seat()
  tab.set_frame_rate(2)
  pause_at(tab, card)

  // The band needs Chromium, where this would take minutes, so it's left to the next test.
  buttons = buttons_on(tab).filter(button => button != "Play a note for each throw")
  expect not buttons.is_empty()
  for button in buttons {
    pause_at(tab, card)
    tab.click(button)
    wait(1s)
    expect (button, is_pause_on(tab)) == (button, not ends_a_pause.has(button))
  }
}

test "on every card of the Tour, only a look or sending Wilf on ends a pause" {
  set_time_limit(120s)
  (progress, chances, is_peeking) = each(
    ("ready", 3, false),
    ("begun", 3, true),
    ("begun", 3, false),
    ("won", 3, false),
    ("missed", 2, false),
    ("missed", 0, false),
  )
  saved = SavedTour { progress, chances, answer: if progress == "won" { [5, 1] } else { [4, 2] } }
  tab = tourist.come_back_to(saved)
  tab.set_frame_rate(2)
  if is_peeking { tab.click(tourist.peek) }
  wait(1s)

  // The switches and the ten tickets come first.
  buttons = buttons_on(tab)[13..]
  expect buttons.size == tab.count(css(".playbill button"))
  for button in buttons {
    tourist.store(tab, saved)
    tourist.reload(tab)
    if is_peeking { tab.click(tourist.peek) }
    tab.click("Pause")
    tab.click(button)
    wait(1s)
    expect (button, is_pause_on(tab)) == (button, not ends_a_pause.has(button))
  }
}

test "the other switches leave a pause on, whichever way they're thrown" {
  switch = each("Slow motion", "Play a note for each throw")
  tab = player.take_a_seat()
  for button in ["Pause", switch, switch] {
    tab.click(button)
    expect is_pause_on(tab) and who_moves(tab) == []
  }
}

test "on every card, a pause outlasts the arcs, other keys, time and a hidden tab" {
  set_time_limit(120s)
  tab = player.take_a_seat()
  tab.set_frame_rate(2)
  pause_at(tab, each(Card.all))
  for arc in 1..=tab.count(css(".arc")) {
    for key in ["up", "down", "6"] { tab.press_in("Throw {arc}", key) }
    expect is_pause_on(tab)
  }

  for key in ["escape", "tab", "left", "right"] { tab.press(key) }
  tab.hide()
  wait(1m)
  tab.show()
  wait(1m)
  expect is_pause_on(tab)
}
