import random
import test_tabs { BrowserTab, css }
import ./player { choose_ticket, take_a_seat, walk }
import ./rows { name_of }
import ./saves { SavedTour }
import ./tourist { standing }

with test_tabs

// The length of each act's loop, by its ticket.
const beats = [0, 2, 3, 3, 4, 4, 3, 5, 4]

fn her_loop(tab: BrowserTab) -> Text {
  name_of(
    tab.texts(css(".placard-madame .throw")).map(shown => shown.to_int() else panic("it's secret"))
  )
}

fn be_told(tab: BrowserTab) -> Text {
  player.give_up(tab)
  her_loop(tab)
}

// Learns her loop by eye, and answers it from her third throw.
fn win(tab: BrowserTab, act: Int) -> Text {
  throws = player.study(tab, beats[act])
  player.answer(tab, throws[2..] + throws[..2])
  expect tab.is_visible("Bravo!")
  name_of(throws)
}

// What the card says, apart from the objects that are offered.
fn card(tab: BrowserTab) -> Text {
  tab.texts(css(".playbill"))[0].replace(tab.texts(css(".offerings"))[0], "")
}

test "a told loop comes back at the second encore, once, and wins three roses" {
  set_time_limit(120s)
  tab = take_a_seat(ticket: 7)
  (usual, offered) = (card(tab), tab.texts(css(".offerings")))
  told = be_told(tab)
  tab.click("Encore")
  tab.click("Start the act")
  other = player.count_throws(tab, "madame", 5)

  // This round is won after a peek, so that the ticket's third rose is the next round's.
  for button in ["I’ve got it", "Peek (costs a rose)", "I’ve got it"] { tab.click(button) }
  player.answer(tab, other)
  expect name_of(other) != told and player.roses_on_ticket(tab, 7) == 2
  tab.click("Encore")
  expect card(tab) == usual and tab.texts(css(".offerings")) != offered
  expect win(tab, 7) == told and player.roses_on_ticket(tab, 7) == 3
  for _ in 0..2 {
    tab.click("Encore")
    expect win(tab, 7) != told
  }
}

test "two told loops come back in the order in which they were told" {
  tab = take_a_seat(ticket: 7)
  first = be_told(tab)
  tab.click("Encore")
  second = be_told(tab)
  for told in [first, second] {
    tab.click("Encore")
    expect win(tab, 7) == told
  }
}

test "a loop that gets away again comes back again, after the others" {
  tab = take_a_seat(ticket: 7)
  var told = List<Text>()
  for _ in 0..5 {
    told.push(be_told(tab))
    tab.click("Encore")
  }

  expect told[0] != told[1] and told[2..] == told[..3]
}

test "a loop that was missed but never told, or told before a reload, isn't brought back" {
  set_time_limit(120s)
  tab = take_a_seat(ticket: 7)
  var passed = ""
  if each(false, true) {
    passed = be_told(tab)
    tab.reload()
    choose_ticket(tab, 7)
    _ = win(tab, 7)
  } else {
    throws = player.study(tab, 5)
    for button in ["Send Wilf on", "Try again"] { tab.click(button) }
    player.answer(tab, throws)
    passed = her_loop(tab)
  }

  for _ in 0..2 {
    tab.click("Encore")
    expect win(tab, 7) != passed
  }
}

test "neither a ticket nor picking up a round in progress takes a loop off the list" {
  tab = take_a_seat(ticket: 7)
  told = be_told(tab)
  for ticket in [6, 7] { choose_ticket(tab, ticket) }
  waiting = player.study(tab, 5)
  choose_ticket(tab, 6)
  _ = win(tab, 6)
  tab.click("Next act")
  player.answer(tab, waiting)
  expect tab.is_visible("Bravo!") and name_of(waiting) != told
  tab.click("Encore")
  expect win(tab, 7) == told
}

// Chooses an act's ticket until it deals that loop, and is told it. Any other loop is won.
fn be_told_in(tab: BrowserTab, act: Int, wanted: Str) {
  for _ in 0..30 {
    for ticket in [8, act] { choose_ticket(tab, ticket) }
    throws = player.study(tab, beats[act])
    if name_of(throws) == wanted {
      for button in ["Send Wilf on", "Tell me the answer"] { tab.click(button) }
      return
    }

    player.answer(tab, throws)
  }

  panic("it was never dealt")
}

test "\"Next act\" brings back the older of two loops that suit it" {
  set_time_limit(120s)
  tab = take_a_seat()
  be_told_in(tab, 2, "4 4 1")
  be_told_in(tab, 3, "5 3 1")
  choose_ticket(tab, 1)
  _ = win(tab, 1)
  tab.click("Next act")
  expect win(tab, 2) == "4 4 1"
  tab.click("Next act")
  expect win(tab, 3) == "5 3 1"
}

test "a loop waits for an act that allows its heights" {
  set_time_limit(120s)
  tab = take_a_seat()
  be_told_in(tab, 3, "6 1 2")
  choose_ticket(tab, 1)
  _ = win(tab, 1)
  tab.click("Next act")
  expect not win(tab, 2).has('6')
  tab.click("Next act")
  expect win(tab, 3) == "6 1 2"
}

test "a loop that's told again keeps its place, but that verdict doesn't bring it back" {
  set_time_limit(120s)
  tab = take_a_seat()
  for told in ["4 4 1", "5 3 1", "5 2 2", "4 4 1"] { be_told_in(tab, 2, told) }
  for (button, act, told) in [
    ("Encore", 2, "5 3 1"), ("Next act", 3, "4 4 1"), ("Encore", 3, "5 2 2"),
  ] {
    tab.click(button)
    expect win(tab, act) == told
  }
}

// Goes to a saved tour without a reload, which would empty the list.
fn join_tour(tab: BrowserTab, saved: SavedTour) {
  tourist.store(tab, saved)
  choose_ticket(tab, player.tour_ticket)
}

fn miss_town(tab: BrowserTab) -> Text {
  player.miss(tab)
  her_loop(tab)
}

fn win_town(tab: BrowserTab) -> Text {
  tourist.win(tab)
  expect tab.is_visible("Bravo!")
  her_loop(tab)
}

test "an act's loop comes back in a town, and is saved like any other" {
  set_time_limit(120s)
  tab = take_a_seat()
  be_told_in(tab, 2, "5 3 1")
  join_tour(tab, SavedTour { throws: [4, 2] })
  expect win_town(tab) == "4 2"
  tab.click("Next town")
  expect standing(tab) == (2, 3, 1)
  if each(false, true) { tourist.reload(tab) }
  player.skip_to_arcs(tab)
  expect tab.texts(css(".knob")) == ["3", "3", "3"]
  tourist.answer(tab, [3, 1, 5])
  expect tab.is_visible("Bravo!") and standing(tab) == (2, 3, 2)
}

test "a town's loop comes back in an act" {
  tab = take_a_seat()
  join_tour(tab, SavedTour { throws: [4, 4, 1] })
  expect miss_town(tab) == "4 4 1"
  choose_ticket(tab, 1)
  _ = win(tab, 1)
  tab.click("Next act")
  expect win(tab, 2) == "4 4 1"
}

test "a loop that won a town isn't listed" {
  set_time_limit(120s)
  tab = take_a_seat()
  join_tour(tab, SavedTour { throws: [4, 4, 1] })
  expect win_town(tab) == "4 4 1"
  be_told_in(tab, 3, "5 3 1")
  choose_ticket(tab, 1)
  _ = win(tab, 1)
  tab.click("Next act")
  expect win(tab, 2) == "5 3 1"
}

test "\"Play it again\" brings back a loop from elsewhere" {
  tab = take_a_seat(ticket: 1)
  told = be_told(tab)
  join_tour(tab, SavedTour { throws: [4, 4, 1] })
  player.miss(tab)
  tab.click("Play it again")
  expect win_town(tab) == told and standing(tab) == (1, 2, 1)
}

test "a tour's own misses wait for the next tour, and then come back oldest first" {
  set_time_limit(120s)
  tab = tourist.set_out()
  var told = List<Text>()
  for button in ["Play it again", "Play it again", "New tour"] {
    told.push(miss_town(tab))
    tab.click(button)
  }

  expect Set.of(told).size == 3 and standing(tab) == (1, 3, 0)
  for name in told {
    expect win_town(tab) == name
    tab.click("Next town")
  }
}

test "\"New tour\" passes over the loop that its verdict told, even after a visit to an act" {
  tab = take_a_seat()
  join_tour(tab, SavedTour { throws: [4, 4, 1], chances: 1 })
  expect miss_town(tab) == "4 4 1"
  choose_ticket(tab, 1)
  newer = be_told(tab)
  choose_ticket(tab, player.tour_ticket)
  tab.click("New tour")
  expect win_town(tab) == newer
  tab.click("Next town")
  expect win_town(tab) == "4 4 1"
}

// A saved tour in town 7, whose loop would suit act VII.
const seaside = SavedTour {
  town: "herring_sands",
  earlier: List.filled(6, [4, 2]),
  throws: [6, 4, 5, 1, 4],
  objects: 4,
  offerings: ["shoe", "turnip", "teapot", "duck"],
}

// Wins a round of act VII, and says what its encore deals.
fn encore_in_act_seven(tab: BrowserTab) -> Text {
  choose_ticket(tab, 7)
  _ = win(tab, 7)
  tab.click("Encore")
  win(tab, 7)
}

test "of two windows that show a miss, only the one that pressed brings its loop back" {
  set_time_limit(120s)
  first = tourist.come_back_to(seaside)
  second = tourist.set_out()
  player.miss(first)
  expect her_loop(second) == "6 4 5 1 4"
  expect encore_in_act_seven(second) != "6 4 5 1 4"
  expect encore_in_act_seven(first) == "6 4 5 1 4"
}

test "a press on an out-of-date card neither lists a loop nor takes one off the list" {
  set_time_limit(120s)
  begun = SavedTour { ..seaside, throws: [0, 7, 5, 1, 7], progress: "begun" }
  tab = tourist.come_back_to(begun)
  tourist.store(tab, SavedTour { ..begun, chances: 2, progress: "missed" }, is_heard: false)
  tab.click("Send Wilf on")
  choose_ticket(tab, 7)
  told = be_told(tab)
  choose_ticket(tab, player.tour_ticket)
  replayed = SavedTour {
    ..seaside,
    chances: 2,
    earlier: begun.earlier + [begun.throws],
    throws: [5, 3, 5, 5, 2],
  }

  tourist.store(tab, replayed, is_heard: false)
  tab.click("Play it again")
  expect standing(tab) == (7, 2, 6) and tourist.is_stored(tab, replayed)
  choose_ticket(tab, 1)
  expect encore_in_act_seven(tab) == told
}

test "a loop that's brought back waits through a visit to Rehearsal by the arrow keys" {
  set_time_limit(120s)
  tab = take_a_seat(ticket: 7)
  told = be_told(tab)
  tab.click("Encore")
  _ = win(tab, 7)
  tab.click("Encore")
  walk(tab, 7, player.rehearsal_ticket)
  walk(tab, player.rehearsal_ticket, 7)
  expect win(tab, 7) == told and tab.is_visible("You win 3 roses.")
  tab.click("Encore")
  expect win(tab, 7) != told
}

test "\"Next act\" picks up a brought-back loop that was never started, and takes no other" {
  set_time_limit(120s)
  tab = take_a_seat()
  be_told_in(tab, 2, "4 4 1")
  be_told_in(tab, 3, "5 3 1")
  for _ in 0..2 {
    choose_ticket(tab, 1)
    _ = win(tab, 1)
    tab.click("Next act")
  }

  expect win(tab, 2) == "4 4 1"
  tab.click("Next act")
  expect win(tab, 3) == "5 3 1"
}

test "every brought-back loop is there to play, whichever tickets come first" {
  set_time_limit(120s)
  tab = take_a_seat()
  var rng = random.new(each(1..=3)), owed = Map<Int, Text>()
  for act in [4, 5, 7] {
    choose_ticket(tab, act)
    owed[act] = be_told(tab)
    tab.click("Encore")
    _ = win(tab, act)
    tab.click("Encore")
  }

  var here = 7
  for _ in 0..8 {
    there = 1 + rng.below(player.tour_ticket)
    if rng.chance(0.5) { walk(tab, here, there) } else { choose_ticket(tab, there) }
    here = there
  }

  for act, told in owed {
    if not owed.has(act - 1) and rng.chance(0.5) {
      choose_ticket(tab, act - 1)
      _ = win(tab, act - 1)
      tab.click("Next act")
    } else {
      choose_ticket(tab, act)
    }

    expect win(tab, act) == told and tab.is_visible("You win 3 roses.")
  }
}

test "an unstarted round waits just if its loop was brought back, and a reload loses it" {
  (is_brought_back, reloads) = each((true, false), (true, true), (false, false))
  tab = take_a_seat(ticket: 7)
  _ = if is_brought_back { be_told(tab) } else { win(tab, 7) }
  tab.click("Encore")
  _ = win(tab, 7)
  tab.click("Encore")
  offered = tab.texts(css(".offerings"))
  choose_ticket(tab, 8)
  if reloads { tab.reload() }
  choose_ticket(tab, 7)
  expect (tab.texts(css(".offerings")) == offered) == (is_brought_back and not reloads)
}
