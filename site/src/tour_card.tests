import test_tabs { css, wait }
import ./player { beat }
import ./saves
import ./tourist { buttons, peek, standing }

with test_tabs

test "a tour opens in town 1, and every look lasts 47 beats" {
  tab = tourist.set_out()
  tab.set_frame_rate(5)
  expect tab.texts(css(".kicker")) == ["Town 1 of 12 · 3 objects"] and standing(tab) == (1, 3, 0)
  expect tab.texts(css("h2")) == ["Little Fumbling"] and tab.count(css(".object")) == 3
  for button in ["Start the act", peek] {
    tab.click(button)

    // The curtain takes three beats to rise.
    wait(beat * (3 + 47) - 100ms)
    expect tab.count(css(".curtain.down")) == 0 and tab.count(css(".placard, .call")) == 0
    wait(beat)
    expect tab.count(css(".curtain.down")) == 1 and tab.texts(css(".knob")) == ["3", "3", "3"]
  }

  expect standing(tab) == (1, 2, 0)
}

test "an answer has from one throw to seven" {
  tab = tourist.set_out()
  player.skip_to_arcs(tab)
  tourist.set_arcs(tab, [5])
  expect tab.is_disabled("Remove a throw") and tab.is_visible("Your loop: 1 throw")
  for _ in 0..6 { tab.click("Add a throw") }
  expect tab.is_disabled("Add a throw") and tab.texts(css(".knob")).join(" ") == "5 3 3 3 3 3 3"
  expect tab.texts(css(".average")) == ["Your throws average 3 2/7, but 3 objects need 3."]
}

test "her loop written twice, from another throw, wins, and they move as one" {
  tab = tourist.set_out()
  throws = tourist.study(tab)
  twice = throws[1..] + throws + throws[..1]
  tourist.answer(tab, twice)
  expect tab.is_visible("Bravo!") and buttons(tab) == ["Next town"] and standing(tab) == (1, 3, 1)
  expect tab.texts(css(".placard-madame .throw")) == player.written(throws)
  expect tab.texts(css(".placard-wilf .throw")) == player.written(twice)
  for _ in 0..14 {
    wait(beat)
    expect player.poses(tab, "madame") == player.poses(tab, "wilf")
  }

  expect tab.count(css(".cheering")) == 1 and tab.count(css(".thrown-rose")) == 0
}

test "a miss costs a chance and tells her pattern, and there's no second try" {
  tab = tourist.set_out()
  throws = tourist.study(tab)
  tourist.answer(tab, [5, 1, 5])
  expect tab.texts(css(".headline")) == ["Collision!"] and tab.has_text(css(".story"), "On beat 9,")
  expect tab.texts(css(".hint"))
    == ["She threw {player.written(throws).join(" ")}. You called 5 1 5."]
  expect tab.texts(css(".placard-madame .throw")) == player.written(throws)
  expect buttons(tab) == ["Play it again"] and standing(tab) == (1, 2, 0)
  expect tourist.follow(tab) == throws
}

test "a look waits while the player visits other tickets, and so does an act's" {
  tab = player.take_a_seat()
  tab.set_frame_rate(4)
  var as_left = Map<Int, Text?>()
  for ticket in [1, player.tour_ticket] {
    player.choose_ticket(tab, ticket)
    tab.click("Start the act")
    wait(5s)
    tab.click("Pause")
    as_left[ticket] = tab.attribute(css("progress"), "value")
  }

  for button in ["Rehearsal", "Let him juggle"] { tab.click(button) }
  wait(5s)
  tab.click("Pause")
  for ticket, time_left in as_left {
    player.choose_ticket(tab, ticket)
    expect tab.attribute(css("progress"), "value") == time_left
  }

  // Coming back to a lowered curtain shows nothing of her.
  tab.click("I’ve got it")
  for ticket in [1, player.tour_ticket] { player.choose_ticket(tab, ticket) }
  expect tab.count(css(".cast *")) == 0 and standing(tab) == (1, 3, 0)
}

test "on a small phone, ten tickets, seven arcs and two full placards all fit" {
  set_time_limit(120s)
  tab = tourist.come_back_to(saves.last_town)
  tab.resize(340, 600)
  for button in player.to_the_arcs {
    expect not tab.overflows_horizontally(css("html"))
    tab.click(button)
  }

  tourist.set_arcs(tab, [7, 6, 5, 4, 3, 2, 1])
  knobs = tab.bounding_boxes(css(".knob"))
  expect knobs.all(knob => knob.width >= 24.0 and knobs.count(other => knob.overlaps(other)) == 1)
  expect not tab.overflows_horizontally(css("html"))
  tab.click("Send Wilf on")
  wait(1s)
  expect not tab.overflows_horizontally(css("html")) and tab.bounding_box(css(".stage")).y > -1.0
  boards = tab.bounding_boxes(css(".placard rect"))
  throws = tab.bounding_boxes(css(".placard .throw text"))
  expect throws.size == 14 and not boards[0].overlaps(boards[1])
  for place, throw in throws {
    board = boards[place / 7]
    expect board.x < throw.x and throw.x + throw.width < board.x + board.width
    expect throw.height >= 12.0
  }
}
