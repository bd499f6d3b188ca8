import test_tabs { BrowserTab, css, wait }
import ./player
import ./saves
import ./tourist

with test_tabs

// The height whose color each throw on the placard has.
fn placard_colors(tab: BrowserTab, artist: Str) -> List<Int> {
  throws = ".placard-{artist} .throw"
  List.filled_by(tab.count(css(throws)), place => {
    [0, 1, 2, 3, 4, 5, 6, 7].first_where(
      height => tab.count(css("{throws}:nth-of-type({place + 1}).height-{height}")) == 1
    ) else panic("it has no color")
  })
}

test "a throw peaks on the line that has its number, and leaves a trail of that color" {
  height = each(2, 5, 7)
  tab = player.take_a_seat()
  tab.set_frame_rate(25)
  tab.click("Rehearsal")
  tab.click("Cascade")
  player.set_arcs(tab, [height])
  var peak = 700.0
  for _ in 0..100 {
    wait(40ms)
    peak = min(peak, player.level_of(tab, "wilf", 0))
  }

  line = css(".height-line.height-{height}", showing: "{height}")
  expect tab.attribute(line, "transform") == "translate(0 {peak.round()})"
  expect tab.count(css(".trail")) > 0 and tab.count(css(".trail:not(.height-{height})")) == 0
}

test "nothing of the act shows while the curtain is down" {
  tab = player.take_a_seat()
  tab.click("Start the act")
  wait(3s)
  expect tab.is_visible(css(".call")) and tab.is_visible(css(".object"))
  tab.click("I’ve got it")
  wait(1s)
  expect not tab.is_visible(css(".call")) and not tab.is_visible(css(".object"))
}

test "a miss gives no more help than the act does, until the round is over" {
  (ticket, beats, objects, trails) = each((2, 3, 3, 3), (7, 5, 4, 4), (6, 3, 3, 0), (8, 4, 5, 0))
  tab = player.take_a_seat(ticket: ticket)
  throws = player.study(tab, beats)
  tab.set_frame_rate(4)
  tab.click("Send Wilf on")
  wait(7s)
  expect tab.texts(css(".placard-madame .throw")).join("") == "?".repeat(beats)
  expect placard_colors(tab, "madame") == List.filled(beats, 0)
  expect tab.count(css(".juggler-madame .trail")) == trails and tab.count(css(".call")) == 0
  expect not tab.has_text(css("main"), "She threw")

  // Wilf's throws are the player's own, and so are no secret.
  expect placard_colors(tab, "wilf") == List.filled(beats, objects)
  expect tab.count(css(".juggler-wilf .trail")) == objects

  tab.click("Tell me the answer")
  expect tab.texts(css(".placard-madame .throw")) == player.written(throws)
  expect placard_colors(tab, "madame") == throws
  expect tab.count(css(".juggler-madame .trail")) == objects
  expect tab.has_text(css("main"), "She threw")
}

test "her numbers stay secret while the curtain falls on a miss" {
  tab = player.take_a_seat(ticket: 6)
  player.miss(tab)
  wait(7s)
  tab.click("Try again")
  expect tab.texts(css(".placard-madame .throw")) == ["?", "?", "?"]
  expect tab.count(css(".juggler-madame .trail")) == 0
}

test "town 12 gives no help in a look, but its miss shows her trails and her numbers" {
  empty_hand = "An empty hand, at her hip"
  first_town = tourist.set_out()
  first_town.click("Start the act")
  expect first_town.is_visible("A quick pass across") and not first_town.is_visible(empty_hand)
  first_town.close()

  tab = tourist.come_back_to(saves.last_town)
  tab.click("Start the act")
  wait(7s)
  expect tab.count(css(".trail")) == 0 and tab.is_visible(empty_hand)
  for button in ["I’ve got it", "Add a throw"] { tab.click(button) }
  expect tab.texts(css(".knob")) == ["5", "5", "5", "5"]
  tab.click("Send Wilf on")
  expect tab.texts(css(".headline")) == ["A fine trick, but not hers"]
  expect tab.texts(css(".hint")) == ["She threw 7 7 7 7 7 0 0. You called 5 5 5 5."]
  expect tourist.standing(tab) == (12, 1, 11)
  wait(7s)
  expect tab.count(css(".juggler-madame .trail")) == 5 and tab.count(css(".cheering")) == 0
  expect tab.texts(css(".placard-madame .throw")).join(" ") == "7 7 7 7 7 0 0"
  expect placard_colors(tab, "madame") == [7, 7, 7, 7, 7, 0, 0]
}

test "a placard lights the throw that's being made" {
  tab = player.take_a_seat(ticket: 2)
  player.miss(tab)
  wait(player.beat * 2 + 300ms)
  expect tab.count(css(".lit")) == 0
  for place in [1, 2, 3, 1] {
    wait(player.beat)
    expect tab.count(css(".lit")) == 2 and tab.count(css(".lit:nth-of-type({place})")) == 2
  }
}

test "after a miss both play on until the player is ready, and a peek shows her alone" {
  tab = player.take_a_seat()
  tab.set_frame_rate(4)
  player.miss(tab)
  wait(20s)
  expect tab.count(css(".juggler")) == 2 and tab.count(css(".curtain.down")) == 0
  tab.click("Try again")
  tab.click("Peek (costs a rose)")
  expect tab.count(css(".juggler")) == 1 and tab.is_visible(css(".juggler-madame"))
}

test "coming back from rehearsal to a lowered curtain gives no free peek" {
  tab = player.take_a_seat()
  _ = player.study(tab, 2)
  tab.click("Rehearsal")
  player.choose_ticket(tab, 1)

  // A test's curtain falls at once, but a real one takes half a second, so she can't be behind it.
  expect tab.count(css(".juggler-madame")) == 0 and tab.count(css(".call")) == 0
}

test "no ticket shows anyone on a stage whose curtain is down" {
  set_time_limit(120s)
  tab = player.take_a_seat()
  tab.set_frame_rate(4)
  for place in player.wandering() {
    player.choose_ticket(tab, place)
    expect (tab.count(css(".cast *")) == 0) == tab.is_visible("Send Wilf on")
    if tab.is_visible("Start the act") {
      player.skip_to_arcs(tab)

      // She doesn't vanish before the curtain has hidden her.
      expect tab.count(css(".juggler-madame")) == 1
      wait(1s)
    }
  }
}

test "a screen reader is told whether the curtain is down" {
  ticket = each(1, player.tour_ticket)
  (stage, up, down) = (css(".stage"), "Juggling on the stage", "The curtain is down")
  tab = player.take_a_seat(ticket: ticket)
  for (button, told) in [("Start the act", up), ("I’ve got it", down), ("Rehearsal", up)] {
    tab.click(button)
    expect tab.name_of(stage) == told
  }

  player.choose_ticket(tab, ticket)
  expect tab.name_of(stage) == down
  tab.click("Send Wilf on")
  expect tab.name_of(stage) == up
}
