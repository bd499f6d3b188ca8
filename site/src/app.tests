import test_tabs { BrowserTab, css, open_tab, wait }
import ./player

with test_tabs

fn time_left(tab: BrowserTab) -> F64 {
  tab.attribute(css("progress"), "value")?.to_float() else panic("the countdown has no value")
}

test "she warms up for as long as it takes to read the card" {
  tab = open_tab("/")
  tab.set_frame_rate(4)
  wait(30s)
  expect tab.count(css(".object")) == 3 and tab.texts(css(".call")) == ["3"]
  expect tab.is_visible("Start the act")
}

test "she warms up with level throws that keep all of the act's objects going" {
  (ticket, objects) = each((2, 3), (5, 4), (8, 5))
  tab = player.take_a_seat(ticket: ticket)
  expect player.count_throws(tab, "madame", 5) == List.filled(5, objects)
  expect tab.count(css(".object")) == objects
}

test "the curtain drops by itself, but not while the tab is hidden" {
  tab = open_tab("/")
  tab.set_frame_rate(4)
  tab.click("Start the act")
  tab.hide()
  wait(1m)
  tab.show()
  wait(14s)
  expect tab.count(css(".curtain.down")) == 0
  wait(2s)
  expect tab.count(css(".curtain.down")) == 1
}

test "a loop of any length goes round five times once the objects are in, and then the curtain drops" {
  (ticket, beats) = each((1, 2), (2, 3), (8, 4), (7, 5))
  tab = player.take_a_seat()
  tab.set_frame_rate(4)
  player.choose_ticket(tab, ticket)
  tab.click("Start the act")
  expect time_left(tab) == 1.0

  // The curtain takes three beats to rise, and the objects take up to seven to come in.
  wait(player.beat * (3 + 7 + 5 * beats))
  expect tab.count(css(".curtain.down")) == 0 and 0.0 < time_left(tab) < 0.25
  wait(player.beat * 6)
  expect tab.count(css(".curtain.down")) == 1
}

test "what she calls, and what a screen reader hears, is what she throws" {
  tab = player.take_a_seat(ticket: 2)
  tab.click("Start the act")
  throws = player.count_throws(tab, "madame", 3)

  // Counting took ten beats.
  for beat in 10..16 {
    wait(player.beat)
    expect tab.texts(css(".call")) == ["{throws[beat % 3]}"]
    expect tab.texts(css(".spoken")) == ["{throws[beat % 3]}"]
  }
}

const called = "She calls out each throw."
const traced = "She keeps quiet, but each throw leaves a colored trail."
const bare = "No calls and no trails. Watch which line each throw reaches."

test "each act gives the help that it promises" {
  (ticket, promise, calls, trails) = each(
    (1, called, 1, 3),
    (2, called, 1, 3),
    (3, traced, 0, 3),
    (4, traced, 0, 3),
    (5, traced, 0, 4),
    (6, bare, 0, 0),
    (7, traced, 0, 4),
    (8, bare, 0, 0),
  )
  tab = player.take_a_seat()
  tab.set_frame_rate(4)
  player.choose_ticket(tab, ticket)
  tab.click("Start the act")
  wait(7s)
  expect tab.is_visible(promise)
  expect tab.count(css(".call")) == calls and tab.count(css(".trail")) == trails

  // A screen reader hears her throws in every act, and they stay off the screen.
  expect tab.count(css(".spoken.sr-only span")) == 1
  expect tab.is_visible("An empty hand, at her hip") == (ticket is 4 | 6 | 7)
}

test "on a small phone, nothing spills out and the stage comes back into view" {
  tab = player.take_a_seat()
  tab.resize(340, 600)
  player.choose_ticket(tab, 7)
  for button in player.to_a_miss {
    tab.click(button)
    expect not tab.overflows_horizontally(css("html"))
  }

  wait(1s)
  expect tab.bounding_box(css(".stage")).y > -1.0
  tab.click("Rehearsal")
  expect not tab.overflows_horizontally(css("html"))
}

test "no run of clicks and keys makes the page panic" {
  set_time_limit(120s)
  tab = open_tab("/")
  tab.set_frame_rate(4)
  tab.run_random_steps(80)
}
