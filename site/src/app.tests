import test_tabs { css, open_tab, wait }
import ./player

with test_tabs

test "she warms up for as long as it takes to read the card" {
  tab = open_tab("/")
  tab.set_frame_rate(4)
  wait(30s)
  expect tab.count(css(".object")) == 3 and tab.texts(css(".call")) == ["3"]
  expect tab.is_visible("Start the act")
}

test "the curtain drops by itself, but not while the tab is hidden" {
  tab = open_tab("/")
  tab.set_frame_rate(4)
  tab.click("Start the act")
  tab.hide()
  wait(1m)
  tab.show()
  wait(14s)
  expect tab.count(css(".curtain.down")) == 0
  wait(2s)
  expect tab.count(css(".curtain.down")) == 1
}

test "what she calls, and what a screen reader hears, is what she throws" {
  tab = player.take_a_seat()
  player.choose_ticket(tab, 2)
  tab.click("Start the act")
  throws = player.count_throws(tab, "madame", 3)

  // Counting took ten beats.
  for beat in 10..16 {
    wait(player.beat)
    expect tab.texts(css(".call")) == ["{throws[beat % 3]}"]
    expect tab.texts(css(".spoken")) == ["{throws[beat % 3]}"]
  }
}

test "each act gives the help that it promises" {
  (ticket, promise, calls, trails) = each(
    (2, "She calls out each throw.", 1, 3),
    (3, "She keeps quiet, but each throw leaves a colored trail.", 0, 3),
    (6, "No calls and no trails. Watch which line each throw reaches.", 0, 0),
  )
  tab = player.take_a_seat()
  player.choose_ticket(tab, ticket)
  tab.click("Start the act")
  wait(7s)
  expect tab.is_visible(promise)
  expect tab.count(css(".call")) == calls and tab.count(css(".trail")) == trails
}

test "on a small phone, nothing spills out and the stage comes back into view" {
  tab = player.take_a_seat()
  tab.resize(340, 600)
  player.choose_ticket(tab, 7)
  for button in ["Start the act", "I’ve got it", "Send Wilf on"] {
    tab.click(button)
    expect not tab.overflows_horizontally(css("html"))
  }

  wait(1s)
  expect tab.bounding_box(css(".stage")).y > -1.0
  tab.click("Rehearsal")
  expect not tab.overflows_horizontally(css("html"))
}

test "no run of clicks and keys makes the page panic" {
  set_time_limit(120s)
  tab = open_tab("/")
  tab.set_frame_rate(4)
  tab.run_random_steps(80)
}
