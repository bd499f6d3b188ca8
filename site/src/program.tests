import test_tabs { BrowserTab, css, wait }
import ./player { roses_on_ticket }

with test_tabs

test "choosing the act that's already on doesn't throw the round away" {
  tab = player.take_a_seat()
  _ = player.study(tab, 2)
  player.set_arcs(tab, [6, 1])
  player.choose_ticket(tab, 1)
  expect tab.texts(css(".knob")) == ["6", "1"]
  player.choose_ticket(tab, 8)
  expect tab.texts(css(".kicker")) == ["Act VIII · 5 objects · a loop of 4"]
  expect tab.count(css(".object")) == 5
}

test "each visit is dealt afresh" {
  tab = player.take_a_seat()
  var offers = Set<Text>()
  for _ in 0..5 {
    offers.add(tab.texts(css(".offerings figcaption"))[0])
    tab.reload()
  }

  expect offers.size > 1
}

test "a player with only a keyboard can go to rehearsal and come back to their arcs" {
  tab = player.take_a_seat(ticket: 2)
  _ = player.study(tab, 3)
  player.set_arcs(tab, [6, 1, 2])
  tab.focus(css("[role=tab][aria-selected=true]"))
  for key in ["end", "left"] { tab.press(key) }
  expect tab.texts(css("h2")) == ["Try It on Wilf"]
  for _ in 0..3 { tab.press("right") }
  expect tab.texts(css(".knob")) == ["6", "1", "2"]
}

// What the card says, and the throws on the placards.
fn state_of_play(tab: BrowserTab) -> List<Text> { tab.texts(css(".playbill, .placard")) }

test "every round in progress waits as it was left, wherever the player goes and however" {
  set_time_limit(120s)
  uses_keyboard = each(false, true)
  moves = player.to_a_miss + ["Try again", "Peek (costs a rose)"]
  tab = player.take_a_seat()
  tab.set_frame_rate(4)
  var as_left = Map<Int, List<Text>>(), here = 1
  for place in player.wandering() {
    if uses_keyboard { player.walk(tab, here, place) } else { player.choose_ticket(tab, place) }

    here = place
    if as_left.get(place) is some(state) {
      expect state_of_play(tab) == state
    } else if place != player.rehearsal_ticket {
      for move in moves[..1 + place % moves.size] {
        tab.click(move)
        if move == "I’ve got it" { player.set_arcs(tab, [7, 6]) }
      }

      wait(1s)
      as_left[place] = state_of_play(tab)
    }
  }
}

test "an act whose round is over is dealt afresh on the next visit" {
  tab = player.take_a_seat()
  throws = player.study(tab, 2)
  is_told = each(false, true)
  player.answer(tab, if is_told { [7, 6] } else { throws })
  if is_told { tab.click("Tell me the answer") }
  for place in [2, 1] { player.choose_ticket(tab, place) }
  expect tab.is_visible("Start the act") and tab.count(css(".juggler")) == 1
}

test "going on to the next act picks up a round that was left there, and only once" {
  tab = player.take_a_seat(ticket: 2)
  player.set_arcs(tab, player.study(tab, 3))
  player.choose_ticket(tab, 1)
  player.answer(tab, player.study(tab, 2))
  tab.click("Next act")
  tab.click("Send Wilf on")
  expect [1, 2].map(place => roses_on_ticket(tab, place)) == [3, 3]
  for place in [1, 2] { player.choose_ticket(tab, place) }
  expect tab.is_visible("Start the act")
}
