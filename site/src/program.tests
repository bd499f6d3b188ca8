import test_tabs { css }
import ./player { roses_on_ticket }

with test_tabs

test "roses are won, kept after a reload, and lead on to the next act" {
  tab = player.take_a_seat()
  throws = player.study(tab, 2)
  tab.click("Peek (costs a rose)")
  tab.click("I’ve got it")
  player.answer(tab, throws)
  expect tab.count(css(".thrown-rose")) == 2 and tab.texts(css(".prize")) == ["You win 2 roses."]
  tab.reload()
  expect [1, 2].map(place => roses_on_ticket(tab, place)) == [2, 0]
  expect tab.texts(css("h2")) == ["The Greengrocer’s Waltz"]
}

test "a miss costs a rose, and being told the answer wins none" {
  tab = player.take_a_seat()
  _ = player.study(tab, 2)
  player.answer(tab, [7, 7])
  expect tab.texts(css(".prize")) == ["You can still win 2 roses."]
  tab.click("Tell me the answer")
  expect tab.count(css(".prize")) == 0 and tab.count(css(".thrown-rose")) == 0
  expect roses_on_ticket(tab, 1) == 0
}

test "choosing the act that's already on doesn't throw the round away" {
  tab = player.take_a_seat()
  _ = player.study(tab, 2)
  player.set_arcs(tab, [6, 1])
  player.choose_ticket(tab, 1)
  expect tab.texts(css(".knob")) == ["6", "1"]
  player.choose_ticket(tab, 8)
  expect tab.texts(css(".kicker")) == ["Act VIII · 5 objects · a loop of 4"]
  expect tab.count(css(".object")) == 5
}

test "two windows that play at once both keep their roses" {
  (left, right) = (player.take_a_seat(), player.take_a_seat())
  player.choose_ticket(right, 2)
  (opener, waltz) = (player.study(left, 2), player.study(right, 3))
  player.answer(left, opener)
  player.answer(right, waltz)
  expect [1, 2, 3].map(place => roses_on_ticket(left, place)) == [3, 3, 0]
}

test "each visit is dealt afresh" {
  tab = player.take_a_seat()
  var offers = Set<Text>()
  for _ in 0..5 {
    offers.add(tab.texts(css(".offerings figcaption"))[0])
    tab.reload()
  }

  expect offers.size > 1
}

test "a player with only a keyboard can go to rehearsal and come back to their arcs" {
  tab = player.take_a_seat()
  player.choose_ticket(tab, 2)
  _ = player.study(tab, 3)
  player.set_arcs(tab, [6, 1, 2])
  tab.focus(css("[role=tab][aria-selected=true]"))
  tab.press("end")
  expect tab.texts(css("h2")) == ["Try It on Wilf"]
  for _ in 0..2 { tab.press("right") }
  expect tab.texts(css(".knob")) == ["6", "1", "2"]
}
