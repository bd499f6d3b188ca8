import test_tabs { css, wait }
import ./player

with test_tabs

test "the arcs start level, and show what's set and its average" {
  tab = player.take_a_seat()
  _ = player.study(tab, 2)
  expect tab.texts(css(".knob")) == ["3", "3"]
  expect tab.texts(css(".average")) == ["Your throws average 3, just right for 3 objects."]
  player.set_arcs(tab, [7, 2])
  expect tab.texts(css(".knob")) == ["7", "2"]
  expect tab.attribute(css(".arc.height-7 path"), "d") == "M 0.5 0 Q 5 -14 9.5 0"
  expect tab.texts(css(".average")) == ["Your throws average 4½, but 3 objects need 3."]
}

test "what she juggled is accepted, from either starting point" {
  tab = player.take_a_seat()
  throws = player.study(tab, 2)
  start = each(0, 1)
  player.answer(tab, throws[start..] + throws[..start])
  expect tab.is_visible("Bravo!")
}

test "a peek shows the same pattern, and keeps the arcs as they were" {
  tab = player.take_a_seat()
  throws = player.study(tab, 2)
  player.set_arcs(tab, [6])
  tab.click("Peek (costs a rose)")
  expect player.count_throws(tab, "madame", 2) == throws
  tab.click("I’ve got it")
  expect tab.texts(css(".knob")) == ["6", "3"]
}

test "a press that comes just as the curtain drops doesn't send the answer" {
  tab = player.take_a_seat()
  _ = player.study(tab, 2)
  tab.press("enter")
  expect tab.is_disabled("Send Wilf on") and tab.is_disabled("Peek (costs a rose)")
  wait(500ms)
  tab.press("enter")
  expect tab.texts(css(".headline")) == ["A fine trick, but not hers"]
  expect tab.is_focused(css(".headline"))
}

test "a peek is free once there's only one rose left" {
  tab = player.take_a_seat()
  throws = player.study(tab, 2)
  for button in ["Peek (costs a rose)", "Peek (costs a rose)", "Peek"] {
    tab.click(button)
    tab.click("I’ve got it")
  }

  player.answer(tab, throws)
  expect tab.texts(css(".prize")) == ["You win 1 rose."]
}

test "on a phone, a double tap that ends a peek leaves the arcs as they were" {
  tab = player.take_a_seat()
  tab.resize(390, 844)
  player.choose_ticket(tab, 2)
  player.skip_to_arcs(tab)
  player.set_arcs(tab, [1, 0, 1])
  tab.click("Peek (costs a rose)")
  wait(1s)
  tab.hover("I’ve got it")
  for _ in 0..2 {
    tab.pointer_down()
    tab.pointer_up()
    wait(200ms)
  }

  expect tab.texts(css(".knob")) == ["1", "0", "1"]
}

test "no control on a card that has just appeared takes a stray press" {
  set_time_limit(120s)
  tab = player.take_a_seat()
  tab.resize(390, 1200)
  card = css(".playbill")
  for button in player.to_the_answer + ["Encore"] {
    tab.click(button)
    (before, box) = (tab.texts(card), tab.bounding_box(card))
    for control in tab.bounding_boxes(css(".playbill button, .playbill input")) {
      tab.point_at(card, control.x - box.x + 20.0, control.y - box.y + 20.0)
      tab.pointer_down()
      tab.pointer_up()
      expect tab.texts(card) == before
    }
  }
}
