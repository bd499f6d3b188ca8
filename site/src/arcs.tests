// Setting the arcs, and keeping them still on the screen while they're set.
import random
import test_tabs { BrowserTab, css, open_blank_tab, wait }
import ./player
import ./tourist

with test_tabs

// Goes to that ticket's arcs on a phone, and lets the page come to rest.
fn arcs_on_a_phone(ticket: Int) -> BrowserTab {
  tab = open_blank_tab()
  tab.add_touch_screen()
  tab.resize(360, 740)
  tab.visit("/")
  tab.set_frame_rate(10)
  player.choose_ticket(tab, ticket)
  if ticket != player.rehearsal_ticket { player.skip_to_arcs(tab) }
  wait(1s)
  tab
}

fn row_shown(tab: BrowserTab) -> List<Int> {
  knobs = tab.texts(css(".knob"))

  // A screen reader is told the same heights.
  for beat, shown in knobs { expect tab.value("Throw {beat + 1}") == shown }
  knobs.map(shown => shown.to_int() else panic("it isn't a height"))
}

const panel = css(".arcs")

// The point of the panel that's `x` pixels from an arc's left edge. A whole `height` is the middle
// of its rung.
fn point(tab: BrowserTab, beat: Int, x: F64, height: F64) -> (F64, F64) {
  (corner, arc) = (tab.bounding_box(panel), tab.bounding_box("Throw {beat + 1}"))
  (arc.x - corner.x + x, arc.y - corner.y + (7.5 - height) * arc.height / 8.0)
}

fn touch(tab: BrowserTab, beat: Int, x: F64, height: F64, finger: Int = 1) {
  at = point(tab, beat, x, height)
  tab.finger_down(panel, at.0, at.1, finger: finger)
}

fn slide(tab: BrowserTab, beat: Int, x: F64, height: F64, finger: Int = 1) {
  to = point(tab, beat, x, height)
  tab.finger_move(panel, to.0, to.1, finger: finger)
}

test "a row can be typed, and keys that aren't heights are passed over" {
  tab = player.take_a_seat()
  _ = player.study(tab, 2)
  for key in ["6", "9", "x", "ctrl+2", "0"] { tab.press(key) }
  expect tab.texts(css(".knob")) == ["6", "0"] and tab.is_focused("Throw 1")
}

test "an arc follows the pointer, and stops at the top" {
  tab = player.take_a_seat()
  player.skip_to_arcs(tab)
  wait(500ms)
  box = tab.bounding_box("Throw 2")
  rung = box.height / 8.0
  tab.point_at("Throw 2", box.width / 2.0, rung * 4.5)
  tab.pointer_down()
  tab.point_at("Throw 2", box.width / 2.0, rung * 6.5)
  expect tab.texts(css(".knob")) == ["3", "1"]
  tab.point_at("Throw 2", box.width / 2.0, -30.0)
  tab.pointer_up()
  expect tab.texts(css(".knob")) == ["3", "7"]
}

test "a tap beside a knob and near an arc's edge sets that arc" {
  tab = arcs_on_a_phone(player.tour_ticket)
  for (row, beat, inset, height, wanted) in [
    ([7, 1, 4, 3, 6], 3, 8.0, 2.25, [7, 1, 4, 2, 6]),
    ([3, 6, 1, 4, 1], 2, 6.0, 1.75, [3, 6, 2, 4, 1]),
  ] {
    tourist.set_arcs(tab, row)
    touch(tab, beat, tab.bounding_box("Throw 1").width - inset, height)
    tab.finger_up()
    expect row_shown(tab) == wanted
  }
}

test "a tap or a drag sets the arc on which it began, to the height where it ends, and no other" {
  set_time_limit(120s)
  (ticket, size) = each((7, 5), (player.rehearsal_ticket, 3), (player.tour_ticket, 7))
  tab = arcs_on_a_phone(ticket)
  var rng = random.new(1), row = List.filled_by(size, _ => rng.below(8))
  tourist.set_arcs(tab, row)
  width = tab.bounding_box("Throw 1").width
  for _ in 0..40 {
    // Most touches are near an edge and near the knob, where a browser may guess at another target.
    beat = rng.below(size)
    inset = 0.2 + rng.float() * rng.float() * rng.float() * width / 2.0
    x = if rng.chance(0.5) { inset } else { width - inset }
    row[beat] = (row[beat] + rng.below(5) - 2).floor_mod(8)
    touch(tab, beat, x, F64(row[beat]) + 0.9 * (rng.float() - 0.5))
    if rng.chance(0.25) {
      row[beat] = (row[beat] + 4) % 8
      slide(tab, (beat + rng.below(3) - 1).clamp(0, size - 1), x, F64(row[beat]))
    }

    tab.finger_up()
    expect row_shown(tab) == row
  }
}

test "a tap just outside the arcs sets none" {
  tab = arcs_on_a_phone(3)
  width = tab.bounding_box("Throw 1").width
  for (beat, x, height) in [(0, -3.0, 5.0), (2, width + 3.0, 5.0), (1, 9.0, 7.6), (1, 9.0, -0.6)] {
    touch(tab, beat, x, height)
    tab.finger_up()
    expect row_shown(tab) == [3, 3, 3]
  }
}

test "two fingers each drag their own arc, as far as its top or its foot" {
  tab = arcs_on_a_phone(3)
  touch(tab, 0, 40.0, 3.0)
  touch(tab, 2, 40.0, 3.0, finger: 2)
  slide(tab, 0, 40.0, 9.0)
  slide(tab, 2, 40.0, -2.0, finger: 2)
  expect row_shown(tab) == [7, 3, 0]
  tab.finger_up()
  slide(tab, 2, 40.0, 5.0, finger: 2)
  expect row_shown(tab) == [7, 3, 5]
}

test "a finger that's interrupted leaves its arc where it had got to" {
  tab = player.take_a_seat()
  player.skip_to_arcs(tab)
  wait(500ms)
  box = tab.bounding_box("Throw 1")
  rung = box.height / 8.0
  tab.finger_down("Throw 1", box.width / 2.0, rung * 4.5)
  tab.finger_move("Throw 1", box.width / 2.0, rung * 1.5)
  tab.cancel_touch()
  tab.point_at("Throw 1", box.width / 2.0, rung * 7.5)
  expect tab.texts(css(".knob")) == ["6", "3"]
}

test "the keys still set an arc after a touch is canceled" {
  tab = arcs_on_a_phone(3)
  touch(tab, 0, 40.0, 3.0)
  slide(tab, 0, 40.0, 6.0)
  tab.cancel_touch()
  expect row_shown(tab) == [6, 3, 3]
  tab.press_in("Throw 2", "up")
  expect row_shown(tab) == [6, 4, 3]
}

test "the arcs stay where they are as their average changes" {
  tab = arcs_on_a_phone(each(3, player.tour_ticket))
  at_rest = tab.bounding_box(panel)
  for height in [4, 6, 3] {
    touch(tab, 0, 40.0, F64(height))
    tab.finger_up()
    expect row_shown(tab) == [height, 3, 3] and tab.bounding_box(panel) == at_rest
  }
}

// Sets an arc with the page scrolled to its end, where any loss of height would move the arcs.
fn expect_no_shift(tab: BrowserTab, beat: Int, height: Int) {
  tab.focus("Throw {beat + 1}")
  tab.scroll_by(css(".playbill"), 0.0, 2000.0)
  before = tab.bounding_box(panel)
  tab.type("Throw {beat + 1}", "{height}")
  expect tab.texts(css(".knob"))[beat] == "{height}" and tab.bounding_box(panel) == before
}

test "setting a height never shifts the arcs, on any card and at any width" {
  set_time_limit(120s)
  (ticket, size) = each((7, 5), (player.rehearsal_ticket, 5), (player.tour_ticket, 7))
  tab = arcs_on_a_phone(ticket)
  tourist.set_arcs(tab, List.filled(size, 3))
  var rng = random.new(1)
  for (width, height) in [(240, 500), (320, 568), (360, 740), (740, 360), (1280, 600)] {
    tab.resize(width, height)

    // The first row has the most to be said about it, and the last has a whole average.
    for row in [[7, 6, 5, 4, 3, 2, 1], List.filled_by(7, _ => rng.below(8)), List.filled(7, 5)] {
      for beat in 0..size { expect_no_shift(tab, beat, row[beat]) }
    }
  }
}

test "the arcs stay where they are as the Tour's warning comes and goes" {
  tab = arcs_on_a_phone(player.tour_ticket)
  for (is_full, height) in [(true, 4), (false, 5)] {
    tab.set_storage_full(is_full)
    expect_no_shift(tab, 0, height)
    expect tab.is_visible(css(".unsaved")) == is_full
    expect tab.has_text(css(".playbill"), "couldn’t be saved") == is_full
    expect tab.screen().contains("couldn’t be saved") == is_full
  }
}

test "the arcs don't shift as \"Let him juggle\" comes and goes, even with the page scrolled to its end" {
  (width, height) = each((1280, 800), (1280, 600), (390, 844), (340, 600))
  tab = player.take_a_seat()
  tab.resize(width, height)
  tab.click("Rehearsal")
  for button in ["Pause", "Let him juggle"] {
    tab.focus(button)
    tab.scroll_by(css(".playbill"), 0.0, 2000.0)
    arcs = tab.bounding_box(panel)
    tab.press("enter")
    expect tab.is_visible("Let him juggle") == (button == "Pause")
    expect tab.bounding_box(panel) == arcs
  }
}

test "on a phone, the arcs don't shift as a long story gives way to a short one" {
  tab = player.take_a_seat()
  tab.resize(390, 844)
  for button in ["Rehearsal", "Flash"] { tab.click(button) }
  player.set_arcs(tab, [7, 6, 5, 4, 3])
  tab.scroll_by(css(".playbill"), 0.0, 2000.0)
  arcs = tab.bounding_box(panel)
  tab.click("Flash")
  expect tab.bounding_box(panel) == arcs
}
