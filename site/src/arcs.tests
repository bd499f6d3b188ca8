import test_tabs { BrowserTab, css, open_blank_tab, wait }
import ./player
import ./tourist

with test_tabs

// Goes to that ticket's arcs on a phone, and lets the page come to rest.
fn arcs_on_a_phone(ticket: Int) -> BrowserTab {
  tab = open_blank_tab()
  tab.add_touch_screen()
  tab.resize(360, 740)
  tab.visit("/")
  tab.set_frame_rate(10)
  player.choose_ticket(tab, ticket)
  if ticket != player.rehearsal_ticket {
    for button in ["Start the act", "I’ve got it"] { tab.click(button) }
  }

  wait(1s)
  tab
}

fn row_shown(tab: BrowserTab) -> List<Int> {
  tab.texts(css(".knob")).map(shown => shown.to_int() else panic("it isn't a height"))
}

// Puts a finger down, `x` pixels from an arc's left edge. A whole `height` is the middle of a rung.
fn touch(tab: BrowserTab, beat: Int, x: F64, height: F64) {
  (all, arc) = (tab.bounding_box(css(".arcs")), tab.bounding_box("Throw {beat + 1}"))
  y = (7.5 - height) * arc.height / 8.0
  tab.finger_down(css(".arcs"), arc.x - all.x + x, arc.y - all.y + y)
}

test "a tap beside a knob and near an arc's edge sets that arc" {
  tab = arcs_on_a_phone(player.tour_ticket)
  for (row, beat, inset, height, wanted) in [
    ([7, 1, 4, 3, 6], 3, 8.0, 2.25, [7, 1, 4, 2, 6]),
    ([3, 6, 1, 4, 1], 2, 6.0, 1.75, [3, 6, 2, 4, 1]),
  ] {
    tourist.set_arcs(tab, row)
    touch(tab, beat, tab.bounding_box("Throw 1").width - inset, height)
    tab.finger_up()
    expect row_shown(tab) == wanted
  }
}
