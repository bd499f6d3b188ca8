import test_tabs { BrowserTab, css, open_blank_tab, wait }
import ./player

with test_tabs

fn is_pause_on(tab: BrowserTab) -> Bool { tab.attribute("Pause", "aria-pressed") == "true" }

// Where each object on the stage is drawn.
fn poses(tab: BrowserTab, artist: Str) -> List<Text?> {
  List.filled_by(
    tab.count(css(".juggler-{artist} .object")),
    object => tab.attribute(css(".juggler-{artist} .object-{object}"), "transform"),
  )
}

// The jugglers whose objects move in the next five seconds.
fn who_moves(tab: BrowserTab) -> List<Text> {
  artists: List<Text> = ["madame", "wilf"]
  before = Map.of(artists, artist => (artist, poses(tab, artist)))
  wait(5s)
  artists.filter(artist => before.get(artist) != poses(tab, artist))
}

test "with reduced motion, a row that's typed in Rehearsal is shown but not juggled" {
  tab = open_blank_tab()
  tab.set_reduced_motion(true)
  tab.visit("/")
  tab.set_frame_rate(10)
  tab.click("Rehearsal")
  tab.focus("Throw 1")
  for key in ["5", "3", "1"] { tab.press(key) }
  expect is_pause_on(tab) and who_moves(tab) == []
  expect tab.texts(css(".knob")) == ["5", "3", "1"]
  expect tab.texts(css(".placard .throw")) == ["5", "3", "1"]
  expect [5, 3, 1].all(height => tab.count(css(".flight.height-{height}")) == 4)
  expect tab.texts(css(".story")) == ["That works! The throws average 3, so it takes 3 objects."]
}

test "a trick, a throw more or fewer and a dragged arc all leave Rehearsal paused" {
  tab = player.take_a_seat()
  for button in ["Rehearsal", "Shower"] { tab.click(button) }
  expect player.count_throws(tab, "wilf", 2, lead_in: 2) == [5, 1]
  for button in ["Pause", "Tower", "Add a throw", "Remove a throw"] {
    tab.click(button)
    expect is_pause_on(tab)
  }

  box = tab.bounding_box("Throw 1")
  rung = box.height / 8.0
  tab.point_at("Throw 1", box.width / 2.0, rung * 0.5)
  tab.pointer_down()
  tab.point_at("Throw 1", box.width / 2.0, rung * 1.5)
  tab.pointer_up()
  expect is_pause_on(tab) and tab.texts(css(".knob")) == ["6", "5", "3", "1"]
  expect tab.texts(css(".story"))
    == ["Collision! On beat 7, the shoe and the turnip come down in the same hand."]
}
