import test_tabs { BrowserTab, css, wait }
import ./player { beat }
import ./saves { SavedTour }
import ./tourist { buttons, peek, reload, standing }

with test_tabs

test "until the verdict, the page reads the same whether her loop has two throws or three" {
  var readings = List<List<Text>>()
  for saved in [SavedTour { throws: [5, 1] }, SavedTour { throws: [5, 3, 1] }] {
    tab = tourist.come_back_to(saved)
    tab.set_frame_rate(5)
    var seen = List<Text>()
    for button in player.to_the_arcs + [peek] {
      seen.push(tab.screen())
      tab.click(button)

      // On this beat both loops throw a 5, which a screen reader is told.
      wait(beat * 9 + 400ms)
    }

    seen.push(tab.attribute(css("progress"), "value") else panic("there's no countdown"))
    readings.push(seen)
    tab.close()
  }

  expect readings[0] == readings[1]
}

test "when she throws 5 1, each answer gets its headline" {
  answers: List<(List<Int>, Text)> = [
    ([1, 5], "Bravo!"),
    ([5, 1, 5, 1], "Bravo!"),
    ([1, 5, 1, 5, 1, 5], "Bravo!"),
    ([3], "A fine trick, but not hers"),
    ([4, 2], "A fine trick, but not hers"),
    ([5, 1, 5], "Collision!"),
  ]
  (answer, headline) = answers[each(0..6)]
  tab = tourist.come_back_to(SavedTour { throws: [5, 1], progress: "begun" })
  tourist.answer(tab, answer)
  expect tab.texts(css(".headline")) == [headline]
  expect standing(tab) == if headline == "Bravo!" { (1, 3, 1) } else { (1, 2, 0) }
  expect tab.is_visible("On beat 9, the turnip and the teapot come down in the same hand.")
    == (headline == "Collision!")
}

test "five rounds in the first three towns are five loops, with a reload before each" {
  set_time_limit(120s)
  tab = tourist.come_back_to(SavedTour {})

  // No two of those towns' seven loops have the same heights.
  var heights = Set<List<Int>>()
  for is_won in [false, false, true, true, true] {
    reload(tab)
    throws = tourist.study(tab)
    heights.add(throws.sorted())
    tourist.answer(tab, if is_won { throws } else { [3] })
    tab.click(if is_won { "Next town" } else { "Play it again" })
  }

  expect heights.size == 5 and standing(tab) == (4, 2, 3)
}

test "a tour ends with its last chance, and the ticket keeps the most towns won" {
  set_time_limit(120s)
  tab = tourist.set_out()
  tourist.win(tab)
  tab.click("Next town")
  player.skip_to_arcs(tab)
  tab.click(peek)
  throws = tourist.follow(tab)
  tab.click("I’ve got it")
  tourist.answer(tab, throws)
  tab.click("Next town")
  player.miss(tab)
  expect tab.count(css(".ending")) == 0
  tab.click("Play it again")
  player.skip_to_arcs(tab)
  expect standing(tab) == (3, 1, 2) and buttons(tab) == ["Send Wilf on"]
  tab.click("Send Wilf on")
  for _ in 0..2 {
    expect tab.texts(css(".ending")) == ["The tour is over, with 2 towns won."]
    expect tab.count(css(".celebration")) == 0
    expect standing(tab) == (3, 0, 2) and buttons(tab) == ["New tour"]
    reload(tab)
  }

  tab.click("New tour")
  expect standing(tab) == (1, 3, 2)
  tourist.win(tab)
  reload(tab)
  expect standing(tab) == (1, 3, 2) and tab.is_visible("Bravo!")
}

fn press_paused(tab: BrowserTab, button: Str) {
  tab.click("Pause")
  tab.click(button)
  expect tab.attribute("Pause", "aria-pressed") == "true"
}

test "twelve towns are won by eye, each as the table says, and the roses are as they were" {
  set_time_limit(240s)
  roses = `{"best":{"opener":3}}`
  tab = tourist.set_out()
  tab.store(:local, "roses", roses)
  for town in 1..=12 {
    (objects, shortest, longest) = [(3, 2, 3), (3, 3, 5), (4, 4, 6), (5, 5, 7)][(town - 1) / 3]
    expect tab.texts(css(".kicker")) == ["Town {town} of 12 · {objects} objects"]
    expect tab.count(css(".route .here:nth-child({town}):not(.won)")) == 1
    tab.click("Start the act")
    throws = tourist.follow(tab)
    expect shortest <= throws.size <= longest and throws.sum() == objects * throws.size
    expect town > 3 or throws.all(height => 1 <= height <= 6)
    expect tab.count(css(".object")) == objects and tab.count(css(".call")) == 0
    expect tab.count(css(".trail")) == if town < 10 { objects } else { 0 }
    tab.click("I’ve got it")
    expect tab.texts(css(".knob")) == List.filled(3, "{objects}")
    tourist.answer(tab, throws)
    expect standing(tab) == (town, 3, town) and tab.count(css(".route .won")) == town
    expect tab.name_of(css(".route")) == "{town} of 12 towns won"
    expect tab.count(css(".celebration")) == Int(town == 12)
    if town < 12 { press_paused(tab, "Next town") }
  }

  expect tab.texts(css(".ending")) == ["A triumph! All 12 towns won, and the cup is yours."]
  press_paused(tab, "New tour")
  expect standing(tab) == (1, 3, 12) and tab.stored(:local, "roses") == roses
  expect player.roses_on_ticket(tab, 1) == 3 and tab.count(css(".program .missing")) == 21
}

// Tabs on to a control, and presses it.
fn reach_and_press(tab: BrowserTab, button: Str) {
  wait(500ms)
  for _ in 0..4 {
    if not tab.is_focused(button) { tab.press("tab") }
  }

  expect tab.is_focused(button)
  tab.press("enter")
}

test "a town can be played with only a keyboard" {
  tab = player.take_a_seat()
  tourist.store(tab, SavedTour { throws: [5, 1] })
  tab.focus(css("[role=tab][aria-selected=true]"))
  tab.press("end")
  for button in player.to_the_arcs { reach_and_press(tab, button) }
  wait(500ms)
  for key in ["shift+tab", "enter", "enter", "shift+tab", "enter", "tab", "tab"] { tab.press(key) }
  for key in ["1", "5", "1", "5"] { tab.press(key) }
  expect tab.texts(css(".knob")) == ["1", "5", "1", "5"]

  // The arrow keys go past the Tour's ticket and come back, without its arcs taking them.
  tab.focus(css("[role=tab][aria-selected=true]"))
  for key in ["left", "right", "right", "left"] { tab.press(key) }
  expect tab.is_focused(css("[role=tab]:nth-child({player.tour_ticket})"))
  reach_and_press(tab, "Throw 1")
  expect tab.is_visible("Bravo!") and tab.is_focused(css(".headline"))
  for button in ["Next town", "Start the act"] { reach_and_press(tab, button) }
  expect standing(tab) == (2, 3, 1)
}
