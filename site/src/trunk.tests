import random
import test_tabs { css, wait }
import ./player
import ./saves { SavedTour }
import ./tourist { buttons, peek, reload, standing }

with test_tabs

test "a reload ends a look, and keeps the round's pattern, objects and arcs" {
  tab = tourist.set_out()
  offered = tab.texts(css(".offerings"))
  tab.click("Start the act")
  throws = tourist.follow(tab)
  reload(tab)
  expect tab.count(css(".curtain.down")) == 1 and tab.count(css(".cast *")) == 0
  expect standing(tab) == (1, 3, 0) and buttons(tab) == [peek, "Send Wilf on"]
  tourist.set_arcs(tab, [5, 3, 1, 3])
  for ticket in [4, player.rehearsal_ticket] { player.choose_ticket(tab, ticket) }
  reload(tab)
  expect tab.texts(css(".knob")) == ["5", "3", "1", "3"]
  tab.click(peek)
  expect tab.texts(css(".offerings")) == offered
  reload(tab)
  expect standing(tab) == (1, 2, 0)
  tourist.answer(tab, throws)
  expect tab.is_visible("Bravo!")
}

test "a reload at a verdict neither undoes it nor counts it again" {
  (last_throw, expected) = each((5, (1, 3, 1)), (6, (1, 2, 0)))
  tab = tourist.come_back_to(SavedTour { throws: [5, 1], progress: "begun" })
  tourist.answer(tab, [1, last_throw])
  verdict = tab.texts(css(".playbill, .placard"))
  for _ in 0..2 {
    reload(tab)
    expect tab.texts(css(".playbill, .placard")) == verdict and standing(tab) == expected
  }
}

test "a damaged tour starts afresh, and leaves the roses and the ticket's number alone" {
  set_time_limit(120s)
  sound = SavedTour { chances: 2, progress: "begun" }
  roses = `{"best":{"opener":3}}`
  tab = tourist.come_back_to(sound)
  tab.store(:local, "roses", roses)
  tab.store(:local, "tour.record", "4")
  expect standing(tab) == (1, 2, 4)
  against_the_rules = [
    SavedTour { ..sound, progress: "won" },
    SavedTour { ..sound, town: "atlantis" },
    SavedTour { ..sound, town: "much_dropping" },
    SavedTour { ..sound, chances: 4 },
    SavedTour { ..sound, chances: 0 },
    SavedTour { ..sound, throws: [4, 3, 2] },
    SavedTour { ..sound, throws: [5, 3] },
    SavedTour { ..sound, throws: [3, 3] },
    SavedTour { ..sound, throws: [6, 0] },
    SavedTour { ..sound, throws: [] },
    SavedTour { ..sound, answer: [] },
    SavedTour { ..sound, answer: [8] },
    SavedTour { ..sound, answer: List.filled(8, 3) },
    SavedTour { ..sound, offerings: ["shoe", "turnip"] },
    SavedTour { ..sound, earlier: [[1, 5]] },
    SavedTour { ..sound, earlier: [[4, 2], [4, 2, 3], [4, 4, 1], [5, 2, 2], [5, 3, 1], [6, 1, 2]] },
  ]

  // These are no tour at all, one that's cut short, and one that lacks its last field.
  start = Text(sound.text().strip_suffix(`,"progress":"begun"}`) else panic("it ends otherwise"))
  malformed: List<Text> = ["null", start + `,"progress":"beg`, start + `}`]
  for spoiled in malformed + against_the_rules.map(saved => saved.text()) {
    tab.store(:local, "tour", spoiled, is_heard: false)
    reload(tab)
    expect (spoiled, standing(tab)) == (spoiled, (1, 3, 4))
    expect buttons(tab) == ["Start the act"] and tab.stored(:local, "roses") == roses
  }
}

test "a damaged number on the ticket doesn't cost the tour, or the towns that it has won" {
  tab = tourist.come_back_to(SavedTour { answer: [5, 1], progress: "won" })
  tab.store(:local, "tour.record", each("13", "-1", "twelve"))
  reload(tab)
  expect standing(tab) == (1, 3, 1) and buttons(tab) == ["Next town"]
}

test "the tour plays on when it can't be saved, and is saved once there's room" {
  tab = player.take_a_seat()
  if each(false, true) { player.choose_ticket(tab, player.tour_ticket) }
  tab.set_storage_full(true)
  player.choose_ticket(tab, player.tour_ticket)
  tourist.win(tab)
  tab.click("Next town")
  player.miss(tab)
  for ticket in [1, player.tour_ticket] { player.choose_ticket(tab, ticket) }
  expect standing(tab) == (2, 2, 1) and tab.is_visible(css(".unsaved"))
  tab.set_storage_full(false)
  tab.click("Play it again")
  expect not tab.is_visible(css(".unsaved"))
  reload(tab)
  expect standing(tab) == (2, 2, 1)
}

test "a look or an answer that couldn't be saved isn't given again by a reload" {
  (progress, button, is_kept) = each(
    ("ready", "Start the act", false),
    ("begun", peek, false),
    ("begun", "Send Wilf on", false),
    ("begun", "Add a throw", true),
    ("missed", "Play it again", true),
  )
  tab = tourist.come_back_to(SavedTour { chances: 2, progress })
  tab.set_storage_full(true)
  tab.click(button)
  reload(tab)
  expect standing(tab) == (1, if is_kept { 2 } else { 3 }, 0)
}

test "after a failed save, a reload goes back to the last saved verdict" {
  tab = tourist.set_out()
  tourist.win(tab)
  tab.set_storage_full(true)
  for button in ["Next town", "Play it again", "Play it again"] {
    tab.click(button)
    player.miss(tab)
  }

  expect buttons(tab) == ["New tour"] and tab.is_visible(css(".unsaved"))
  reload(tab)
  expect tab.is_visible("Bravo!") and standing(tab) == (1, 3, 1)
}

test "a look, an answer and a chance in one window count in the other" {
  (first, second) = (tourist.set_out(), tourist.set_out())
  expect first.texts(css(".playbill")) == second.texts(css(".playbill"))
  first.click("Start the act")
  expect buttons(second) == [peek, "Send Wilf on"]

  // Her look goes on while the other window sets the arcs.
  tourist.set_arcs(second, [7, 7])
  wait(1s)
  expect buttons(first) == ["I’ve got it"] and second.count(css(".cast *")) == 0
  for button in ["I’ve got it", "Send Wilf on"] { first.click(button) }
  for tab in [first, second] {
    expect buttons(tab) == ["Play it again"] and standing(tab) == (1, 2, 0)
    expect tab.has_text(css(".hint"), "You called 7 7.")
  }

  // An answer in one window ends a peek in the other.
  second.click("Play it again")
  throws = tourist.study(second)
  first.click(peek)
  expect buttons(second) == ["Send Wilf on"]
  tourist.answer(second, throws)
  expect first.is_visible("Bravo!") and standing(first) == (1, 1, 1)
}

test "a press that comes just after another window's only brings its card up to date" {
  begun = SavedTour { answer: [5, 1], progress: "begun" }
  missed = SavedTour { chances: 2, progress: "missed" }
  replayed = SavedTour { chances: 2, earlier: [[5, 1]], throws: [4, 2], progress: "begun" }
  for (shown, button, theirs) in [
    (SavedTour {}, "Start the act", begun),
    (begun, "Send Wilf on", missed),
    (begun, "Send Wilf on", replayed),
    (begun, peek, missed),
    (begun, "Add a throw", missed),
    (missed, "Play it again", replayed),
  ] {
    tab = tourist.come_back_to(shown)
    tourist.store(tab, theirs, is_heard: false)
    tab.click(button)
    expect tourist.is_stored(tab, theirs)
    expect buttons(tab).last() == if theirs == missed { "Play it again" } else { "Send Wilf on" }
    tab.close()
  }
}

test "however two windows take turns and reload, each look after the first and each miss costs a chance" {
  set_time_limit(120s)
  tabs = [tourist.set_out(), tourist.set_out()]
  for tab in tabs { tab.set_frame_rate(2) }
  var rng = random.new(1), chances = 3, is_seen = false, is_answered = false, tours = 1
  for _ in 0..100 {
    tab = tabs[rng.below(2)]
    if rng.chance(0.15) { reload(tab) }
    button = rng.choice(buttons(tab)) else panic("the card has no button")
    tab.click(button)
    if button == "Start the act" or button == peek {
      expect not is_answered and tab.is_visible("I’ve got it")
      if is_seen { chances -= 1 }
      is_seen = true
    } else if button == "Send Wilf on" {
      expect not is_answered
      chances -= 1
      is_answered = true
    } else if button != "I’ve got it" {
      expect is_answered and (button == "New tour") == (chances == 0)
      if chances == 0 { (chances, tours) = (3, tours + 1) }
      (is_seen, is_answered) = (false, false)
    }

    for window in tabs { expect standing(window) == (1, chances, 0) }
  }

  expect tours > 3
}
