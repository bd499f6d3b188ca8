import test_tabs { BrowserTab, css, wait }
import ./player
import ./saves { SavedTour, last_town }
import ./tourist { buttons }

with test_tabs

const hers = [7, 7, 7, 7, 7, 0, 0]

fn in_last_town() -> BrowserTab {
  tourist.come_back_to(SavedTour { ..last_town, progress: "begun" })
}

// Where each firework and each scrap of confetti is drawn.
fn places(tab: BrowserTab) -> List<Text?> {
  List.filled_by(tab.count(css(".firework, .confetti")), place => {
    tab.attribute(css(".celebration > :nth-child({place + 3})"), "transform")
  })
}

test "the celebration moves, keeps still during a pause, and then goes on" {
  tab = in_last_town()
  tourist.answer(tab, hers)
  for is_moving in [true, false, true] {
    before = places(tab)
    wait(1s)
    after = places(tab)
    expect before.size == 41
    expect every place in 0..41 { (before[place] != after[place]) == is_moving }
    tab.click("Pause")
  }
}

test "a won tour is celebrated after a reload too, but not on other tickets or in the next tour" {
  tab = in_last_town()
  expect tab.count(css(".celebration")) == 0
  tourist.answer(tab, hers)
  for ticket in [1, player.rehearsal_ticket] {
    player.choose_ticket(tab, ticket)
    expect tab.count(css(".celebration")) == 0
  }

  tourist.reload(tab)
  expect tab.is_visible(css(".celebration")) and buttons(tab) == ["New tour"]
  expect tab.texts(css(".ending")) == ["A triumph! All 12 towns won, and the cup is yours."]
  tab.click("New tour")
  expect tab.count(css(".celebration")) == 0
}

test "a tour that's lost in town 12 isn't celebrated" {
  tab = tourist.come_back_to(SavedTour { ..last_town, chances: 1 })
  player.miss(tab)
  expect tab.texts(css(".ending")) == ["The tour is over, with 11 towns won."]
  expect tab.count(css(".celebration")) == 0
}

test "on a phone, the celebration is in view, and behind the jugglers and their placards" {
  set_time_limit(120s)
  tab = in_last_town()
  tab.resize(340, 600)
  tourist.answer(tab, hers)
  wait(1s)
  expect not tab.overflows_horizontally(css("html"))
  cup = tab.bounding_box(css(".cup .handles"))
  expect cup.width > 30.0 and 0.0 < cup.y < 600.0 - cup.height

  // In SVG, what comes later is drawn on top.
  expect tab.count(css(".celebration ~ * .juggler, .celebration ~ * .placard")) == 4
}

test "with reduced motion, there's just the bunting and the cup" {
  set_time_limit(120s)
  tab = in_last_town()
  tourist.answer(tab, hers)
  for is_reduced in [false, true] {
    tab.set_reduced_motion(is_reduced)
    expect tab.is_visible(css(".cup")) and tab.is_visible(css(".flag"))
    expect tab.is_visible(css(".firework, .confetti")) == not is_reduced
  }
}
