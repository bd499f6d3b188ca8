import test_tabs { css }
import ./player

with test_tabs

test "\"Let him juggle\" is there just in Rehearsal, and just while the page is paused" {
  tab = player.take_a_seat()
  for (button, is_there) in [
    ("Pause", false), ("Rehearsal", true), ("Pause", false), ("Tower", false), ("Pause", true),
    ("Let him juggle", false),
  ] {
    tab.click(button)
    expect tab.is_visible("Let him juggle") == is_there
  }
}

test "a keyboard player who lets him juggle stays at the foot of the card" {
  tab = player.take_a_seat()
  for button in ["Pause", "Rehearsal"] { tab.click(button) }
  tab.press_in("Let him juggle", each("enter", "space"))
  expect not tab.is_visible("Let him juggle") and tab.is_focused(css(".playbill footer"))
  tab.press("shift+tab")
  expect tab.is_focused("Flash")
}

test "the longest collision and the button fit the card, on a desktop and on a phone" {
  (width, height) = each((1280, 800), (1280, 600), (390, 844), (340, 600))
  tab = player.take_a_seat()
  tab.resize(width, height)
  for button in ["Pause", "Rehearsal", "Flash"] { tab.click(button) }
  player.set_arcs(tab, [7, 6, 5, 4, 3])
  (card, story) = (tab.bounding_box(css(".playbill")), tab.bounding_box(css(".story")))
  button = tab.bounding_box("Let him juggle")
  for box in [story, button] {
    expect card.x < box.x and box.x + box.width < card.x + card.width
    expect card.y < box.y and box.y + box.height < card.y + card.height
  }

  expect not story.overlaps(button) and not story.overlaps(tab.bounding_box(css(".timeline")))
  expect not tab.overflows_horizontally(css("html"))
}
