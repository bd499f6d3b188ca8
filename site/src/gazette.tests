import test_tabs { css }
import ./player

test "a whole evening, with one miss, is reviewed in the morning" with test_tabs {
  set_time_limit(120s)
  tab = player.take_a_seat()
  for (objects, beats) in [(3, 2), (3, 3), (3, 3), (3, 4), (4, 4), (3, 3), (4, 5)] {
    throws = player.study(tab, beats)
    expect throws.sum() == objects * beats
    player.answer(tab, throws[1..] + throws[..1])
    expect tab.count(css(".juggler-madame .object")) == objects
    tab.click("Next act")
  }

  finale = player.study(tab, 4)
  player.answer(tab, [1, 1, 1, 1])
  tab.click("Try again")
  player.answer(tab, finale)
  tab.click("Read the review")
  expect tab.texts(css(".total")) == ["23 of 24 roses"]
  expect tab.texts(css("dialog h2")) == ["Understudy a Sensation"]
  expect tab.count(css("dialog .missing")) == 1
    and tab.count(css("dialog li:last-child .missing")) == 1
  tab.click("Back to the theater")
  expect tab.count(css("dialog")) == 0
}
