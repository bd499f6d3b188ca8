import test_tabs { css, open_tab, wait }

with test_tabs

test "she warms up for as long as it takes to read the card" {
  tab = open_tab("/")
  tab.set_frame_rate(4)
  wait(30s)
  expect tab.count(css(".object")) == 3 and tab.texts(css(".call")) == ["3"]
  expect tab.is_visible("Start the act")
}

test "the curtain drops by itself, but not while the tab is hidden" {
  tab = open_tab("/")
  tab.set_frame_rate(4)
  tab.click("Start the act")
  tab.hide()
  wait(1m)
  tab.show()
  wait(14s)
  expect tab.count(css(".curtain.down")) == 0
  wait(2s)
  expect tab.count(css(".curtain.down")) == 1
}
