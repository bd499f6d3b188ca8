import test_tabs { css, open_tab, wait }

test "the juggler gets three objects into the air" with test_tabs {
  tab = open_tab("/")
  wait(5s)
  expect tab.count(css(".object")) == 3 and tab.count(css(".trail")) == 3
}
