import test_tabs { css, open_tab }

test "the page opens on the invented council, with a bar for each sitting" with test_tabs {
  tab = open_tab("/")
  expect tab.texts(css("h1")) == ["Saltmarsh Town Council"]
  expect tab.count(css(".sitting")) == 12
  expect tab.texts(css(".step.short")) == ["7", "7"]
}
