import test_tabs { css, open_tab, wait }

test "the hour starts at the first answer, and runs on through a reload" with test_tabs {
  tab = open_tab("/yachts/meltemi/check")
  wait(5m)
  expect tab.count(css(".hour")) == 0
  tab.click("Keel as before")
  wait(20m + 15s)
  tab.click("Genoa as before")
  tab.reload()
  expect tab.texts(css(".hour")) == ["40 min left"]
  wait(40m)
  expect tab.texts(css(".hour")) == ["The hour is up"]
}
