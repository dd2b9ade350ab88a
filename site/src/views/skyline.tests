import test_tabs { BrowserTab, css, open_tab, wait }

fn is_rolling(tab: BrowserTab) -> Bool {
  train = css("g.train:first-of-type")
  before = tab.attribute(train, "stroke-dashoffset")
  wait(600ms)
  tab.attribute(train, "stroke-dashoffset") != before
}

test "the trains stand still while a notice counts the repair down" with test_tabs {
  tab = open_tab("/")
  expect is_rolling(tab)
  tab.click("Stuck restraint, 25 min")
  expect not is_rolling(tab)
  expect tab.texts(css(".notice")) == ["Stuck restraint · 24 min to go"]
  tab.click("Restart now")
  expect is_rolling(tab) and tab.count(css(".notice")) == 0
}
