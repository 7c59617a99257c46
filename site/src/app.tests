import test_tabs { css, open_tab }

with test_tabs

test "each street's sign gives its minutes and its cars" {
  tab = open_tab("/")
  expect tab.texts(css(".signpost .name"))
    == ["Mill Lane", "North Avenue", "South Avenue", "Pudding Lane", "The Zip"]
  expect tab.texts(css(".signpost .minutes")) == ["17 min", "19 min", "19 min", "17 min", "1 min"]
  expect tab.texts(css(".signpost .cars")) == ["16 cars", "0 cars", "0 cars", "16 cars", "16 cars"]
}

test "the tabs go from town to town" {
  tab = open_tab("/")
  tab.click("Great Snarl")
  expect tab.count(css(".road")) == 18 and tab.count(css(".building")) == 6
  tab.click("Twin Bridges")
  expect tab.count(css(".road")) == 8 and tab.count(css(".building")) == 4
}
