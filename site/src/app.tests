import test_tabs { css, open_tab, wait }

with test_tabs

test "each street's sign gives its minutes and its cars" {
  tab = open_tab("/")
  expect tab.texts(css(".signpost .name"))
    == ["Mill Lane", "North Avenue", "South Avenue", "Pudding Lane", "The Zip"]
  expect tab.texts(css(".signpost .minutes")) == ["17 min", "19 min", "19 min", "17 min", "1 min"]
  expect tab.texts(css(".signpost .cars")) == ["16 cars", "0 cars", "0 cars", "16 cars", "16 cars"]
}

test "the tabs go from town to town" {
  tab = open_tab("/")
  tab.click("Great Snarl")
  expect tab.count(css(".road")) == 18 and tab.count(css(".building")) == 6
  tab.click("Twin Bridges")
  expect tab.count(css(".road")) == 8 and tab.count(css(".building")) == 4
}

test "there's a car for each driver, which moves until it's paused" {
  tab = open_tab("/")
  tab.click("Great Snarl")
  tab.click("Twin Bridges")
  expect tab.count(css(".car.crew-0")) == 16 and tab.count(css(".car.crew-1")) == 4

  first_car = css(".fleet > :first-child")
  start = tab.attribute(first_car, "transform")
  wait(1s)
  tab.click("Pause the cars")
  paused_at = tab.attribute(first_car, "transform")
  wait(1s)
  expect paused_at != start and tab.attribute(first_car, "transform") == paused_at
}

test "random steps don't break the page" {
  set_time_limit(120s)
  tab = open_tab("/?town=hubbub&line=160.420-175.410-190.400-170.410-155.425-140.440")
  tab.set_frame_rate(2)
  tab.run_random_steps(60)
}
