import test_tabs { css, open_tab, wait }
import ./challenge { largest_challenge, old_bridge_link }
import ./player { open_link }

with test_tabs

test "each street's sign gives its minutes and its cars" {
  tab = open_tab("/")
  expect tab.texts(css(".signpost .name"))
    == ["Mill Lane", "North Avenue", "South Avenue", "Pudding Lane", "The Zip"]
  expect tab.texts(css(".signpost .minutes")) == ["17 min", "19 min", "19 min", "17 min", "1 min"]
  expect tab.texts(css(".signpost .cars")) == ["16 cars", "0 cars", "0 cars", "16 cars", "16 cars"]
}

test "the tabs go from town to town" {
  tab = open_tab("/")
  tab.click("Great Snarl")
  expect tab.count(css(".road")) == 18 and tab.count(css(".building")) == 6
  tab.click("Twin Bridges")
  expect tab.count(css(".road")) == 8 and tab.count(css(".building")) == 4
}

test "there's a car for each driver, which moves until it's paused" {
  tab = open_tab("/")
  tab.click("Great Snarl")
  tab.click("Twin Bridges")
  expect tab.count(css(".car.crew-0")) == 16 and tab.count(css(".car.crew-1")) == 4

  first_car = css(".fleet > :first-child")
  start = tab.attribute(first_car, "transform")
  wait(1s)
  tab.click("Pause the cars")
  paused_at = tab.attribute(first_car, "transform")
  wait(1s)
  expect paused_at != start and tab.attribute(first_car, "transform") == paused_at
}

test "random steps don't break the page" {
  set_time_limit(120s)
  tab = open_link("/?town=hubbub&line=160.420-175.410-190.400-170.410-155.425-140.440")
  tab.run_random_steps(60)
}

test "random steps in the builder or a challenge don't break the page" {
  set_time_limit(240s)
  tab = open_link(old_bridge_link())
  if each(false, true) { tab.click("Copy to My town") }
  tab.run_random_steps(40)
}

test "the largest town can be sent in a link, played, copied, edited and saved" {
  set_time_limit(240s)
  tab = open_link("/?challenge={largest_challenge().code()}")
  expect tab.count(css(".road")) == 24 and tab.count(css(".car")) == 32
  tab.click("Hint")
  tab.click("Copy to My town")
  for part in ["New junction", "New street", "New crew"] {
    tab.click(part)
    tab.click("Add")
    expect tab.has_text(css("dialog [role=alert]"), "A town can have up to")
    tab.click("Cancel")
  }

  tab.reload()
  player.go_to(tab, "My town")
  player.play_out(tab, largest_challenge().gold.line.cones.map(cone => (F64(cone.x), F64(cone.y))))
  expect player.my_best(tab) == player.best_of_112
}
