import test_tabs { css, wait }
import ./player { across_new_bridge, across_the_zip, open_town }

with test_tabs

test "the tiles give each driver's trip, and then their gain or loss" {
  tab = open_town("Twin Bridges")
  expect tab.texts(css(".crew-1 .tile")) == ["21", "21", "21", "21"]
  player.draw(tab, across_new_bridge)
  expect tab.texts(css(".crew-1 .tile")) == ["!", "!", "!", "!"]
  wait(15s)
  expect tab.texts(css(".tile.later")) == ["+2", "+2", "+2", "+2"]
  expect tab.count(css(".crew-0 .tile.sooner")) == 16
}

test "picking a driver draws their old and new routes, until they're picked again" {
  tab = open_town("Little Braess")
  player.play_out(tab, across_the_zip)
  tab.click("Ada: 35 → 28 min")
  expect tab.texts(css(".caption"))
    == ["Ada: 35 → 28 min, by Mill Lane, North Avenue. The old route is dotted."]

  streets = List.filled_by(5, i => tab.attribute(css(":nth-child({i + 1} of .curb)"), "d") else "")
  expect tab.attribute(css(".trace .old"), "d") == "{streets[0]} {streets[4]} {streets[3]}"
  expect tab.attribute(css(".trace .current"), "d") == "{streets[0]} {streets[1]}"

  tab.click("Ada: 35 → 28 min")
  expect tab.count(css(".trace")) == 0
}

test "a driver isn't followed into a town that's too small to have them" {
  tab = open_town("Great Snarl")
  tab.click(css(".crew-2 .tile:last-child"))
  expect tab.count(css(".trace")) == 1
  tab.click("Little Braess")
  expect tab.count(css(".trace")) == 0 and tab.count(css(".tile")) == 16
}

test "the tiles flag just the drivers whom a line would strand" {
  tab = open_town("Twin Bridges")
  player.drag(tab, [(530.0, 550.0), (530.0, 400.0), (650.0, 400.0), (680.0, 520.0)])
  expect tab.count(css(".crew-0 .stuck")) == 0 and tab.count(css(".crew-1 .stuck")) == 4
}
