import test_tabs { BrowserTab, css, open_tab, wait }
import ./player { across_new_bridge, across_the_zip, headline, open_town, saves }

with test_tabs

test "a medal and its line outlast a worse line and a reload" {
  tab = open_town("Little Braess")
  expect not tab.is_visible("My best line")
  player.draw(tab, across_the_zip)
  wait(10s)
  player.play_out(tab, [(250.0, 100.0), (250.0, 260.0)])
  tab.reload()
  expect tab.texts(css("[role=tab]:has(.gold)")) == ["Little Braess"]
  expect tab.texts(css(".standing")) == ["1 of 6 golds"]

  tab.click("My best line")
  tab.click("Skip to the score")
  expect headline(tab) == saves(112)
}

test "a better line takes the place of the one that was kept" {
  tab = open_town("Hubbub")
  player.play_out(tab, [(100.0, 450.0), (220.0, 380.0)])
  player.play_out(tab, [(90.0, 365.0), (440.0, 365.0)])
  tab.click("Clear")
  tab.click("My best line")
  tab.click("Skip to the score")
  expect headline(tab) == saves(81)
}

test "two tabs that play at once both keep their medals" {
  set_time_limit(120s)
  (first, second) = (open_town("Little Braess"), open_town("Twin Bridges"))
  player.draw(first, across_the_zip)
  player.draw(second, across_new_bridge)
  wait(12s)
  first.reload()
  expect first.texts(css(".standing")) == ["2 of 6 golds"]
}

test "gold leads on to the next town" {
  tab = open_town("Twin Bridges")
  expect not tab.is_visible("Next town")
  player.play_out(tab, across_new_bridge)
  tab.click("Next town")
  expect tab.name_of(player.map()) == "Map of Hubbub"
}

fn win_the_other_five(tab: BrowserTab) { player.save_golds(tab, Fixture.all[1..]) }

test "the sixth gold wins the league" {
  tab = open_town("Little Braess")
  win_the_other_five(tab)
  player.play_out(tab, across_the_zip)
  expect tab.texts(css(".standing")) == ["Champion!"] and not tab.is_visible("Next town")
}

test "a linked gold in the only town that's left doesn't offer a next town" {
  tab = open_tab("/?town=little_braess&line=440.240-460.240")
  win_the_other_five(tab)
  tab.click("Skip to the score")
  expect tab.texts(css(".earned")) == ["Gold! Save 112 min"]
  expect tab.texts(css(".standing")) == ["5 of 6 golds"]
  expect not tab.is_visible("Next town")
}
