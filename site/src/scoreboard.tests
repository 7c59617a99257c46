import test_tabs { css, wait }
import ./player { across_the_zip, across_town, headline, open_town, saves }

with test_tabs

test "the score waits until nobody wants to switch" {
  tab = open_town("Little Braess")
  expect tab.texts(css(".side")) == ["Before 35.0 min 560 min in all", "After ? Draw a line"]

  player.draw(tab, across_the_zip)
  wait(5s)
  expect tab.texts(css(".side")) == ["Before 35.0 min 560 min in all", "After ? Still switching…"]
  expect tab.count(css(".earned")) == 0

  wait(5s)
  expect tab.texts(css(".side.sooner")) == ["After 28.0 min 448 min in all"]
  expect tab.texts(css(".earned")) == ["Gold! Save 112 min"] and tab.count(css(".cheering")) == 1
}

test "closing the wrong street is an own goal" {
  // Everyone is left with South Avenue's 19 minutes, and then 17 in Pudding Lane.
  tab = open_town("Little Braess")
  player.play_out(tab, [(250.0, 100.0), (250.0, 260.0)])
  expect tab.texts(css(".side.later")) == ["After 36.0 min 576 min in all"]
  expect headline(tab) == "Own goal. The town loses 16 minutes a night."
  expect tab.count(css(".earned")) == 0 and tab.count(css(".cheering")) == 0
}

test "half of Hubbub's best line just misses silver" {
  tab = open_town("Hubbub")
  player.play_out(tab, [(100.0, 450.0), (220.0, 380.0)])
  expect headline(tab) == saves(40)
  expect tab.texts(css(".medals li"))
    == ["Bronze! Save 1 min", "Silver Save 41 min", "Gold Save 81 min"]
}

test "a refused line doesn't keep the last line's score" {
  tab = open_town("Little Braess")
  player.play_out(tab, across_the_zip)
  player.draw(tab, across_town)
  expect tab.texts(css(".side.after")) == ["After ? Draw a line"]
}

test "pressing Skip twice doesn't lose the score" {
  tab = open_town("Little Braess")
  player.draw(tab, across_the_zip)
  tab.hover("Skip to the score")
  for _ in 0..2 {
    tab.pointer_down()
    tab.pointer_up()
  }

  expect tab.texts(css(".side.after")) == ["After 28.0 min 448 min in all"]
}

test "skipping partway gives the score and the report that watching does" {
  set_time_limit(120s)
  (watcher, skipper) = (open_town("Hubbub"), open_town("Hubbub"))
  player.draw(watcher, [(90.0, 365.0), (440.0, 365.0)])
  player.draw(skipper, [(90.0, 365.0), (440.0, 365.0)])
  wait(3s)
  skipper.click("Skip to the score")
  wait(15s)
  expect headline(watcher) == saves(81)
  for part in [css(".side"), css(".detail"), css(".signpost"), css(".report tbody tr")] {
    expect skipper.texts(part) == watcher.texts(part)
  }
}
