import json
import test_tabs { BrowserTab, css, wait }
import ./blueprint { copy_of }
import ./player {
  across_new_bridge, across_old_bridge, across_the_zip, best_of_112, detail, first_town_with, go_to,
  headline, my_best, no_best, notices, open_town, saves,
}

with test_tabs

test "My town begins as Little Braess, and keeps its own best with no medal or hint" {
  set_time_limit(120s)
  tab = open_town("My town")
  expect tab.texts(css(".before .total")) == ["560 min in all"] and my_best(tab) == no_best
  expect not tab.is_visible("Hint") and tab.count(css(".demonstration")) == 0
  player.play_out(tab, across_the_zip)
  expect detail(tab).starts_with("You closed The Zip.")
  expect headline(tab) == saves(112)
  expect tab.count(css(".medals")) == 0 and my_best(tab) == best_of_112
  expect not ["Hint", "Next town", "Share this line"].any(button => tab.is_visible(button))

  tab.reload()
  expect tab.texts(css(".standing")) == ["0 of 6 golds"] and not tab.is_visible("My best line")
  go_to(tab, "My town")
  expect my_best(tab) == best_of_112
  tab.click("My best line")
  tab.click("Skip to the score")
  expect headline(tab) == saves(112)
  expect tab.stored(:local, "cabinet") is none
}

test "a line that's left for the league is entered for My town" {
  tab = open_town("My town")
  player.draw(tab, across_the_zip)
  go_to(tab, "Little Braess")
  expect notices(tab) == ["Your line in My town saved 112 minutes, and is your new best."]
  expect not tab.is_visible("My best line")
}

test "pressing Skip twice doesn't lose a score that has nothing to share" {
  tab = open_town("My town")
  player.draw(tab, [(250.0, 100.0), (250.0, 260.0)])
  tab.hover("Skip to the score")
  for _ in 0..2 {
    tab.pointer_down()
    tab.pointer_up()
  }

  expect headline(tab) == "Own goal. The town loses 16 minutes a night."
}

test "a saved best is only what its line really saves" {
  tab = open_town("My town")
  for (code, best) in [("440.240-460.240", best_of_112), ("20.20-40.20", no_best), ("x", no_best)] {
    tab.store(:local, "my_town", json.encode(first_town_with(code)))
    expect my_best(tab) == best and tab.is_visible("My best line") == (best != no_best)
  }
}

test "a saved town that breaks a limit gives way to the first one" {
  tab = open_town("My town")
  broken = json.encode(first_town_with("440.240-460.240")).replace(`"size":16`, `"size":33`)
  tab.store(:local, "my_town", each(broken, "\{"))
  tab.reload()
  go_to(tab, "My town")
  expect tab.count(css(".tile")) == 16 and my_best(tab) == no_best
}

test "two tabs that play My town at once keep the better line" {
  set_time_limit(120s)
  (first, second) = (open_town("My town"), open_town("My town"))
  first.store(:local, "my_town", json.encode(TownFile { town: copy_of(:twin_bridges).sketch }))
  player.draw(first, across_old_bridge)
  player.draw(second, across_new_bridge)
  second.click("Clear")
  wait(15s)
  expect headline(first) == saves(80)
  expect [first, second].all(tab => my_best(tab) == "My best saves 138 minutes")
}

test "a line is dropped if another tab changes its town, whether or not that's been heard" {
  tab = open_town("My town")
  tab.click(css(".tile:last-child"))
  player.draw(tab, across_the_zip)
  wait(2s)

  var smaller = copy_of(:little_braess).sketch
  (smaller.crews[0].size, smaller.streets[1].minutes) = (15, 22)
  tab.store(:local, "my_town", json.encode(TownFile { town: smaller }), is_heard: each(true, false))
  wait(15s)
  expect tab.count(css(".cone-line")) == 0 and tab.count(css(".tile")) == 15
  expect my_best(tab) == no_best
}
