import test_tabs { css, wait }
import ./player {
  across_the_zip, across_town, car_counts, center_of, detail, headline, map, open_town, press_all,
  saves, tab_to, usual_counts,
}

with test_tabs

test "a line shows what it would close, and closes it when it's let go" {
  tab = open_town("Little Braess")
  player.drag(tab, across_the_zip)
  wait(3s)
  expect headline(tab) == "Closing The Zip…" and detail(tab) == "31 cones left. Escape cancels."
  expect tab.count(css(".cone-line .cone")) == 9 and car_counts(tab) == usual_counts

  tab.pointer_up()
  expect tab.count(css(".car.blocked")) == 16
  wait(1s)
  expect detail(tab) == "Ada meets the cones, and goes by North Avenue: 36 min."
  expect car_counts(tab) == "16 cars, 1 car, 0 cars, 15 cars, 15 cars"
  expect tab.count(css(".car.blocked")) == 15 and tab.texts(css(".shout")) == ["Ada"]

  // Ada has left Pudding Lane, so it takes Bo 16 minutes after South Avenue's 19.
  wait(1s)
  expect detail(tab) == "Bo meets the cones, and goes by South Avenue: 35 min."
  expect tab.texts(css(".shout")) == ["Bo"]

  wait(10s)
  expect headline(tab) == saves(112)
  expect detail(tab) == "You closed The Zip. After 16 switches, nobody can do better alone."
  expect car_counts(tab) == "8 cars, 8 cars, 8 cars, 8 cars, 0 cars"
  expect tab.texts(css(".signpost .minutes")) == ["9 min", "19 min", "19 min", "9 min", "Shut"]
}

test "a line that leaves anyone with no way home is refused, and the next one is played" {
  tab = open_town("Little Braess")
  player.drag(tab, across_town)
  expect headline(tab) == "Careful! Ada, Bo and 14 others would have no way home."
  tab.pointer_up()
  wait(5s)
  expect headline(tab) == "Refused! Ada, Bo and 14 others would have no way home."
  expect car_counts(tab) == usual_counts and tab.count(css(".road.closed")) == 0

  player.play_out(tab, across_the_zip)
  expect tab.count(css(".road.closed")) == 1
}

test "a ring round one crew's workplace is refused for just that crew" {
  tab = open_town("Twin Bridges")
  player.draw(tab, [(530.0, 550.0), (530.0, 400.0), (650.0, 400.0), (680.0, 520.0)])
  expect headline(tab) == "Refused! Quinn, Rosa and 2 others would have no way home."
}

test "a line on the grass isn't scored" {
  tab = open_town("Little Braess")
  player.draw(tab, [(30.0, 30.0), (200.0, 40.0)])
  expect headline(tab) == "That line crosses no street."
}

test "a click doesn't wipe the score" {
  tab = open_town("Little Braess")
  player.play_out(tab, across_the_zip)
  player.draw(tab, [(30.0, 30.0), (32.0, 31.0)])
  expect headline(tab) == saves(112)
}

test "Escape cancels a line, even if the drag goes on" {
  tab = open_town("Little Braess")
  player.drag(tab, across_the_zip)
  tab.press("escape")
  tab.point_at(map(), 370.0, 300.0)
  tab.pointer_up()
  wait(3s)
  expect tab.count(css(".cone-line")) == 0 and car_counts(tab) == usual_counts
}

test "a second finger doesn't move the line, and an interrupted touch drops it" {
  tab = open_town("Little Braess")
  tab.finger_down(map(), 370.0, 235.0)
  tab.finger_move(map(), 530.0, 235.0)
  tab.finger_down(map(), 800.0, 50.0, finger: 2)
  tab.finger_move(map(), 850.0, 50.0, finger: 2)
  tab.finger_up(finger: 2)
  expect headline(tab) == "Closing The Zip…"
  tab.cancel_touch()
  expect tab.count(css(".cone-line")) == 0
}

test "a new line, Clear or a change of town stops the switching" {
  set_time_limit(120s)
  tab = open_town("Little Braess")
  player.draw(tab, across_the_zip)
  wait(2s)
  match each("line", "clear", "town") {
    "line" => player.drag(tab, [(30.0, 30.0), (200.0, 40.0)])
    "clear" => tab.click("Clear")
    else => {
      tab.click("Great Snarl")
      player.go_to(tab, "Little Braess")
    }
  }

  wait(10s)
  expect car_counts(tab) == usual_counts and tab.count(css(".car.blocked")) == 0
}

test "on a phone, the map is on its side and a line still lands under the finger" {
  tab = open_town("Little Braess")
  tab.resize(390, 800)
  expect tab.attribute(map(), "viewBox") == "0 0 600 900"
  expect not tab.overflows_horizontally(css("html"))
  player.drag(tab, [(350.0, 260.0), (500.0, 260.0)])
  expect headline(tab) == "Closing Mill Lane…"
}

test "a line can be drawn with the keyboard" {
  tab = open_town("Little Braess")
  tab.press_in(map(), "enter")
  for _ in 0..4 { tab.press("right") }
  expect headline(tab) == "Closing The Zip…"
  tab.press("space")
  tab.click("Skip to the score")
  expect headline(tab) == saves(112)
}

test "leaving the map drops a line that the keyboard has half drawn" {
  tab = open_town("Little Braess")
  tab.press_in(map(), "enter")
  tab.press("right")
  expect tab.count(css(".cone-line")) == 1
  tab.focus("Pause the cars")
  expect tab.count(css(".cone-line")) == 0
}

test "on a turned map, the arrows still move the cursor the way that they point" {
  tab = open_town("Little Braess")
  tab.resize(390, 800)
  tab.press_in(map(), "up")
  start = tab.bounding_box(css(".cursor"))
  tab.press("right")
  tab.press("down")
  end = tab.bounding_box(css(".cursor"))
  expect end.x > start.x and end.y > start.y
}

test "a lone cone closes nothing, even on a street's center line" {
  tab = open_town("Little Braess")
  tab.press_in(map(), "right")
  tab.press("enter")
  tab.press("enter")
  expect headline(tab) == "That line crosses no street."

  tab.visit("/?town=little_braess&line=450.300")
  expect headline(tab) == "That line crosses no street."
  expect tab.count(css(".cone-line .cone")) == 1 and tab.count(css(".road.closed")) == 0
}

test "playing and building each have a cursor, and only the builder's keeps its place" {
  tab = open_town("My town")
  tab_to(tab, map())
  press_all(tab, "right right")
  expect center_of(tab, ".cursor") == "440, 240"
  tab.focus("Pause the cars")
  expect tab.count(css(".cursor")) == 0
  tab.press_in(map(), "right")
  expect center_of(tab, ".cursor") == "420, 240"

  tab.click("Build")
  tab_to(tab, map())
  press_all(tab, "right right")
  expect center_of(tab, ".crosshair") == "470, 300" and tab.count(css(".cursor")) == 0
  tab.focus("Pause the cars")
  expect center_of(tab, ".crosshair") == "470, 300"
  tab.press_in(map(), "right")
  expect center_of(tab, ".crosshair") == "480, 300"
}

test "a mouse's click drops a line that the keyboard has half drawn" {
  tab = open_town("Little Braess")
  tab_to(tab, map())
  press_all(tab, "enter right right right")
  expect headline(tab) == "Closing The Zip…"
  player.draw(tab, [(200.0, 500.0)])
  expect tab.count(css(".cone-line")) == 0 and tab.texts(css(".standing")) == ["0 of 6 golds"]
}

test "the keys do nothing to a line that the pointer is drawing" {
  tab = open_town("Little Braess")
  player.drag(tab, across_the_zip)
  press_all(tab, "down enter space")
  expect headline(tab) == "Closing The Zip…" and player.cones(tab).last() == "530,235"
  expect tab.count(css(".cursor")) == 0
}
