// These tell a finger's tap from its drag. A finger slips a little, even when it taps.
import test_tabs { BrowserTab, css, wait }
import ./player { cones, headline, map, open_on_touch_screen }

with test_tabs

fn saves(minutes: Int) -> Text { "It helped! The town saves {minutes} minutes a night." }

// A point of the town in the map's own coordinates, which differ when it's on its side.
fn on_map(tab: BrowserTab, spot: (F64, F64)) -> (F64, F64) {
  if tab.count(css("#map.turned")) == 1 { (600.0 - spot.1, spot.0) } else { spot }
}

fn play_by_finger(tab: BrowserTab, from: (F64, F64), to: (F64, F64)) {
  (start, end) = (on_map(tab, from), on_map(tab, to))
  tab.finger_down(map(), start.0, start.1)
  tab.finger_move(map(), end.0, end.1)
  tab.finger_up()
  tab.click("Skip to the score")
}

// The finger lands on a point of the town. Each slip is from there, in pixels right and down.
fn touch(tab: BrowserTab, spot: (F64, F64), slips: [(F64, F64)]) {
  (x, y) = on_map(tab, spot)
  box = tab.bounding_box(map())
  pixel = 900.0 / max(box.width, box.height)
  tab.finger_down(map(), x, y)
  for (right, down) in slips { tab.finger_move(map(), x + right * pixel, y + down * pixel) }
  tab.finger_up()
  wait(500ms)
}

test "a tap that slips leaves the line and its result" {
  set_time_limit(120s)
  (width, height) = each((390, 800), (844, 390), (667, 375))
  tab = open_on_touch_screen("Little Braess", width, height)
  play_by_finger(tab, (370.0, 235.0), (530.0, 235.0))
  laid = cones(tab)
  for slip in [5.0, 11.0] {
    touch(tab, (200.0, 500.0), [(0.0, slip)])
    expect cones(tab) == laid and laid.size == 9 and headline(tab) == saves(112)
  }
}

test "a finger's drag begins where it landed" {
  tab = open_on_touch_screen("Little Braess", 390, 800)
  play_by_finger(tab, (370.0, 235.0), (530.0, 235.0))
  touch(tab, (200.0, 500.0), [(0.0, 20.0)])
  expect cones(tab) == ["200,500", "222,500", "233,500"]
}

test "a tap that slips inside the ring lays no cones" {
  tab = open_on_touch_screen("Great Snarl", 390, 800)
  play_by_finger(tab, (70.0, 215.0), (105.0, 258.0))
  touch(tab, (115.0, 293.0), [(0.0, 5.0)])
  expect cones(tab).size == 4 and headline(tab) == saves(52)
}

test "a tap that slips on a junction opens it, and doesn't move it" {
  tab = open_on_touch_screen("My town", 390, 800)
  tab.tap("Build")
  touch(tab, (450.0, 110.0), [(0.0, 11.0)])
  expect tab.texts(css("dialog h2")) == ["Junction 2"]
  expect (tab.value("West to east"), tab.value("North to south")) == ("450", "110")
}
