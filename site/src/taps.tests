// These tell a finger's tap from its drag. A finger slips a little, even when it taps.
import test_tabs { BrowserTab, css, wait }
import ./player { cones, headline, map, open_on_touch_screen, saves }

with test_tabs

fn play_by_finger(tab: BrowserTab, from: (F64, F64), to: (F64, F64)) {
  player.swipe(tab, from, to)
  tab.click("Skip to the score")
}

// The finger lands on a point of the town. Each slip is from there, in pixels right and down.
fn land_and_slip(tab: BrowserTab, spot: (F64, F64), slips: [(F64, F64)]) {
  (x, y) = player.on_map(tab, spot)
  box = tab.bounding_box(map())
  pixel = 900.0 / max(box.width, box.height)
  tab.finger_down(map(), x, y)
  for (right, down) in slips { tab.finger_move(map(), x + right * pixel, y + down * pixel) }
  tab.finger_up()
  wait(500ms)
}

test "a tap that slips leaves the line and its result" {
  set_time_limit(120s)
  (width, height) = each((390, 800), (844, 390), (667, 375))
  tab = open_on_touch_screen("Little Braess", width, height)
  play_by_finger(tab, (370.0, 235.0), (530.0, 235.0))
  laid = cones(tab)
  for slip in [5.0, 11.0] {
    land_and_slip(tab, (200.0, 500.0), [(0.0, slip)])
    expect cones(tab) == laid and laid.size == 9 and headline(tab) == saves(112)
  }
}

test "a finger's drag begins where it landed" {
  tab = open_on_touch_screen("Little Braess", 390, 800)
  play_by_finger(tab, (370.0, 235.0), (530.0, 235.0))
  land_and_slip(tab, (200.0, 500.0), [(0.0, 20.0)])
  expect cones(tab) == ["200,500", "222,500", "233,500"]
}

test "a tap that slips inside the ring lays no cones" {
  tab = open_on_touch_screen("Great Snarl", 390, 800)
  play_by_finger(tab, (70.0, 215.0), (105.0, 258.0))
  land_and_slip(tab, (115.0, 293.0), [(0.0, 5.0)])
  expect cones(tab).size == 4 and headline(tab) == saves(52)
}

test "a tap that slips on a junction opens it, and doesn't move it" {
  tab = open_on_touch_screen("My town", 390, 800)
  tab.tap("Build")
  land_and_slip(tab, (450.0, 110.0), [(0.0, 11.0)])
  expect tab.texts(css("dialog h2")) == ["Junction 2"]
  expect (tab.value("West to east"), tab.value("North to south")) == ("450", "110")
}

// Each of these is just 12 pixels from where the finger landed, and together they go much further.
const widest_slips = [
  (0.0, 12.0), (-9.6, 7.2), (-12.0, 0.0), (0.0, -12.0), (7.2, -9.6), (12.0, 0.0),
]

type Line = scored | from_link | half_drawn

test "no tap changes any line, at any size of map, in the ring or out of it" {
  set_time_limit(240s)
  (width, height) = each((320, 640), (667, 375), (1366, 1024))
  tab = open_on_touch_screen("Little Braess", width, height)
  for line in Line.all {
    match line {
      :scored => play_by_finger(tab, (370.0, 240.0), (480.0, 240.0))
      :from_link => {
        tab.visit("/?town=little_braess&line=440.240-460.240-480.240")
        tab.click("Skip to the score")
      }
      :half_drawn => {
        tab.press_in(map(), "enter")
        for key in ["right", "down"] { tab.press(key) }
      }
    }

    before = (cones(tab), headline(tab), tab.address())
    for spot in [(200.0, 100.0), (500.0, 260.0)] {
      land_and_slip(tab, spot, widest_slips)
      expect (line, (cones(tab), headline(tab), tab.address())) == (line, before)
    }
  }
}

test "a finger that gets more than 12 pixels away is dragging, even if it comes back" {
  set_time_limit(240s)
  (width, height) = each((320, 640), (1366, 1024))
  tab = open_on_touch_screen("Little Braess", width, height)
  for (x, slips) in [
    (100, [(0.0, 12.5)]),
    (200, [(-12.5, 0.0)]),
    (300, [(9.0, -9.0), (0.0, 0.0)]),
  ] {
    land_and_slip(tab, (F64(x), 60.0), slips)
    expect cones(tab)[0] == "{x},60"
  }
}

test "in Build, a tap that slips does what a still one does, with any tool" {
  set_time_limit(240s)
  (width, height) = each((320, 640), (1366, 1024))
  tab = open_on_touch_screen("My town", width, height)
  tab.tap("Build")
  land_and_slip(tab, (450.0, 110.0), widest_slips)
  expect tab.texts(css("dialog h2")) == ["Junction 2"]
  tab.tap("Cancel")

  tab.tap("Street")
  land_and_slip(tab, (450.0, 110.0), widest_slips)
  expect player.detail(tab) == "Now pick the junction to join to junction 2."
  expect tab.is_disabled("Undo")

  tab.tap("Junction")
  land_and_slip(tab, (100.0, 100.0), widest_slips)
  tab.tap("Junction 5")
  expect (tab.value("West to east"), tab.value("North to south")) == ("100", "100")
}

test "a mouse starts a line after 8 of the map's units, however few pixels that is" {
  tab = open_on_touch_screen("Little Braess", 667, 375)
  player.draw(tab, [(100.0, 60.0), (107.0, 60.0)])
  expect tab.count(css(".cone-line")) == 0
  player.draw(tab, [(100.0, 60.0), (108.0, 60.0)])
  expect cones(tab) == ["100,60", "108,60"]
}

test "in Build, a finger's tap puts back a junction that the keyboard has picked up" {
  tab = open_on_touch_screen("My town", 1280, 800)
  tab.tap("Build")
  tab.focus(map())
  player.press_all(tab, "{"up ".repeat(19)}space right")
  expect tab.count(css(".survey .ring")) == 1
  land_and_slip(tab, (60.0, 60.0), [])
  expect tab.count(css(".survey .ring")) == 0 and tab.is_disabled("Undo")
}
