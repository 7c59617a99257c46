import test_tabs { BrowserTab, css }
import ./player { across_the_zip, headline, map, open_town }
import ./towns { Fixture }

with test_tabs

// `point_at` follows the map wherever it goes, but a hand only knows the window's pixels.
fn point_in_window(tab: BrowserTab, x: F64, y: F64) {
  box = tab.bounding_box(map())
  tab.point_at(map(), (x - box.x) * 900.0 / box.width, (y - box.y) * 600.0 / box.height)
}

test "after scrolling down to the report, the next line still goes where it's drawn" {
  set_time_limit(120s)
  tab = open_town("Little Braess")
  player.play_out(tab, across_the_zip)
  tab.scroll_by(map(), 0.0, 2000.0)

  // This is a level stroke over the top of The Zip.
  tab.point_at(map(), 360.0, 180.0)
  box = tab.bounding_box(map())
  expect box.y <= 0.0
  tab.pointer_down()
  for share in [0.42, 0.43, 0.6] {
    point_in_window(tab, box.x + share * box.width, box.y + 0.3 * box.height)
  }

  expect headline(tab) == "Closing The Zip…"
}

type Scene = waiting | switching | scored

fn set_scene(tab: BrowserTab, scene: Scene) {
  if scene == :waiting { return }
  tab.visit("/?town=little_braess&line=440.240-460.240")
  if scene == :scored { tab.click("Skip to the score") }
}

fn point_in_town(tab: BrowserTab, spot: (F64, F64)) {
  (x, y) = player.on_map(tab, spot)
  tab.point_at(map(), x, y)
}

// This closes nothing at first, then The Zip, and in the end it strands everyone.
const long_stroke = [(370.0, 300.0), (400.0, 300.0), (500.0, 300.0), (650.0, 500.0), (650.0, 120.0)]

test "the map keeps still for a whole drag, whatever the window and whatever came before" {
  set_time_limit(240s)
  (width, height) = each((1920, 1080), (1280, 800), (820, 1180), (390, 800), (844, 390))
  tab = open_town("Little Braess")
  tab.resize(width, height)
  for scene in Scene.all {
    set_scene(tab, scene)
    tab.scroll_by(map(), 0.0, 200.0)
    point_in_town(tab, long_stroke[0])
    box = tab.bounding_box(map())
    tab.pointer_down()
    for spot in long_stroke {
      point_in_town(tab, spot)
      expect tab.bounding_box(map()) == box
    }

    expect headline(tab).starts_with("Careful!")
    tab.pointer_up()
  }
}

test "the map keeps still while a line is carried on, and when Escape brings its report back" {
  set_time_limit(240s)
  (width, height) = each((1280, 800), (390, 800), (844, 390))
  tab = open_town("Little Braess")
  tab.resize(width, height)
  for scene in [Scene.switching, Scene.scored] {
    set_scene(tab, scene)
    tab.scroll_by(map(), 0.0, 200.0)
    point_in_town(tab, (460.0, 260.0))
    box = tab.bounding_box(map())
    tab.pointer_down()
    point_in_town(tab, (500.0, 300.0))
    expect headline(tab) == "Closing The Zip…" and tab.bounding_box(map()) == box
    tab.press("escape")
    expect tab.count(css(".report")) == 1 and tab.bounding_box(map()) == box
    tab.pointer_up()
  }
}

test "the map keeps still when the sixth gold arrives during a drag" {
  tab = open_town("Little Braess")
  tab.resize(440, 956)
  player.save_golds(tab, Fixture.all[1..])
  player.drag(tab, [(300.0, 370.0), (300.0, 400.0)])
  box = tab.bounding_box(map())
  player.save_golds(tab, Fixture.all)
  expect tab.is_visible("Champion!") and tab.bounding_box(map()) == box
}

// A medal can arrive during any drag. If anything above the map changed size, there would be some
// width of window at which the heading wrapped differently.
test "no medal changes the size of anything above the map" {
  set_time_limit(120s)
  tab = open_town("Little Braess")
  tab.resize(each(390, 1280), 800)
  parts = css(".masthead > *, [role=tab], #map")
  boxes = tab.bounding_boxes(parts)
  for golds in 1..=Fixture.all.size {
    player.save_golds(tab, Fixture.all[..golds])
    expect tab.bounding_boxes(parts) == boxes
  }
}

test "on a phone that's held sideways, the whole map shows, and a swipe beside it scrolls" {
  set_time_limit(120s)
  (width, height) = each((844, 390), (667, 375))
  tab = open_town("Little Braess")
  tab.resize(width, height)
  start = tab.bounding_box(map())
  expect F64(width) - (start.x + start.width) >= 80.0

  beside = css(".pitch")
  tab.finger_down(beside, start.width + 40.0, 200.0)
  tab.finger_move(beside, start.width + 40.0, 100.0)
  tab.finger_up()
  expect tab.bounding_box(map()).y < start.y and tab.count(css(".cone-line")) == 0

  tab.scroll_by(beside, 0.0, tab.bounding_box(map()).y - 8.0)
  box = tab.bounding_box(map())
  expect box.y >= 0.0 and box.y + box.height <= F64(height)
  player.draw(tab, across_the_zip)
  expect player.detail(tab) == "You closed The Zip."
}

test "a map that's too tall for a wide window shrinks to fit, with room beside it" {
  set_time_limit(120s)
  tab = open_town("Little Braess")
  for (width, height) in [
    (667, 417), (844, 535), (932, 430), (940, 599), (1000, 375), (1600, 439),
  ] {
    tab.resize(width, height)
    box = tab.bounding_box(map())
    expect box.height <= F64(height) and F64(width) - (box.x + box.width) >= 80.0
    expect box.height >= 0.85 * F64(height) and (box.width - 1.5 * box.height).abs() < 1.0
    expect not tab.overflows_horizontally(css("html"))
  }
}

test "a map that already fits keeps its size" {
  set_time_limit(120s)
  tab = open_town("Little Braess")
  for (width, height, expected) in [
    (667, 418, 627.0), (844, 536, 804.0), (900, 600, 860.0), (956, 440, 570.0), (1600, 440, 660.0),
    (1280, 800, 892.5), (820, 1180, 780.0), (390, 800, 366.0),
  ] {
    tab.resize(width, height)
    expect (width, height, tab.bounding_box(map()).width) == (width, height, expected)
  }
}

test "outside the league too, the map fits a phone and keeps still for a drag" {
  set_time_limit(240s)
  (width, height) = each((360, 740), (667, 375))
  tab = open_town("My town")
  tab.resize(width, height)
  for mode in ["Play", "Build"] {
    tab.click(mode)
    tab.scroll_by(map(), 0.0, 200.0)
    point_in_town(tab, (450.0, 110.0))
    box = tab.bounding_box(map())
    expect box.height <= F64(height) and not tab.overflows_horizontally(css("html"))
    tab.pointer_down()
    for spot in long_stroke {
      point_in_town(tab, spot)
      expect tab.bounding_box(map()) == box
    }

    tab.pointer_up()
  }
}

test "in Build on a phone, all of Undo is on the screen" {
  set_time_limit(120s)
  tab = player.open_on_touch_screen("My town", 390, 800)
  tab.tap("Build")
  for width in [390, 320, 384, 393, 402, 430] {
    tab.resize(width, 800)
    undo = tab.bounding_box("Undo")
    expect undo.x + undo.width <= F64(width) and not tab.overflows_horizontally(css("html"))
  }
}
