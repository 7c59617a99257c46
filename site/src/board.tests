import test_tabs { BrowserTab, css }
import ./player { across_the_zip, headline, map, open_town }

with test_tabs

// `point_at` follows the map wherever it goes, but a hand only knows the window's pixels.
fn point_in_window(tab: BrowserTab, x: F64, y: F64) {
  box = tab.bounding_box(map())
  tab.point_at(map(), (x - box.x) * 900.0 / box.width, (y - box.y) * 600.0 / box.height)
}

test "after scrolling down to the report, the next line still goes where it's drawn" {
  set_time_limit(120s)
  tab = open_town("Little Braess")
  player.play_out(tab, across_the_zip)
  tab.scroll_by(map(), 0.0, 2000.0)

  // This is a level stroke over the top of The Zip.
  tab.point_at(map(), 360.0, 180.0)
  box = tab.bounding_box(map())
  expect box.y <= 0.0
  tab.pointer_down()
  for share in [0.42, 0.43, 0.6] {
    point_in_window(tab, box.x + share * box.width, box.y + 0.3 * box.height)
  }

  expect headline(tab) == "Closing The Zip…"
}
