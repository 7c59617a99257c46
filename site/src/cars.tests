import test_tabs { BrowserTab, css }
import ./player { across_the_zip, open_town }

with test_tabs

// A car's transform begins "translate(x y)".
fn position(tab: BrowserTab, driver: Int) -> (F64, F64)? {
  transform = try tab.attribute(css(".fleet > :nth-child({driver + 1})"), "transform")
  (x, y) = (try transform.cut(')').0.strip_prefix("translate(")).cut(' ')
  (try x.to_float(), try (try y).to_float())
}

// It's the only street in the top right of Little Braess.
fn is_on_north_avenue(tab: BrowserTab, driver: Int) -> Bool {
  (x, y) = position(tab, driver) else panic("the car isn't on the map")
  x > 480.0 and y < 270.0
}

test "the cars move over to their drivers' new routes" {
  tab = open_town("Little Braess")
  everyone = List.filled_by(16, driver => driver)
  expect not everyone.any(driver => is_on_north_avenue(tab, driver))

  // Every other driver takes North Avenue, beginning with the first.
  player.play_out(tab, across_the_zip)
  seen = everyone.filter(driver => is_on_north_avenue(tab, driver))
  expect not seen.is_empty() and seen.all(driver => driver % 2 == 0)
}
