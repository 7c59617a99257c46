// These follow "Copy to My town" through the page.
import test_tabs { BrowserTab, css }
import ./blueprint { copy_of, line }
import ./challenge { Challenge }
import ./geometry { Point }
import ./player { best_of_112, cones, headline, my_best, no_best, play_out, town_name }

with test_tabs

fn hubbub_link() -> Text {
  dare = Challenge.of(copy_of(:hubbub), line(Point(90, 365), Point(440, 365)))
    else panic("that's Hubbub's gold")
  "/?challenge={dare.code()}"
}

fn question(tab: BrowserTab) -> Text { tab.texts(css("dialog")).join("") }

fn second_junction(tab: BrowserTab) -> Text {
  circle = css(":nth-child(2 of .junction)")
  "{tab.attribute(circle, "cx") else ""}, {tab.attribute(circle, "cy") else ""}"
}

// Builds a town with a best, draws a line in a challenge, and presses the button.
fn try_to_copy() -> BrowserTab {
  tab = player.open_builder()
  player.draw(tab, [(450.0, 110.0), (500.0, 110.0)])
  tab.click("Play")
  play_out(tab, [(370.0, 235.0), (560.0, 235.0)])
  tab.visit(hubbub_link())
  play_out(tab, [(90.0, 365.0), (240.0, 365.0)])
  tab.click("Copy to My town")
  tab
}

test "Copy to My town asks first, and declining changes nothing" {
  set_time_limit(120s)
  tab = try_to_copy()
  expect question(tab).contains("Little Braess") and question(tab).contains("112 minutes")
  if each(true, false) { tab.press("escape") } else { tab.click("Keep my town") }
  expect question(tab) == "" and town_name(tab) == "Hubbub" and tab.address() == hubbub_link()
  expect tab.texts(css("[role=tab][aria-selected=true]")) == ["Challenge"]
  expect cones(tab).size == 8 and headline(tab) == "It helped! The town saves 40 minutes a night."

  tab.reload()
  player.go_to(tab, "My town")
  expect second_junction(tab) == "500, 110" and my_best(tab) == best_of_112
}

test "agreeing copies the town, and Undo brings back the old one with its best" {
  set_time_limit(120s)
  tab = try_to_copy()
  tab.click("Replace it")
  expect town_name(tab) == "Hubbub" and my_best(tab) == no_best and tab.address() == "/"
  expect tab.attribute("Build", "aria-pressed") == "true"
  tab.click("Undo")
  expect town_name(tab) == "Little Braess" and second_junction(tab) == "500, 110"
  expect my_best(tab) == best_of_112
}

test "a browser with nothing saved copies the town with no question" {
  tab = test_tabs.open_tab(hubbub_link())
  tab.click("Copy to My town")
  expect question(tab) == "" and town_name(tab) == "Hubbub" and tab.is_enabled("Undo")
}
