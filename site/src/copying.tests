// These follow "Copy to My town" through the page.
import json
import test_tabs { BrowserTab, css, open_tab }
import ./blueprint { copy_of, line }
import ./challenge { Challenge, cafe, old_bridge_link }
import ./edits { Edit }
import ./geometry { Point }
import ./limits { crew }
import ./player {
  best_of_112, cones, first_town_with, headline, junction, my_best, no_best, open_link, play_out,
  saves, street_names, town_name,
}
import ./town_file { TownFile }

with test_tabs

fn hubbub_link() -> Text {
  dare = Challenge.of(copy_of(:hubbub), line(Point(90, 365), Point(440, 365)))
    else panic("that's Hubbub's gold")
  "/?challenge={dare.code()}"
}

fn question(tab: BrowserTab) -> Text { tab.texts(css("dialog")).join("") }

// Wins a best in My town, draws a line in a challenge, and presses the button.
fn try_to_copy(is_edited: Bool = true) -> BrowserTab {
  tab = player.open_builder()
  if is_edited { player.draw(tab, [(450.0, 110.0), (500.0, 110.0)]) }
  tab.click("Play")
  play_out(tab, [(370.0, 235.0), (560.0, 235.0)])
  tab.visit(hubbub_link())
  play_out(tab, [(90.0, 365.0), (240.0, 365.0)])
  tab.click("Copy to My town")
  tab
}

test "Copy to My town asks first, and declining changes nothing" {
  set_time_limit(120s)
  tab = try_to_copy()
  expect question(tab).contains("Little Braess") and question(tab).contains("112 minutes")
  if each(true, false) { tab.press("escape") } else { tab.click("Keep my town") }
  expect question(tab) == "" and town_name(tab) == "Hubbub" and tab.address() == hubbub_link()
  expect tab.texts(css("[role=tab][aria-selected=true]")) == ["Challenge"]
  expect cones(tab).size == 8 and headline(tab) == saves(40)

  tab.reload()
  player.go_to(tab, "My town")
  expect junction(tab, 2) == "500, 110" and my_best(tab) == best_of_112
}

test "agreeing copies the town, and Undo brings back the old one with its best" {
  set_time_limit(120s)
  (is_edited, old_place) = each((true, "500, 110"), (false, "450, 110"))
  tab = try_to_copy(is_edited: is_edited)
  tab.click("Replace it")
  expect town_name(tab) == "Hubbub" and street_names(tab).size == 11 and my_best(tab) == no_best
  expect tab.address() == "/" and player.tabs_after_the_league(tab) == ["My town"]
  expect tab.attribute("Build", "aria-pressed") == "true"
  tab.click("Undo")
  expect town_name(tab) == "Little Braess" and junction(tab, 2) == old_place
  expect my_best(tab) == best_of_112
}

test "a browser with nothing saved copies the town with no question" {
  (link, name, streets) = each((hubbub_link(), "Hubbub", 11), (old_bridge_link(), cafe, 8))
  tab = open_tab(link)
  tab.click("Copy to My town")
  expect question(tab) == "" and tab.is_enabled("Undo")
  expect town_name(tab) == name and street_names(tab).size == streets
}

fn edited(change: Edit) -> TownFile {
  TownFile { town: change.applied_to(copy_of(:little_braess)).sketch }
}

// Each differs from the first town in just one way.
fn kinds_of_work() -> List<TownFile> {
  [
    first_town_with("440.240-460.240"),
    edited(:rename("Café & <b>Co")),
    edited(:add_junction(Point(100, 100))),
    edited(:remove_street(4)),
    edited(:change_crew(0, crew(:baker, 15, 0, 3))),
    edited(:remove_crew(0)),
    edited(:start_again(copy_of(:hubbub))),
  ]
}

type Timing = before_the_press | during_the_question

test "no work is replaced until it's been named and agreed to, whenever another tab saves it" {
  set_time_limit(240s)
  (timing, is_heard) = (each(Timing.all), each(true, false))
  tab = open_link("/")
  for work in kinds_of_work() {
    earlier = if timing == :before_the_press {
      first_town_with("")
    } else {
      edited(:rename("Ford"))
    }

    tab.store(:local, "my_town", json.encode(earlier))
    tab.visit(hubbub_link())
    if timing == :during_the_question { tab.click("Copy to My town") }
    tab.store(:local, "my_town", json.encode(work), is_heard: is_heard)
    tab.click(if timing == :before_the_press { "Copy to My town" } else { "Replace it" })
    expect question(tab).contains(work.town.name) and tab.address() == hubbub_link()
    expect tab.stored(:local, "my_town") == json.encode(work)

    tab.click("Replace it")
    expect question(tab) == "" and town_name(tab) == "Hubbub" and tab.address() == "/"
  }
}

test "there's no question if My town is saved just as it first began, with no best" {
  tab = open_tab(hubbub_link())
  tab.store(:local, "my_town", json.encode(first_town_with(each("", "20.20-40.20"))))
  tab.click("Copy to My town")
  expect question(tab) == "" and town_name(tab) == "Hubbub" and tab.address() == "/"
}

test "pressing the button twice doesn't answer its question" {
  tab = open_tab(hubbub_link())
  tab.store(:local, "my_town", json.encode(edited(:rename("Ford"))))
  if each(true, false) {
    tab.double_click("Copy to My town")
  } else {
    tab.press_in("Copy to My town", "enter")
    tab.press("enter")
  }

  expect tab.stored(:local, "my_town") == json.encode(edited(:rename("Ford")))
}
