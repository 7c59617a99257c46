// The steps that a player takes, for the page tests to share.
import test_tabs { BrowserTab, css, open_blank_tab, open_tab }
import ./blueprint { copy_of }
import ./cone_line { ConeLine }
import ./geometry { Point }
import ./town_file { TownFile }
import ./towns { Fixture }

pub fn map() -> Text { css("#map") }

// The cars' frames are the slow part of a test.
fn have_few_frames(tab: BrowserTab) { tab.set_frame_rate(2) }

pub fn open_link(address: Str, browser: Str = "tab") -> BrowserTab {
  tab = open_tab(address, browser: browser)
  have_few_frames(tab)
  tab
}

// The address that replays the line which is drawn by dragging through these corners.
pub fn line_link(town: Fixture, corners: [Point]) -> Text {
  "/?town={town.name}&line={ConeLine.through(corners).code()}"
}

pub fn open_town(name: Str) -> BrowserTab {
  tab = open_link("/")
  go_to(tab, name)
  tab
}

pub fn open_on_touch_screen(name: Str, width: Int, height: Int) -> BrowserTab {
  tab = open_blank_tab()
  tab.add_touch_screen()
  tab.resize(width, height)
  tab.visit("/")
  have_few_frames(tab)
  go_to(tab, name)
  tab
}

pub fn go_to(tab: BrowserTab, name: Str) { tab.click(css("[role=tab]", showing: name)) }

pub fn tabs_after_the_league(tab: BrowserTab) -> List<Text> { tab.texts(css("[role=tab]"))[6..] }

// Presses at the first point, drags through the others, and doesn't let go.
pub fn drag(tab: BrowserTab, points: [(F64, F64)]) {
  for i, (x, y) in points {
    tab.point_at(map(), x, y)
    if i == 0 { tab.pointer_down() }
  }
}

pub fn draw(tab: BrowserTab, points: [(F64, F64)]) {
  drag(tab, points)
  tab.pointer_up()
}

pub fn play_out(tab: BrowserTab, points: [(F64, F64)]) {
  draw(tab, points)
  tab.click("Skip to the score")
}

pub fn is_turned(tab: BrowserTab) -> Bool {
  box = tab.bounding_box(map())
  box.height > box.width
}

// A point of the town in the map's own coordinates, which differ when a phone has it on its side.
pub fn on_map(tab: BrowserTab, spot: (F64, F64)) -> (F64, F64) {
  if is_turned(tab) { (600.0 - spot.1, spot.0) } else { spot }
}

// Drags a finger from one point of the town to another, and expects the map to keep still under it.
pub fn swipe(tab: BrowserTab, from: (F64, F64), to: (F64, F64)) {
  (start, end) = (on_map(tab, from), on_map(tab, to))
  tab.finger_down(map(), start.0, start.1)
  box = tab.bounding_box(map())
  tab.finger_move(map(), end.0, end.1)
  expect tab.bounding_box(map()) == box
  tab.finger_up()
}

pub fn press_all(tab: BrowserTab, keys: Str) {
  for key in keys.split(' ') { tab.press(key) }
}

pub fn tab_to(tab: BrowserTab, target: Str, key: Str = "tab") {
  for _ in 0..20 {
    if tab.is_focused(target) { return }
    tab.press(key)
  }

  panic("{key} never reaches {target}")
}

// Saves a gold for just these towns, as another tab might.
pub fn save_golds(tab: BrowserTab, towns: [Fixture]) {
  won = towns.map(fixture => `"` + fixture.name + `":{"minutes_saved":200,"line":""}`)
  tab.store(:local, "cabinet", `{"bests":{` + won.join(",") + "}}")
}

// My town as it first begins, saved with this code for its best line.
pub fn first_town_with(best_line: Str) -> TownFile {
  TownFile { town: copy_of(:little_braess).sketch, line: best_line }
}

pub fn headline(tab: BrowserTab) -> Text { tab.texts(css(".headline")).join("") }
pub fn detail(tab: BrowserTab) -> Text { tab.texts(css(".detail")).join("") }

// The headline for a line that has helped.
pub fn saves(minutes: Int) -> Text { "It helped! The town saves {minutes} minutes a night." }

pub fn notices(tab: BrowserTab) -> List<Text> {
  tab.texts(css("[data-kind]")).map(toast => toast.replace(" ×", ""))
}

pub fn car_counts(tab: BrowserTab) -> Text { tab.texts(css(".signpost .cars")).join(", ") }

// These lines are in Little Braess.
pub const across_the_zip = [(370.0, 235.0), (530.0, 235.0)]
pub const across_town = [(250.0, 30.0), (250.0, 570.0)]
pub const usual_counts = "16 cars, 0 cars, 0 cars, 16 cars, 16 cars"

// These are in Twin Bridges.
pub const across_old_bridge = [(260.0, 300.0), (360.0, 300.0)]
pub const across_new_bridge = [(540.0, 215.0), (660.0, 215.0)]

pub fn my_best(tab: BrowserTab) -> Text { tab.texts(css(".my-best")).join("") }
pub fn street_names(tab: BrowserTab) -> List<Text> { tab.texts(css(".signpost .name")) }

pub const best_of_112 = "My best saves 112 minutes"
pub const no_best = "No best saving yet"

pub fn open_builder() -> BrowserTab {
  tab = open_town("My town")
  tab.click("Build")
  tab
}

pub fn start_again(tab: BrowserTab, choice: Str) {
  tab.click("Start again")
  tab.click(choice)
}

pub fn town_name(tab: BrowserTab) -> Text { tab.texts(css(".town-name")).join("") }

pub fn name_town(tab: BrowserTab, name: Str) {
  tab.type("Town's name", name)
  tab.press("enter")
}

// Where the center of a circle on the map is, such as "450, 110".
pub fn center_of(tab: BrowserTab, selector: Str) -> Text {
  circle = css(selector)
  "{tab.attribute(circle, "cx") else ""}, {tab.attribute(circle, "cy") else ""}"
}

pub fn junction(tab: BrowserTab, number: Int) -> Text {
  center_of(tab, ":nth-child({number} of .junction)")
}

pub fn open_street(tab: BrowserTab, name: Str) { tab.click(css(".chip.street", showing: name)) }

// Fills in the form that's open, and sends it.
pub fn fill(tab: BrowserTab, entries: [(Str, Str)]) {
  for (label, text) in entries { tab.type(label, text) }
  tab.click(css("dialog .primary"))
}

pub fn signs(tab: BrowserTab) -> Text { tab.texts(css(".signpost .minutes")).join(", ") }

// Where each cone on the map stands, such as "370,235".
pub fn cones(tab: BrowserTab) -> List<Text> {
  (tab.attribute(css(".cone-line polyline"), "points") else "").split(' ').list().map(at => copy at)
}

pub fn copied_link(tab: BrowserTab, button: Str) -> Text {
  tab.click(button)
  "/?{(tab.copied() else panic("nothing was copied")).cut('?').1 else ""}"
}
