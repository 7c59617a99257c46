import test_tabs { BrowserTab, css, wait }
import ./player {
  detail, fill, headline, junction, map, notices, open_builder, press_all, start_again,
  street_names, tab_to,
}

with test_tabs

fn click_at(tab: BrowserTab, x: F64, y: F64) { player.draw(tab, [(x, y)]) }

fn open_form(tab: BrowserTab) -> Text { tab.texts(css("dialog h2")).join("") }

test "a mouse adds junctions just where it's clicked, and is told why not" {
  set_time_limit(120s)
  tab = open_builder()
  tab.click("Junction")
  for (x, y) in [(100.0, 201.0), (401.0, 300.0), (49.0, 100.0)] { click_at(tab, x, y) }
  expect tab.is_disabled("Undo")
    and notices(tab).sorted() == [
      "A junction has to be at least 50 from the map's edge.",
      "Junctions have to be at least 100 apart.",
      "The Zip would pass less than 50 from a junction that it doesn't end at.",
    ]

  for (x, y) in [(100.0, 200.0), (400.0, 300.0), (50.0, 100.0)] { click_at(tab, x, y) }
  expect [5, 6, 7].map(number => junction(tab, number)) == ["100, 200", "400, 300", "50, 100"]
}

test "a drag moves a junction as one edit, unless it's refused or canceled" {
  set_time_limit(120s)
  tab = open_builder()
  player.drag(tab, [(450.0, 110.0), (450.0, 450.0)])
  expect detail(tab) == "Careful! Junctions have to be at least 100 apart."
  expect tab.count(css(".survey.refused line")) == 3
  tab.pointer_up()
  player.drag(tab, [(450.0, 110.0), (500.0, 80.0)])
  tab.press("escape")
  tab.pointer_up()
  expect junction(tab, 2) == "450, 110" and tab.is_disabled("Undo") and open_form(tab) == ""

  player.draw(tab, [(460.0, 100.0), (500.0, 90.0), (560.0, 60.0)])
  expect junction(tab, 2) == "550, 70" and open_form(tab) == ""
  tab.click("Undo")
  expect junction(tab, 2) == "450, 110" and tab.is_disabled("Undo")
}

test "a mouse moves a junction after 16 of the map's units, and until then it's a click" {
  tab = open_builder()
  player.draw(tab, [(450.0, 110.0), (465.0, 110.0)])
  expect open_form(tab) == "Junction 2" and tab.stored(:local, "my_town") is none
  tab.click("Cancel")
  player.draw(tab, [(450.0, 110.0), (466.0, 110.0)])
  wait(1s)
  expect open_form(tab) == ""

  tab.reload()
  player.go_to(tab, "My town")
  expect junction(tab, 2) == "466, 110"
}

test "a click opens the junction or the street that's under it, or whose sign is" {
  set_time_limit(120s)
  tab = open_builder()
  for (x, y, title) in [
    (110.0, 310.0, "Junction 1"), (445.0, 160.0, "The Zip"), (646.0, 166.0, "North Avenue"),
  ] {
    click_at(tab, x, y)
    expect open_form(tab) == title
    tab.press("escape")
  }

  click_at(tab, 60.0, 60.0)
  expect open_form(tab) == ""
}

test "two clicks or a drag join two junctions, if a street can go there" {
  set_time_limit(120s)
  tab = open_builder()
  tab.click("Street")
  player.draw(tab, [(100.0, 300.0), (800.0, 300.0)])
  expect notices(tab) == ["Street 1 would cross The Zip."] and open_form(tab) == ""

  player.open_street(tab, "The Zip")
  tab.click("Remove")
  click_at(tab, 100.0, 300.0)
  expect detail(tab) == "Now pick the junction to join to junction 1."
  click_at(tab, 800.0, 300.0)
  fill(tab, [("Name", "High Street"), ("Kind", "Lane"), ("Minutes when empty", "2")])
  expect street_names(tab)[4] == "High Street"
  expect headline(tab) == "Ready to play. The usual evening takes 288 min in all."
}

test "a street that's half made outlasts the focus, but not Escape or a click on the grass" {
  advice = "Pick two junctions to join them, or drag from one to the other."
  tab = open_builder()
  tab.click("Street")
  click_at(tab, 100.0, 300.0)
  expect detail(tab) == "Now pick the junction to join to junction 1."
  tab.focus("Pause the cars")
  expect detail(tab) == "Now pick the junction to join to junction 1."
  tab.press("escape")
  expect detail(tab) == advice

  click_at(tab, 100.0, 300.0)
  expect detail(tab) != advice
  click_at(tab, 60.0, 60.0)
  expect detail(tab) == advice and notices(tab).is_empty() and open_form(tab) == ""
  expect tab.stored(:local, "my_town") is none
}

test "Escape is heard even when nothing has the focus" {
  tab = open_builder()
  tab.click("Street")
  click_at(tab, 100.0, 300.0)
  tab.click(css("h1"))
  expect tab.count(css(".survey .ring")) == 1 and tab.count(css(":focus")) == 0
  tab.press("escape")
  expect tab.count(css(".survey .ring")) == 0
}

test "a street that's half made is forgotten when its town goes" {
  tab = open_builder()
  tab.click("Street")
  click_at(tab, 800.0, 300.0)
  expect tab.count(css(".survey .ring")) == 1
  start_again(tab, "Copy of Hubbub")
  expect tab.count(css(".survey .ring")) == 0
}

// With nowhere to go `to`, this is a tap, in which the finger slips a little, as one does.
fn touch(tab: BrowserTab, from: (F64, F64), to: (F64, F64)? = none) {
  player.swipe(tab, from, to else (from.0 + 6.0, from.1 + 6.0))
  wait(1s)
}

test "a town can be built by touch on a phone" {
  set_time_limit(120s)
  tab = open_builder()
  tab.resize(390, 800)
  start_again(tab, "Empty map")
  expect player.is_turned(tab)
  tab.tap("Junction")
  for spot in [(100.0, 300.0), (450.0, 100.0), (700.0, 300.0)] { touch(tab, spot) }
  tab.tap("Street")
  touch(tab, (100.0, 300.0), to: (450.0, 100.0))
  tab.tap("Add")
  for spot in [(450.0, 100.0), (700.0, 300.0)] { touch(tab, spot) }
  tab.tap("Add")

  tab.tap("Select")
  touch(tab, (450.0, 100.0), to: (450.0, 500.0))
  touch(tab, (275.0, 400.0))
  expect open_form(tab) == "Street 1"
  fill(tab, [("Minutes when empty", "5")])
  tab.tap("New crew")
  tab.tap("Add")
  expect [1, 2, 3].map(number => junction(tab, number)) == ["100, 300", "450, 500", "700, 300"]
  expect headline(tab) == "Ready to play. The usual evening takes 120 min in all."
  expect not tab.overflows_horizontally(css("html"))
}

fn choose_by_keys(tab: BrowserTab, title: Str) {
  tab_to(tab, title, key: "shift+tab")
  tab.press("enter")
  tab_to(tab, map())
}

test "a town can be built by the keyboard alone" {
  set_time_limit(120s)
  tab = open_builder()
  tab_to(tab, "Start again")
  press_all(tab, "enter enter")
  choose_by_keys(tab, "Junction")
  press_all(tab, "enter {"right ".repeat(10)}enter")
  choose_by_keys(tab, "Street")
  press_all(tab, "enter {"left ".repeat(7)}enter enter")
  expect street_names(tab) == ["Street 1"] and tab.is_focused(map())

  choose_by_keys(tab, "Select")
  press_all(tab, "space up up space")
  expect [1, 2].map(number => junction(tab, number)) == ["450, 280", "550, 300"]
  tab_to(tab, "New crew")
  press_all(tab, "enter tab enter")
  expect headline(tab) == "Ready to play. The usual evening takes 80 min in all."
}
