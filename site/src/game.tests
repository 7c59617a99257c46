import json
import test_tabs { BrowserTab, css, wait }
import ./player {
  across_new_bridge, across_old_bridge, across_the_zip, across_town, detail, go_to, headline, map,
  notices, open_town, saves,
}
import ./trophies { Best, Cabinet }

with test_tabs

const on_the_grass = [(30.0, 30.0), (120.0, 30.0)]
const zip_notice = "Your line in Little Braess saved 112 minutes, and is your new best."

fn saved_bests(tab: BrowserTab) -> List<(Text, Best)> {
  saved = tab.stored(:local, "cabinet") else return []
  json.decode<Cabinet>(saved).bests.map((town, best) => (town, best))
}

test "a line that's cleared before its score still wins its medal" {
  tab = open_town("Little Braess")
  player.draw(tab, across_the_zip)
  wait(1s)
  expect tab.texts(css(".standing")) == ["0 of 6 golds"] and saved_bests(tab).is_empty()

  tab.click("Clear")
  expect tab.count(css(".cone-line")) == 0 and tab.count(css(".earned, .report")) == 0
  expect tab.texts(css(".side.after")) == ["After ? Draw a line"]
  expect notices(tab) == [zip_notice]
  expect tab.texts(css(".standing")) == ["1 of 6 golds"]

  tab.reload()
  expect tab.texts(css(".standing")) == ["1 of 6 golds"]
  tab.click("My best line")
  expect detail(tab) == "You closed The Zip." and tab.count(css(".cone-line .cone")) == 9
}

test "a line that's left for another town is entered for its own" {
  tab = open_town("Twin Bridges")
  player.draw(tab, across_old_bridge)
  go_to(tab, "Hubbub")
  expect notices(tab) == ["Your line in Twin Bridges saved 80 minutes, and is your new best."]
  expect tab.texts(css("[role=tab]:has(.silver)")) == ["Twin Bridges"]
  expect tab.count(css("[role=tab] [role=img].medal")) == 1
  expect tab.name_of(map()) == "Map of Hubbub" and not tab.is_visible("My best line")
}

test "a line counts though the next is canceled, and a worse one gets no notice" {
  tab = open_town("Twin Bridges")
  player.draw(tab, across_new_bridge)
  tab.press("space")
  tab.press("escape")
  first_notice = "Your line in Twin Bridges saved 138 minutes, and is your new best."
  expect notices(tab) == [first_notice]
  expect tab.texts(css("[role=tab]:has(.gold)")) == ["Twin Bridges"]

  player.draw(tab, across_old_bridge)
  tab.click("Clear")
  expect notices(tab) == [first_notice]
  tab.click("My best line")
  tab.click("Skip to the score")
  expect detail(tab).starts_with("You closed New Bridge.")
  expect headline(tab) == saves(138)
}

type Ending = watch | skip | drag | space | clear | other_town

// Leaves the player in Hubbub, with no line in play.
fn end_line(tab: BrowserTab, ending: Ending) {
  match ending {
    :watch => wait(15s)
    :skip => tab.click("Skip to the score")
    :drag => player.draw(tab, on_the_grass)
    :space => tab.press("space")
    :clear => tab.click("Clear")
    :other_town => go_to(tab, "Frostwick")
  }

  go_to(tab, "Little Braess")
  go_to(tab, "Hubbub")
}

test "a finished line earns the same whether it's watched, skipped or left" {
  set_time_limit(120s)
  ending = each(Ending.all)
  tab = open_town("Hubbub")
  tab.click("Pause the cars")

  // These are an own goal, a bronze, a gold, and another gold that only ties.
  lines = [
    (Point(120, 120), Point(220, 220), 0), (Point(100, 450), Point(220, 380), 40),
    (Point(90, 365), Point(440, 365), 81), (Point(440, 365), Point(90, 365), 0),
  ]

  var bests = List<(Text, Best)>()
  for (start, end, new_best) in lines {
    player.draw(tab, [start, end].map(point => (F64(point.x), F64(point.y))))
    wait(1s)
    expect tab.is_visible("Skip to the score") and saved_bests(tab) == bests
    end_line(tab, ending)

    if new_best > 0 {
      code = ConeLine.through([start, end]).code()
      bests = [("hubbub", Best { minutes_saved: new_best, line: code })]
    }

    expect saved_bests(tab) == bests
    if new_best > 0 and ending is not :watch | :skip {
      expect notices(tab) == ["Your line in Hubbub saved {new_best} minutes, and is your new best."]
      tab.click("Dismiss")
      wait(1s)
    }

    expect notices(tab).is_empty()
  }
}

test "a half-drawn line and a refused one win nothing when they're left" {
  tab = open_town("Little Braess")
  player.drag(tab, across_the_zip)
  tab.press("escape")
  tab.pointer_up()

  player.draw(tab, across_town)
  tab.click("Clear")

  tab.press_in(map(), "enter")
  for _ in 0..4 { tab.press("right") }
  expect headline(tab) == "Closing The Zip…"
  go_to(tab, "Hubbub")
  expect saved_bests(tab).is_empty() and notices(tab).is_empty()
}

test "the notice doesn't interrupt a drag, even one that ends on it" {
  set_time_limit(120s)
  tab = open_town("Little Braess")
  player.draw(tab, across_the_zip)
  box = tab.bounding_box(map())
  tab.finger_down(map(), 620.0, 380.0)
  tab.finger_move(map(), 640.0, 400.0)
  wait(1s)
  expect notices(tab) == [zip_notice]

  toast = tab.bounding_box(css("[data-kind]"))
  scale = 900.0 / box.width
  tab.finger_move(map(), (toast.x + 20.0 - box.x) * scale, (toast.y + 20.0 - box.y) * scale)
  expect headline(tab) == "Closing Pudding Lane…" and tab.bounding_box(map()) == box
  tab.finger_up()
  expect detail(tab) == "You closed Pudding Lane."
}

test "a line isn't called a new best if another tab has just beaten it" {
  set_time_limit(120s)
  (first, second) = (open_town("Twin Bridges"), open_town("Twin Bridges"))
  player.draw(first, across_old_bridge)
  player.draw(second, across_new_bridge)
  second.click("Clear")
  first.click("Clear")
  expect notices(first).is_empty() and notices(second).size == 1
  expect saved_bests(first).map(((_, best)) => best.minutes_saved) == [138]
}
