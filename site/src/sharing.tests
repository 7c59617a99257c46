import test_tabs { BrowserTab, css, open_tab, wait }
import ./geometry { Point }
import ./player { across_new_bridge, headline, line_link, open_link, open_town, saves }

with test_tabs

test "a link replays a line for a friend, who gets no medal for it" {
  tab = open_town("Twin Bridges")
  player.play_out(tab, across_new_bridge)

  friend = open_tab(player.copied_link(tab, "Share this line"), browser: "phone")
  friend.click("Skip to the score")
  expect headline(friend) == saves(138)
  expect friend.texts(css(".standing")) == ["0 of 6 golds"]
}

test "a link with a gap in its line, or an unknown town, is turned down" {
  for query in ["town=hubbub&line=5.5-500.5", "town=atlantis&line=5.5-9.5", "line="] {
    tab = open_tab("/?{query}")
    expect tab.is_visible("That link's line couldn't be read.")
    expect tab.count(css(".cone-line")) == 0 and tab.address() == "/"
  }
}

test "a player who draws the very line that came in their link wins its medal" {
  tab = open_tab("/?town=little_braess&line=400.240-422.240-444.240-466.240-480.240")
  tab.press_in(player.map(), "enter")
  for _ in 0..4 { tab.press("right") }
  tab.press("enter")
  tab.click("Skip to the score")
  expect tab.texts(css(".earned")) == ["Gold! Save 112 min"]
  expect tab.texts(css(".standing")) == ["1 of 6 golds"]
}

fn see_the_score(tab: BrowserTab, is_watched: Bool) {
  if is_watched { wait(15s) } else { tab.click("Skip to the score") }
  expect tab.count(css(".earned.gold")) == 1
}

test "the medals are just those that the player drew, whatever link they came by" {
  set_time_limit(120s)

  // A line of 11 or 12 steps from the cursor's first place wins gold in both of these towns.
  link = line_link(:little_braess, [Point(400, 240), Point(400 + 11 * 20, 240)])
  (town, steps) = (each("Twin Bridges", "Little Braess"), each(11, 12))
  is_watched = each(false, true)
  golds = css("[role=tab]:has(.gold)")

  tab = open_link(link)
  see_the_score(tab, is_watched)
  expect tab.count(golds) == 0

  tab.click(css("[role=tab]", showing: town))
  tab.press_in(player.map(), "enter")
  for _ in 0..steps { tab.press("right") }
  tab.press("enter")
  see_the_score(tab, is_watched)
  expect tab.texts(golds) == [town]
}

const zip_link = "/?town=little_braess&line=400.240-422.240-444.240-466.240-480.240"

test "a link outlasts a reload until its line is cleared, which wins nothing" {
  tab = open_tab(zip_link)
  tab.reload()
  expect tab.address() == zip_link and player.detail(tab) == "You closed The Zip."

  tab.click("Clear")
  expect tab.address() == "/" and tab.texts(css(".standing")) == ["0 of 6 golds"]
  expect player.notices(tab) == ["This line came with your link. Can you match it, or beat it?"]

  tab.reload()
  expect tab.name_of(player.map()) == "Map of Little Braess" and tab.count(css(".cone-line")) == 0
}

test "a link stays in the address for as long as its line is on the map" {
  tab = open_link(zip_link)
  player.go_to(tab, "Little Braess")
  player.draw(tab, [(30.0, 30.0), (32.0, 31.0)])
  tab.press("right")
  tab.press("escape")
  tab.click("Skip to the score")
  tab.click("Share this line")
  expect tab.address() == zip_link and tab.count(css(".cone-line")) == 1
}

type Move = drag | enter | clear | hint | other_town | next_town

test "moving on takes just the link out of the address, with no reload or step for Back" {
  set_time_limit(120s)
  move = each(Move.all)
  tab = open_link("/?earlier")

  // Hint is only offered short of gold, and Next town at it.
  code = if move == :hint { "20.20-42.20" } else { "440.240-460.240" }
  tab.visit("/?from=ada&town=little_braess&line={code}&lang=en#top")
  tab.click("Pause the cars")
  match move {
    :drag => player.drag(tab, [(30.0, 30.0), (120.0, 30.0)])
    :enter => tab.press_in(player.map(), "enter")
    :clear => tab.click("Clear")
    :hint => tab.click("Hint")
    :other_town => player.go_to(tab, "Hubbub")
    :next_town => {
      tab.click("Skip to the score")
      tab.click("Next town")
    }
  }

  wait(1s)
  expect tab.address() == "/?from=ada&lang=en#top" and tab.is_visible("Move the cars")
  expect (headline(tab) == "Laying cones…") == (move is :drag | :enter)
  expect tab.stored(:local, "cabinet") is none

  tab.back()
  expect tab.address() == "/?earlier"
}

test "a link whose line crosses no street doesn't ask to be matched" {
  tab = open_tab("/?town=little_braess&line=20.20-42.20-60.20")
  expect headline(tab) == "That line crosses no street."
  expect player.notices(tab) == ["This line came with your link."]
}

test "a link asks to be matched just when its line gets a score" {
  set_time_limit(120s)

  // In each town, these are a line on the grass, one that cuts it in two, and its gold.
  fixture = each(Fixture.all)
  lines = [
    ConeLine.through([Point(5, 5), Point(30, 5)]),
    ConeLine.through([Point(380, 0), Point(380, 600)]),
    fixture.gold().line,
  ]

  link = "/?town={fixture.name}&line={lines[each(0..3)].code()}"
  tab = open_tab(link)
  dare = if tab.is_visible("Skip to the score") { " Can you match it, or beat it?" } else { "" }
  expect player.notices(tab) == ["This line came with your link.{dare}"] and tab.address() == link
}

const not_kept =
  "This medal isn't kept, because the line came from a link. Drawing it yourself would count."

test "a link's gold says why it isn't kept, even when it's lengthened, until it's drawn afresh" {
  set_time_limit(120s)
  tab = open_link(line_link(:twin_bridges, [Point(540, 215), Point(660, 215)]))
  tab.click("Skip to the score")
  expect headline(tab) == saves(138)
  expect tab.is_visible(not_kept)

  player.draw(tab, [(660.0, 215.0), (680.0, 215.0)])
  wait(1m)
  expect tab.is_visible(not_kept) and tab.texts(css(".standing")) == ["0 of 6 golds"]

  tab.click("Clear")
  player.play_out(tab, across_new_bridge)
  expect not tab.is_visible(not_kept) and tab.texts(css(".standing")) == ["1 of 6 golds"]
}

test "a link's bronze isn't kept, but the gold that it's carried on to is" {
  set_time_limit(120s)
  tab = open_link(line_link(:hubbub, [Point(90, 365), Point(240, 365)]))
  tab.click("Skip to the score")
  expect headline(tab) == saves(40)
  expect tab.count(css(".earned.bronze")) == 1 and tab.is_visible(not_kept)

  player.play_out(tab, [(240.0, 365.0), (440.0, 365.0)])
  expect headline(tab) == saves(81)
  expect not tab.is_visible(not_kept) and tab.texts(css(".standing")) == ["1 of 6 golds"]
}

test "a link's line that crossed no street is the player's once it's carried across one" {
  tab = open_link(line_link(:little_braess, [Point(370, 235), Point(420, 235)]))
  player.play_out(tab, [(420.0, 235.0), (530.0, 235.0)])
  expect headline(tab) == saves(112) and tab.address() == "/"
  expect not tab.is_visible(not_kept) and tab.texts(css(".standing")) == ["1 of 6 golds"]
}

test "the words about a link's medal go while its line is carried on, and come back with Escape" {
  tab = open_link(line_link(:hubbub, [Point(90, 365), Point(240, 365)]))
  tab.click("Skip to the score")
  player.drag(tab, [(240.0, 365.0), (440.0, 365.0)])
  expect not tab.is_visible(not_kept)
  tab.press("escape")
  expect headline(tab) == saves(40) and tab.is_visible(not_kept)
  tab.pointer_up()
  expect tab.stored(:local, "cabinet") is none
}

type Deed = watch | skip | lengthen | take_back | cross_a_street | draw_afresh | reload

fn carry_out(tab: BrowserTab, deed: Deed) {
  keys = match deed {
    :watch => return wait(15s)
    :skip => return if tab.is_visible("Skip to the score") { tab.click("Skip to the score") }
    :reload => return tab.reload()
    :lengthen => "enter left enter"
    :take_back => "enter left escape right"
    :cross_a_street => "enter {"up ".repeat(7)}enter"
    :draw_afresh => "{"right ".repeat(5)}enter {"left ".repeat(5)}enter"
  }

  for key in keys.split(' ') { tab.press_in(player.map(), key) }
}

test "whatever's done with a link's line, a medal on show is either kept or said not to be" {
  set_time_limit(120s)
  tab = open_link(line_link(:little_braess, [Point(480, 240), Point(400, 240)]))
  for deed in [each(Deed.all), each(Deed.all), Deed.skip] {
    carry_out(tab, deed)
    is_on_show = tab.count(css(".earned")) > 0
    is_kept = tab.count(css("[role=tab] [role=img].medal")) > 0
    expect tab.is_visible(not_kept) == (is_on_show and not is_kept)
  }
}

test "a link's silver is said not to be kept, and a line with no medal needs no such words" {
  silver = open_link(line_link(:twin_bridges, [Point(260, 300), Point(360, 300)]))
  silver.click("Skip to the score")
  expect silver.count(css(".earned.silver")) == 1 and silver.is_visible(not_kept)

  own_goal = open_link(line_link(:hubbub, [Point(120, 120), Point(220, 220)]))
  own_goal.click("Skip to the score")
  expect headline(own_goal).starts_with("Own goal.") and not own_goal.is_visible(not_kept)
}
