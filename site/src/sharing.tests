import test_tabs { BrowserTab, css, open_tab, wait }
import ./geometry { Point }
import ./player { headline, open_town }

with test_tabs

test "a link replays a line for a friend, who gets no medal for it" {
  tab = open_town("Twin Bridges")
  player.play_out(tab, [(540.0, 215.0), (660.0, 215.0)])
  tab.click("Share this line")
  link = tab.copied() else panic("nothing was copied")

  friend = open_tab("/?{link.cut('?').1 else ""}", browser: "phone")
  friend.click("Skip to the score")
  expect headline(friend) == "It helped! The town saves 138 minutes a night."
  expect friend.texts(css(".standing")) == ["0 of 6 golds"]
}

test "a link with a gap in its line, or an unknown town, is turned down" {
  for query in ["town=hubbub&line=5.5-500.5", "town=atlantis&line=5.5-9.5"] {
    tab = open_tab("/?{query}")
    expect tab.is_visible("That link's line couldn't be read.")
    expect tab.count(css(".cone-line")) == 0
  }
}

test "a player who draws the very line that came in their link wins its medal" {
  tab = open_tab("/?town=little_braess&line=400.240-422.240-444.240-466.240-480.240")
  tab.press_in(player.map(), "enter")
  for _ in 0..4 { tab.press("right") }
  tab.press("enter")
  tab.click("Skip to the score")
  expect tab.texts(css(".earned")) == ["Gold! Save 112 min"]
  expect tab.texts(css(".standing")) == ["1 of 6 golds"]
}

fn see_the_score(tab: BrowserTab, is_watched: Bool) {
  if is_watched { wait(15s) } else { tab.click("Skip to the score") }
  expect tab.count(css(".earned.gold")) == 1
}

test "the medals are just those that the player drew, whatever link they came by" {
  set_time_limit(120s)

  // A line of 11 or 12 steps from the cursor's first place wins gold in both of these towns.
  linked = ConeLine.through([Point(400, 240), Point(400 + 11 * 20, 240)])
  (town, steps) = (each("Twin Bridges", "Little Braess"), each(11, 12))
  is_watched = each(false, true)
  golds = css("[role=tab]:has(.gold)")

  tab = open_tab("/?town=little_braess&line={linked.code()}")
  tab.set_frame_rate(2)
  see_the_score(tab, is_watched)
  expect tab.count(golds) == 0

  tab.click(css("[role=tab]", showing: town))
  tab.press_in(player.map(), "enter")
  for _ in 0..steps { tab.press("right") }
  tab.press("enter")
  see_the_score(tab, is_watched)
  expect tab.texts(golds) == [town]
}
