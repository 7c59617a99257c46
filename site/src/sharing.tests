import test_tabs { css, open_tab }
import ./player { headline, open_town }

with test_tabs

test "a link replays a line for a friend, who gets no medal for it" {
  tab = open_town("Twin Bridges")
  player.play_out(tab, [(540.0, 215.0), (660.0, 215.0)])
  tab.click("Share this line")
  link = tab.copied() else panic("nothing was copied")

  friend = open_tab("/?{link.cut('?').1 else ""}", browser: "phone")
  friend.click("Skip to the score")
  expect headline(friend) == "It helped! The town saves 138 minutes a night."
  expect friend.texts(css(".standing")) == ["0 of 6 golds"]
}

test "a link with a gap in its line, or an unknown town, is turned down" {
  for query in ["town=hubbub&line=5.5-500.5", "town=atlantis&line=5.5-9.5"] {
    tab = open_tab("/?{query}")
    expect tab.is_visible("That link's line couldn't be read.")
    expect tab.count(css(".cone-line")) == 0
  }
}
