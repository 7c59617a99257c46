// These follow a challenge through the page, from its link until the player leaves it.
import codec
import test_tabs { css }
import ./challenge { altered, cafe, old_bridge_link }
import ./geometry { Point }
import ./player {
  across_new_bridge, across_old_bridge, detail, go_to, headline, map, notices, open_builder,
  open_link, saves, street_names, tabs_after_the_league, town_name,
}

with test_tabs

test "a friend gets the town by its name, beats the challenge, and keeps nothing" {
  set_time_limit(120s)
  tab = open_builder()
  player.start_again(tab, "Copy of Twin Bridges")
  player.name_town(tab, cafe)
  tab.click("Play")
  player.draw(tab, across_old_bridge)
  expect not tab.is_visible("Challenge a friend")
  tab.click("Skip to the score")
  expect headline(tab) == saves(80)
  expect player.copied_link(tab, "Challenge a friend") == old_bridge_link()

  friend = open_link(old_bridge_link(), browser: "phone")
  expect town_name(friend) == "Café & <b>Co" and friend.count(css(".cone-line")) == 0
  expect friend.texts(css("[role=tab][aria-selected=true]")) == ["Challenge"]
  expect friend.texts(css(".before .total")) == ["853 min in all"]
  expect friend.texts(css(".medals li"))
    == ["Bronze Save 1 min", "Silver Save 40 min", "Gold Save 80 min"]
  friend.click("Hint")
  expect detail(friend) == "Gold takes 1 street: Old Bridge."

  player.play_out(friend, across_new_bridge)
  expect headline(friend) == "{saves(138)} You beat the challenge by 58 minutes."
  expect friend.texts(css(".earned")) == ["Gold! Save 80 min"]
  expect friend.texts(css(".standing")) == ["0 of 6 golds"] and not friend.is_visible("Next town")

  friend.reload()
  expect town_name(friend) == cafe and friend.count(css(".cone-line")) == 0
  expect friend.address() == old_bridge_link() and not friend.is_visible("My best line")
  go_to(friend, "Hubbub")
  expect friend.address() == "/" and tabs_after_the_league(friend) == ["My town"]
  go_to(friend, "My town")
  expect town_name(friend) == "Little Braess" and street_names(friend).size == 5
  expect friend.stored_keys(:local).is_empty()
}

test "matching a challenge doesn't beat it, and a better line can be sent back" {
  set_time_limit(120s)
  tab = open_link(old_bridge_link())
  player.play_out(tab, across_old_bridge)
  expect headline(tab) == saves(80)
  expect tab.count(css(".earned.gold")) == 1 and not tab.is_visible("Share this line")

  player.play_out(tab, across_new_bridge)
  reply = open_link(player.copied_link(tab, "Challenge a friend"), browser: "phone")
  player.play_out(reply, across_old_bridge)
  expect reply.texts(css(".earned")) == ["Silver! Save 69 min"] and town_name(reply) == cafe
}

test "a line that's left in a challenge wins nothing, and the rest of the address stays" {
  set_time_limit(120s)
  tab = open_link("{old_bridge_link()}&from=ada#top")
  player.draw(tab, across_new_bridge)
  tab.click("Clear")
  expect tab.address() == "{old_bridge_link()}&from=ada#top"
  player.draw(tab, across_new_bridge)
  go_to(tab, each("My town", "Twin Bridges"))
  expect tab.address() == "/?from=ada#top"
  expect notices(tab).is_empty() and tab.stored_keys(:local).is_empty()
}

test "a link that has a line as well as a challenge opens just the challenge" {
  set_time_limit(120s)
  maker = open_builder()
  player.start_again(maker, "Copy of Hubbub")
  maker.click("Play")
  player.play_out(maker, [(90.0, 365.0), (440.0, 365.0)])
  link = player.copied_link(maker, "Challenge a friend")

  replay = player.line_link(:twin_bridges, [Point(540, 215), Point(660, 215)])
  tab = open_link(link + replay.replace("/?", "&"))
  expect tab.texts(css("[role=tab][aria-selected=true]")) == ["Challenge"]
  expect tab.count(css(".cone-line")) == 0 and notices(tab).is_empty() and tab.address() == link
  expect detail(tab) == "A friend's line saves 81 minutes here. Can you beat it?"
  expect tab.texts(css(".medals li"))
    == ["Bronze Save 1 min", "Silver Save 41 min", "Gold Save 81 min"]

  tab.click("Hint")
  expect detail(tab) == "Gold takes 2 streets, including The Chute."
  tab.click("Hint")
  expect detail(tab) == "Gold takes 2 streets: The Chute, Market Street."
  expect not tab.is_visible("Hint")
}

test "another tab's building leaves a challenge as it is" {
  set_time_limit(120s)
  (tab, builder) = (open_link(old_bridge_link()), open_builder())
  player.draw(tab, across_old_bridge)
  player.start_again(builder, "Empty map")
  tab.click("Skip to the score")
  expect headline(tab) == saves(80)
}

test "a link that's been altered opens Little Braess, and leaves the address" {
  for code in [
    altered(it => it.town.streets[2].minutes = 0),
    altered(it => it.town.streets[2].to = 6),
    altered(it => it.town.crews[0].size = 29),
    altered(it => it.line = "20.20-40.20"),
    "",
    "%FF",
    codec.base64_url(`{"more":` + "[".repeat(5000)),
  ] {
    tab = open_link("/?challenge={code}")
    expect notices(tab) == ["That link's town couldn't be read."] and tab.address() == "/"
    expect tab.name_of(map()) == "Map of Little Braess"
      and tabs_after_the_league(tab) == ["My town"]
  }
}
