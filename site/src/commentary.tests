import test_tabs { css, open_tab }
import ./geometry { Point }
import ./player { detail, line_link }

with test_tabs

test "the closed streets are all named, before the score and after it, however many there are" {
  set_time_limit(120s)

  // Each stretch of this line closes one more street in Great Snarl.
  corners = [
    Point(70, 215), Point(130, 250), Point(140, 340), Point(260, 440), Point(510, 470),
    Point(620, 400), Point(680, 250),
  ]

  count = each(1..corners.size)
  tab = open_tab(line_link(:great_snarl, corners[..count + 1]))
  closed = tab.texts(css(".signpost.closed .name"))
  expect closed.size == count

  first_ones = if count == 1 { "" } else { "{closed[..count - 1].join(", ")} and " }
  sentence = "You closed {first_ones}{closed[count - 1]}."
  expect detail(tab) == sentence
  tab.click("Skip to the score")
  expect detail(tab).starts_with("{sentence} After")
}

test "each of the league's towns opens with its own story" {
  tab = player.open_town("Little Braess")
  expect detail(tab) == "Every baker takes the shortcut, so every baker sits in both jams."
  player.go_to(tab, "Frostwick")
  expect detail(tab)
    == "The welders cut through everyone's evening. Someone has to go the long way."
}
