import test_tabs { css }
import ./player { across_the_zip, detail, open_town }

with test_tabs

test "hints give away the gold line a street at a time, and start over in another town" {
  tab = open_town("Hubbub")
  tab.click("Hint")
  expect detail(tab) == "Gold takes 2 streets, including The Chute."
  tab.click("Hint")
  expect detail(tab) == "Gold takes 2 streets: The Chute, Market Street."
  expect tab.count(css(".hint")) == 2 and not tab.is_visible("Hint")

  tab.click("Frostwick")
  expect tab.count(css(".hint")) == 0
}

test "the first town shows the gesture until it's been won" {
  tab = open_town("Little Braess")
  expect tab.attribute(css(".demonstration path"), "d") == "M 370 235 L 530 235"
  player.play_out(tab, across_the_zip)
  tab.click("Clear")
  expect tab.count(css(".demonstration")) == 0
}

test "the rules open and close" {
  tab = open_town("Little Braess")
  tab.click("How to play")
  expect tab.is_visible("How can closing a street help?")
  expect tab.has_text(css(".rules"), "Drag from inside it to carry the line on")
  tab.click("Play on")
  expect not tab.is_visible("How can closing a street help?")
}
