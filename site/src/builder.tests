import test_tabs { css }
import ./player {
  across_the_zip, best_of_112, go_to, headline, my_best, name_town, no_best, notices, open_builder,
  open_town, start_again, street_names, town_name,
}

with test_tabs

test "Undo takes back each edit, newest first, and a reload keeps only the town" {
  tab = open_builder()
  expect tab.is_disabled("Undo")
  name_town(tab, " Ford ")
  start_again(tab, "Copy of Great Snarl")
  start_again(tab, "Empty map")
  go_to(tab, "Hubbub")
  go_to(tab, "My town")

  for expected in [("New town", 0), ("Great Snarl", 18)] {
    expect (town_name(tab), street_names(tab).size) == expected
    tab.click("Undo")
  }

  tab.reload()
  go_to(tab, "My town")
  tab.click("Build")
  expect town_name(tab) == "Ford" and street_names(tab).size == 5 and tab.is_disabled("Undo")
}

test "a name that's blank or too long is refused, and leaves nothing to undo" {
  tab = open_builder()
  name_town(tab, each("  ", "x".repeat(21)))
  expect notices(tab) == ["A name needs 1 to 20 characters."] and tab.is_disabled("Undo")
  expect town_name(tab) == "Little Braess" and tab.value("Town's name") == "Little Braess"
}

test "pressing Build scores a line, whose best outlasts a renaming and comes back with Undo" {
  tab = open_town("My town")
  player.draw(tab, across_the_zip)
  tab.click("Build")
  expect notices(tab) == ["Your line in My town saved 112 minutes, and is your new best."]
  expect tab.count(css(".cone-line")) == 0
  name_town(tab, "Ford")
  expect my_best(tab) == best_of_112
  start_again(tab, "Copy of Hubbub")
  expect my_best(tab) == no_best
  for _ in 0..2 {
    tab.click("Undo")
    expect my_best(tab) == best_of_112
  }
}

test "an empty map says what it needs, and can't be played" {
  tab = open_builder()
  start_again(tab, "Empty map")
  expect headline(tab)
    == "This town can't be played yet. It needs a crew, with a workplace and a home."
  player.draw(tab, across_the_zip)
  expect tab.is_disabled("Play") and tab.count(css(".cone-line, .car")) == 0
}

test "Undo never erases another tab's edit, but outlasts its new best" {
  set_time_limit(120s)
  (first, second) = (open_builder(), open_town("My town"))
  name_town(first, "Ford")
  player.play_out(second, across_the_zip)
  first.click("Undo")
  expect town_name(second) == "Little Braess" and my_best(first) == best_of_112
  expect second.count(css(".cone-line")) == 1

  name_town(first, "Ford")
  second.click("Build")
  start_again(second, "Copy of Hubbub")
  expect town_name(first) == "Hubbub" and first.is_disabled("Undo")
  expect notices(first) == ["My town was changed in another tab."]
}

test "building goes on while the browser's storage is full" {
  tab = open_builder()
  name_town(tab, "Ford")
  tab.set_storage_full(true)
  start_again(tab, "Copy of Hubbub")
  name_town(tab, "Din")
  expect town_name(tab) == "Din" and street_names(tab).size == 11
  tab.click("Undo")
  expect town_name(tab) == "Hubbub"
}
