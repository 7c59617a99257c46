// These save another tab's work in My town, which this tab may not hear of until it comes to save.
import json
import test_tabs { BrowserTab, css }
import ./blueprint { Blueprint, copy_of }
import ./player { notices, open_builder, open_town, start_again, town_name }
import ./town_file { TownFile }

with test_tabs

const changed_elsewhere = "My town was changed in another tab."

fn save_elsewhere(tab: BrowserTab, file: TownFile, is_heard: Bool) {
  tab.store(:local, "my_town", json.encode(file), is_heard: is_heard)
}

fn first_town_renamed() -> TownFile {
  var file = player.first_town_with("")
  file.town.name = "Ford"
  file
}

test "an edit is dropped, with a notice, if another tab has edited the town unheard" {
  tab = open_builder()
  theirs = each(TownFile { town: copy_of(:hubbub).sketch }, first_town_renamed())
  player.open_street(tab, "The Zip")
  save_elsewhere(tab, theirs, false)
  tab.click("Remove")
  expect tab.stored(:local, "my_town") == json.encode(theirs) and town_name(tab) == theirs.town.name
  expect notices(tab) == [changed_elsewhere] and tab.count(css("dialog")) == 0
  expect tab.is_disabled("Undo")
}

test "starting again isn't dropped, and Undo brings back the other tab's town" {
  tab = open_builder()
  save_elsewhere(tab, TownFile { town: copy_of(:hubbub).sketch }, false)
  start_again(tab, "Empty map")
  expect town_name(tab) == "New town" and notices(tab) == [changed_elsewhere]
  tab.click("Undo")
  expect town_name(tab) == "Hubbub" and tab.is_disabled("Undo")
}

test "another tab's new best drops no edit, and gets no notice" {
  tab = open_builder()
  save_elsewhere(tab, player.first_town_with("440.240-460.240"), each(true, false))
  player.name_town(tab, "Ford")
  expect town_name(tab) == "Ford" and player.my_best(tab) == player.best_of_112
  expect notices(tab).is_empty()
}

test "a line still counts if another tab only renames its town" {
  tab = open_town("My town")
  player.draw(tab, player.across_the_zip)
  save_elsewhere(tab, first_town_renamed(), each(true, false))
  tab.click("Skip to the score")
  expect town_name(tab) == "Ford" and player.my_best(tab) == player.best_of_112
}

test "only someone who was building is told of another tab's edit" {
  tab = open_town("My town")
  save_elsewhere(tab, TownFile { town: Blueprint.empty().sketch }, true)
  expect tab.is_disabled("Play") and notices(tab).is_empty()

  // An unfinished town is being built, though nobody pressed Build.
  save_elsewhere(tab, player.first_town_with(""), true)
  expect tab.is_enabled("Play") and notices(tab) == [changed_elsewhere]
}
