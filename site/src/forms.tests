import test_tabs { BrowserTab, css }
import ./player {
  across_the_zip, best_of_112, car_counts, detail, fill, go_to, headline, my_best, no_best, notices,
  open_builder, open_street, open_town, saves, signs, start_again, street_names,
}

with test_tabs

fn set_minutes(tab: BrowserTab, street: Str, minutes: Str) {
  open_street(tab, street)
  fill(tab, [("Minutes when empty", minutes)])
}

fn type_junction(tab: BrowserTab, x: Str, y: Str) {
  tab.click("New junction")
  fill(tab, [("West to east", x), ("North to south", y)])
}

test "a slower North Avenue drops the best and changes the score, but only in My town" {
  set_time_limit(120s)
  tab = open_town("My town")
  player.draw(tab, across_the_zip)
  tab.click("Build")
  expect notices(tab) == ["Your line in My town saved 112 minutes, and is your new best."]
  open_street(tab, "The Zip")
  fill(tab, [("Name", "The Zoom")])
  expect my_best(tab) == best_of_112 and street_names(tab)[4] == "The Zoom"
  set_minutes(tab, "North Avenue", "22")
  expect my_best(tab) == no_best and signs(tab) == "17 min, 22 min, 19 min, 17 min, 1 min"
  tab.click("Undo")
  expect my_best(tab) == best_of_112

  set_minutes(tab, "North Avenue", "22")
  tab.click("Play")
  player.play_out(tab, across_the_zip)
  expect headline(tab) == saves(89)
  expect tab.texts(css(".total")) == ["560 min in all", "471 min in all"]
  expect car_counts(tab) == "7 cars, 7 cars, 9 cars, 9 cars, 0 cars"
  go_to(tab, "Little Braess")
  expect signs(tab) == "17 min, 19 min, 19 min, 17 min, 1 min"
}

test "a town that's built from nothing is played in the order that it was built" {
  set_time_limit(120s)
  tab = open_builder()
  start_again(tab, "Empty map")
  for (x, y) in [("100", "300"), ("450", "100"), ("450", "500"), ("800", "300")] {
    type_junction(tab, x, y)
  }

  for (name, from, to) in [("A", 1, 2), ("B", 1, 3), ("C", 3, 4), ("D", 2, 4)] {
    tab.click("New street")
    fill(tab, [
      ("From", "Junction {from}"),
      ("To", "Junction {to}"),
      ("Name", name),
      ("Kind", "Avenue"),
      ("Minutes when empty", "10"),
    ])
  }

  expect tab.is_disabled("Play") and headline(tab).contains("It needs a crew")
  tab.click("New crew")
  fill(tab, [
    ("Trade", "Nurses"), ("Drivers", "4"), ("Workplace", "Junction 1"), ("Home", "Junction 4"),
  ])
  expect car_counts(tab) == "0 cars, 4 cars, 4 cars, 0 cars"
  expect headline(tab) == "Ready to play. The usual evening takes 80 min in all."

  tab.click("Play")
  player.play_out(tab, [(625.0, 340.0), (625.0, 460.0)])
  expect headline(tab) == "A draw. The town saves no time at all."
  expect detail(tab) == "You closed C. After 4 switches, nobody can do better alone."
  expect not tab.is_visible("Challenge a friend") and my_best(tab) == no_best
  player.draw(tab, [(275.0, 100.0), (275.0, 500.0)])
  expect headline(tab).starts_with("Refused!")
}

fn expect_refusal(tab: BrowserTab, reason: Str) {
  expect tab.texts(css("dialog [role=alert]")) == [reason]
  tab.click("Cancel")
  expect tab.is_disabled("Undo") and tab.stored(:local, "my_town") is none
}

test "a form says why an edit is refused, and leaves nothing to undo" {
  set_time_limit(120s)
  tab = open_builder()
  for (x, y, reason) in [
    ("100", "201", "Junctions have to be at least 100 apart."),
    ("401", "300", "The Zip would pass less than 50 from a junction that it doesn't end at."),
    ("49", "100", "A junction has to be at least 50 from the map's edge."),
    ("100", "-7000", "A junction has to be at least 50 from the map's edge."),
    ("", "100", "A junction's place is two whole numbers."),
  ] {
    type_junction(tab, x, y)
    expect_refusal(tab, reason)
  }

  tab.click("New street")
  fill(tab, [("From", "Junction 1"), ("To", "Junction 4")])
  expect_refusal(tab, "Street 1 would cross The Zip.")
  for minutes in ["0", "61", "1.5", "257", ""] {
    set_minutes(tab, "The Zip", minutes)
    expect_refusal(tab, "A street takes 1 to 60 whole minutes.")
  }

  open_street(tab, "The Zip")
  fill(tab, [("Name", "Mill Lane")])
  expect_refusal(tab, "There's already a street called Mill Lane.")
  tab.click(css(".chip.crew"))
  fill(tab, [("Drivers", "33")])
  expect_refusal(tab, "Each crew needs at least one driver, and a town can have up to 32 in all.")
  tab.click("Junction 1")
  tab.click("Remove")
  expect_refusal(tab, "A junction can't be removed while it holds a workplace or a home.")

  for (x, y) in [("100", "200"), ("400", "300"), ("50", "100")] { type_junction(tab, x, y) }
  tab.click(css(".chip.crew"))
  fill(tab, [("Drivers", "32")])
  expect tab.count(css(".junction")) == 7 and tab.count(css(".car")) == 32
}

test "a form that's saved as it was is no edit" {
  tab = open_builder()
  for part in ["Junction 2", css(".chip.crew"), css(".chip.shortcut")] {
    tab.click(part)
    tab.click("Save")
  }

  expect tab.is_disabled("Undo") and tab.count(css("dialog")) == 0
}

test "a town that leaves the bakers no way home is kept, and says so" {
  set_time_limit(120s)
  tab = open_builder()
  for street in ["Mill Lane", "South Avenue"] {
    open_street(tab, street)
    tab.click("Remove")
  }

  for _ in 0..2 {
    expect headline(tab) == "This town can't be played yet. The bakers have no way home."
    expect street_names(tab) == ["North Avenue", "Pudding Lane", "The Zip"]
    expect signs(tab) == "19 min, 1 min, 1 min"
      and car_counts(tab) == "if empty, if empty, if empty"
    player.draw(tab, across_the_zip)
    expect tab.is_disabled("Play") and tab.count(css(".cone-line")) == 0
    tab.reload()
    go_to(tab, "My town")
  }
}

test "a junction goes with its streets, and a crew frees its junctions" {
  tab = open_builder()
  tab.click("Junction 2")
  tab.click("Remove")
  expect street_names(tab) == ["South Avenue", "Pudding Lane"] and signs(tab) == "19 min, 17 min"
  tab.click(css(".chip.crew"))
  tab.click("Remove")
  tab.click("Junction 1")
  tab.click("Remove")
  expect street_names(tab) == ["Pudding Lane"] and tab.count(css(".building, .car")) == 0
}

test "a new junction and a new crew are first offered where there's room" {
  tab = open_builder()
  for button in ["New junction", "New crew"] {
    tab.click(button)
    tab.click("Add")
  }

  expect tab.count(css(".junction")) == 5
  expect tab.texts(css(".chip.crew"))[1] == "Nurses 8 drivers, from 2 to 5"
}

test "a form closes if another tab changes the town" {
  (first, second) = (open_builder(), open_builder())
  open_street(first, "The Zip")
  start_again(second, "Empty map")
  expect first.count(css("dialog")) == 0 and street_names(first).is_empty()
}
