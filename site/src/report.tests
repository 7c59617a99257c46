import test_tabs { css }
import ./player { across_new_bridge, across_the_zip, open_town, saves }

with test_tabs

test "the report has a row for each group of drivers who fared alike" {
  tab = open_town("Little Braess")
  player.draw(tab, across_the_zip)
  expect tab.count(css(".report")) == 0
  tab.click("Skip to the score")
  expect tab.texts(css(".report tbody tr")) == [
    "Ada, Cleo, Edie, Gus, Ivo, Kofi, Milo, Otto Bakers Now by North Avenue 35 min 28 min −7 min",
    "Bo, Dev, Finn, Hana, June, Lena, Nia, Pia Bakers Now by South Avenue 35 min 28 min −7 min",
  ]
  expect tab.texts(css(".tally li")) == ["16 home sooner", "0 the same", "0 paid for it"]
}

test "those who paid come first" {
  tab = open_town("Twin Bridges")
  player.play_out(tab, across_new_bridge)
  expect tab.texts(css(".report tbody tr"))[0]
    == "Quinn, Rosa, Sami, Tess Nurses Now by Long Parade and Old Bridge 21 min 23 min +2 min"
  expect tab.texts(css(".tally li")) == ["16 home sooner", "0 the same", "4 paid for it"]
}

test "Great Snarl's gold names all the streets that won it, and all of a detour" {
  tab = open_town("Great Snarl")
  player.drag(tab, [(70.0, 215.0), (140.0, 300.0), (260.0, 440.0), (510.0, 500.0)])
  expect player.headline(tab) == "Closing Tangle Lane, Stage Lane and 2 others…"
  tab.pointer_up()
  tab.click("Skip to the score")
  expect player.headline(tab) == saves(182)
  expect player.detail(tab).cut('.').0
    == "You closed Tangle Lane, Stage Lane, Knot Lane and The Tunnel"

  june = tab.texts(css(".report tbody tr")).first_where(row => row.contains("June")) else ""
  expect june.contains("Now by The Dive, Canal Road, Grand Parade and Victory Road ")
}
