import test_tabs { css }
import ./player { across_the_zip, open_town }

with test_tabs

test "the report has a row for each group of drivers who fared alike" {
  tab = open_town("Little Braess")
  player.draw(tab, across_the_zip)
  expect tab.count(css(".report")) == 0
  tab.click("Skip to the score")
  expect tab.texts(css(".report tbody tr")) == [
    "Ada, Cleo, Edie, Gus, Ivo, Kofi, Milo, Otto Bakers Now by North Avenue 35 min 28 min −7 min",
    "Bo, Dev, Finn, Hana, June, Lena, Nia, Pia Bakers Now by South Avenue 35 min 28 min −7 min",
  ]
  expect tab.texts(css(".tally li")) == ["16 home sooner", "0 the same", "0 paid for it"]
}

test "those who paid come first" {
  tab = open_town("Twin Bridges")
  player.play_out(tab, [(540.0, 215.0), (660.0, 215.0)])
  expect tab.texts(css(".report tbody tr"))[0]
    == "Quinn, Rosa, Sami, Tess Nurses Now by Long Parade and Old Bridge 21 min 23 min +2 min"
  expect tab.texts(css(".tally li")) == ["16 home sooner", "0 the same", "4 paid for it"]
}
