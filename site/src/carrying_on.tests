// These follow a line that's carried on through the page.
import test_tabs { BrowserTab, css, open_tab, wait }
import ./challenge { largest_challenge }
import ./player {
  across_the_zip, cones, copied_link, detail, headline, map, my_best, open_link, open_town,
  play_out, saves,
}

with test_tabs

fn shut(tab: BrowserTab) -> List<Text> { tab.texts(css(".signpost.closed .name")) }

// Where the ring's center is, if there's one on the map.
fn ring(tab: BrowserTab) -> Text? {
  circle = css(".cone-line .ring .rim")
  if tab.count(circle) == 0 { return none }
  "{try tab.attribute(circle, "cx")},{try tab.attribute(circle, "cy")}"
}

const snarl_gold = [(70.0, 215.0), (105.0, 258.0), (160.0, 325.0), (260.0, 440.0), (510.0, 500.0)]

test "Great Snarl's gold can be won a street at a time, and the whole line is kept" {
  set_time_limit(120s)
  tab = open_town("Great Snarl")
  streets: List<Text> = ["Tangle Lane", "Stage Lane", "Knot Lane", "The Tunnel"]
  for i, minutes in [52, 82, 126, 182] {
    play_out(tab, snarl_gold[i..i + 2])
    expect headline(tab) == saves(minutes) and shut(tab) == streets[..i + 1]
    expect ring(tab) == "{snarl_gold[i + 1].0.to_fixed(0)},{snarl_gold[i + 1].1.to_fixed(0)}"
  }

  expect tab.texts(css(".total")) == ["1,146 min in all", "964 min in all"]
  expect tab.texts(css(".earned")) == ["Gold! Save 182 min"]
  laid = cones(tab)

  tab.reload()
  player.go_to(tab, "Great Snarl")
  tab.click("My best line")
  expect shut(tab) == streets and cones(tab) == laid and ring(tab) == "510,500"
}

const across_the_chute = [(90.0, 365.0), (240.0, 365.0)]

test "a drag from 40 away carries the line on, and one from 41 starts a new line" {
  set_time_limit(120s)
  tab = open_town("Hubbub")
  play_out(tab, across_the_chute)
  expect headline(tab) == saves(40) and shut(tab) == ["The Chute"]
  play_out(tab, [(280.0, 365.0), (440.0, 365.0)])
  expect headline(tab) == saves(81) and shut(tab).sorted() == ["Market Street", "The Chute"]

  friend = open_tab(copied_link(tab, "Share this line"), browser: "phone")
  expect shut(friend) == shut(tab) and cones(friend) == cones(tab)

  tab.click("Clear")
  play_out(tab, across_the_chute)
  play_out(tab, [(281.0, 365.0), (440.0, 365.0)])
  expect shut(tab) == ["Market Street"] and cones(tab)[0] == "281,365"
  expect headline(tab) == "Own goal. The town loses 11 minutes a night."
}

test "a line that crossed no street can be carried on" {
  tab = open_town("Little Braess")
  player.draw(tab, [(370.0, 235.0), (420.0, 235.0)])
  expect headline(tab) == "That line crosses no street."
  play_out(tab, [(420.0, 235.0), (530.0, 235.0)])
  expect headline(tab) == saves(112) and shut(tab) == ["The Zip"] and cones(tab)[0] == "370,235"
}

test "a click on the last cone does nothing, and doubling back leaves that cone standing" {
  tab = open_town("Little Braess")
  play_out(tab, [(400.0, 235.0), (455.0, 235.0)])
  laid = cones(tab)
  expect laid == ["400,235", "422,235", "444,235", "455,235"]
  player.draw(tab, [(455.0, 235.0)])
  expect cones(tab) == laid and headline(tab) == saves(112)

  play_out(tab, [(455.0, 235.0), (400.0, 280.0)])
  expect cones(tab) == laid + ["438,249", "421,263", "404,277", "400,280"]
  expect headline(tab) == saves(112) and shut(tab) == ["The Zip"]
}

test "Enter carries on from the cursor" {
  tab = open_town("Little Braess")
  tab.press_in(map(), "enter")
  for key in ["right", "right", "right", "enter"] { tab.press(key) }
  wait(15s)
  expect shut(tab) == ["The Zip"]
  for key in ["enter", "right", "enter"] { tab.press(key) }
  wait(15s)
  expect cones(tab) == ["400,240", "422,240", "444,240", "460,240", "480,240"]
  expect headline(tab) == saves(112)

  // From 40 away it reaches the cursor at once, and from 60 it's a new line.
  for key in ["right", "right", "enter", "enter"] { tab.press(key) }
  expect cones(tab)[4..] == ["480,240", "502,240", "520,240"]
  for key in ["right", "right", "right", "enter"] { tab.press(key) }
  expect cones(tab) == ["580,240"]
}

test "a line that's carried on by touch becomes My town's best, and a challenge" {
  set_time_limit(120s)
  tab = player.open_builder()
  tab.resize(390, 800)
  player.start_again(tab, "Copy of Hubbub")
  tab.click("Play")
  expect player.is_turned(tab)
  player.swipe(tab, (90.0, 365.0), (240.0, 365.0))
  wait(15s)
  expect my_best(tab) == "My best saves 40 minutes"
  player.swipe(tab, (240.0, 365.0), (440.0, 365.0))
  wait(15s)
  expect my_best(tab) == "My best saves 81 minutes"

  friend = open_link(copied_link(tab, "Challenge a friend"), browser: "phone")
  expect friend.texts(css(".medals .gold")) == ["Gold Save 81 min"]
  play_out(friend, across_the_chute)
  play_out(friend, [(240.0, 365.0), (440.0, 365.0)])
  expect friend.texts(css(".earned")) == ["Gold! Save 81 min"]
}

test "the same cones get the same score, in one go or carried on" {
  set_time_limit(120s)
  (whole, pieces) = (open_town("Hubbub"), open_town("Hubbub"))
  play_out(whole, [(90.0, 365.0), (440.0, 365.0)])

  // The first piece ends on a full step, and is left while its drivers are still switching.
  player.draw(pieces, [(90.0, 365.0), (244.0, 365.0)])
  wait(2s)
  play_out(pieces, [(244.0, 365.0), (440.0, 365.0)])
  expect cones(pieces) == cones(whole) and headline(pieces) == saves(81)
  for part in [css(".side"), css(".detail"), css(".signpost"), css(".report tbody tr")] {
    expect pieces.texts(part) == whole.texts(part)
  }
}

type Interruption = escape | canceled_touch | blur

test "Escape, or an interrupted drag, takes back just the new cones" {
  set_time_limit(120s)
  interruption = each(Interruption.all)
  tab = open_town("Little Braess")
  play_out(tab, across_the_zip)
  (laid, report) = (cones(tab), tab.texts(css(".report tbody tr")))

  onward = [(530.0, 235.0), (700.0, 100.0)]
  if interruption == :canceled_touch {
    tab.finger_down(map(), onward[0].0, onward[0].1)
    tab.finger_move(map(), onward[1].0, onward[1].1)
  } else {
    player.drag(tab, onward)
  }

  expect headline(tab) == "Closing North Avenue and The Zip…"
  expect detail(tab) == "21 cones left. Escape cancels." and ring(tab) is none
  match interruption {
    :escape => tab.press("escape")
    :canceled_touch => tab.cancel_touch()
    :blur => tab.focus("Pause the cars")
  }

  if interruption != :canceled_touch {
    tab.point_at(map(), 720.0, 90.0)
    tab.pointer_up()
  }

  expect cones(tab) == laid and laid.size == 9 and shut(tab) == ["The Zip"]
  expect headline(tab) == saves(112) and tab.texts(css(".report tbody tr")) == report
  expect player.car_counts(tab) == "8 cars, 8 cars, 8 cars, 8 cars, 0 cars"
  expect ring(tab) == "530,235"
}

test "Escape brings back a line that missed or was refused" {
  (line, verdict) = each(
    ([(370.0, 235.0), (420.0, 235.0)], "That line crosses no street."),
    (player.across_town, "Refused! Ada, Bo and 14 others would have no way home."),
  )
  tab = open_town("Little Braess")
  player.draw(tab, line)
  laid = cones(tab)
  player.drag(tab, [line[1], (530.0, 235.0)])
  expect cones(tab).size > laid.size
  tab.press("escape")
  tab.pointer_up()
  expect cones(tab) == laid and headline(tab) == verdict and shut(tab).is_empty()
  expect ring(tab) == laid.last()
}

test "a line counts if it's carried on before its score, whatever becomes of the new cones" {
  set_time_limit(120s)
  tab = open_town("Little Braess")
  player.draw(tab, across_the_zip)
  wait(2s)
  player.drag(tab, [(530.0, 235.0), (700.0, 100.0)])
  expect player.notices(tab)
    == ["Your line in Little Braess saved 112 minutes, and is your new best."]
  if each(true, false) {
    tab.press("escape")
    expect headline(tab) == saves(112)
  }

  tab.pointer_up()
  tab.click("Clear")
  tab.click("My best line")
  expect cones(tab).size == 9 and tab.texts(css(".standing")) == ["1 of 6 golds"]
}

test "a link's line is still the link's after Escape, and wins nothing until it closes more" {
  set_time_limit(120s)
  link = "/?town=hubbub&line=90.365-112.365-134.365-156.365-178.365-200.365-222.365-240.365"
  tab = open_link(link)
  player.drag(tab, [(240.0, 365.0), (440.0, 365.0)])
  tab.press("escape")
  tab.pointer_up()
  expect headline(tab) == saves(40) and tab.address() == link

  // This lays no cone, since it ends where it began.
  play_out(tab, [(240.0, 365.0), (260.0, 365.0), (240.0, 365.0)])
  expect headline(tab) == saves(40) and tab.address() == link

  play_out(tab, [(240.0, 365.0), (260.0, 365.0)])
  expect headline(tab) == saves(40) and tab.address() == "/"
  expect tab.stored(:local, "cabinet") is none

  play_out(tab, [(260.0, 365.0), (440.0, 365.0)])
  expect headline(tab) == saves(81) and tab.texts(css(".standing")) == ["1 of 6 golds"]
}

test "Escape doesn't bring back a line whose town another tab has changed" {
  set_time_limit(120s)
  (tab, builder) = (open_town("My town"), player.open_builder())
  play_out(tab, across_the_zip)
  player.drag(tab, [(530.0, 235.0), (700.0, 100.0)])
  player.start_again(builder, "Copy of Hubbub")
  tab.press("escape")
  tab.pointer_up()
  expect tab.count(css(".cone-line")) == 0 and my_best(tab) == player.no_best
}

test "in the largest town, a line is carried on until its cones run out, and no further" {
  set_time_limit(240s)
  tab = open_link("/?challenge={largest_challenge().code()}")
  play_out(tab, [(300.0, 130.0), (330.0, 130.0)])
  play_out(tab, [330.0, 550.0, 330.0, 550.0, 330.0, 550.0].map(x => (x, 130.0)))
  full = cones(tab)
  expect full.size == 40 and headline(tab) == saves(112) and ring(tab) == "440,130"

  player.drag(tab, [(440.0, 130.0), (440.0, 400.0)])
  expect detail(tab) == "0 cones left. Escape cancels."
  tab.pointer_up()
  tab.click("Skip to the score")
  expect cones(tab) == full and headline(tab) == saves(112)
}
