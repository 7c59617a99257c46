// The league's towns, from the easiest to the hardest.
import ./cone_line { ConeLine }
import ./geometry { Point }
import ./gold { Gold, Saving }
import ./town { Crew, Town }

pub type Fixture = little_braess | twin_bridges | hubbub | gridlock_sands | frostwick | great_snarl

pub fn Fixture.town(self) -> Town {
  match self {
    :little_braess => little_braess()
    :twin_bridges => twin_bridges()
    :hubbub => hubbub()
    :gridlock_sands => gridlock_sands()
    :frostwick => frostwick()
    :great_snarl => great_snarl()
  }
}

pub fn Fixture.story(self) -> Text {
  match self {
    :little_braess => "Every baker takes the shortcut, so every baker sits in both jams."
    :twin_bridges => "Two shortcuts cross the river. Closing either helps, but only one wins gold."
    :hubbub => "One closure helps here. The right two, on one line, help twice as much."
    :gridlock_sands =>
      "Everyone blames the shortcuts, but you can win gold and leave them all open."
    :frostwick => "The welders cut through everyone's evening. Someone has to go the long way."
    :great_snarl =>
      "The cup final. There's a good cut at one end of town, and a great one elsewhere."
  }
}

// No line saves more than gold does.
pub fn Fixture.gold(self) -> Gold {
  match self {
    :little_braess => gold_through([Point(370, 235), Point(530, 235)], 112)
    :twin_bridges => gold_through([Point(540, 215), Point(660, 215)], 138)
    :hubbub => gold_through([Point(90, 365), Point(440, 365)], 81)
    :gridlock_sands => gold_through([Point(410, 450), Point(850, 450)], 135)
    :frostwick => gold_through([Point(540, 130), Point(700, 200), Point(760, 540)], 136)
    :great_snarl =>
      gold_through([Point(70, 215), Point(140, 300), Point(260, 440), Point(510, 500)], 182)
  }
}

fn gold_through(corners: [Point], minutes: Saving) -> Gold {
  Gold { line: ConeLine.through(corners), minutes }
}

// The next town whose gold is still to be won, going round to the first after the last.
pub fn Fixture.next_to_win(self, golds: [Fixture]) -> Fixture? {
  // The player is sent on just when there's another town to win, and always to one of those.
  claim if result is some(next) { next != self and not golds.has(next) }
  claim (result is none) == every other: Fixture { other == self or golds.has(other) }

  left = Fixture.all.filter(fixture => fixture != self and not golds.has(fixture))
  left.first_where(fixture => Int(fixture) > Int(self)) else left.first()
}

fn little_braess() -> Town {
  var plan = Town {
    name: "Little Braess",
    junctions: [Point(100, 300), Point(450, 110), Point(450, 490), Point(800, 300)],
    crews: [Crew { trade: :baker, size: 16, work: 0, home: 3 }],
  }

  plan.add_road("Mill Lane", 0, 1, :lane, 1, bend: -24)
  plan.add_road("North Avenue", 1, 3, :avenue, 19, bend: -56)
  plan.add_road("South Avenue", 0, 2, :avenue, 19, bend: 56)
  plan.add_road("Pudding Lane", 2, 3, :lane, 1, bend: 24)
  plan.add_road("The Zip", 1, 2, :shortcut, 1)
  plan
}

fn twin_bridges() -> Town {
  var plan = Town {
    name: "Twin Bridges",
    junctions: [
      Point(80, 310), Point(320, 130), Point(300, 480), Point(600, 120), Point(590, 470),
      Point(820, 290),
    ],
    crews: [
      Crew { trade: :welder, size: 16, work: 0, home: 5 },
      Crew { trade: :nurse, size: 4, work: 4, home: 1 },
    ],
  }

  plan.add_road("Abbey Road", 0, 1, :avenue, 11, bend: -30)
  plan.add_road("Duck Lane", 0, 2, :lane, 1, bend: 22)
  plan.add_road("Old Bridge", 1, 2, :shortcut, 1)
  plan.add_road("Willow Lane", 1, 3, :lane, 1, bend: -24)
  plan.add_road("Long Parade", 2, 4, :avenue, 22, bend: 50)
  plan.add_road("New Bridge", 3, 4, :shortcut, 1)
  plan.add_road("Castle Drive", 3, 5, :avenue, 18, bend: -44)
  plan.add_road("Eel Lane", 4, 5, :lane, 1, bend: 22)
  plan
}

fn hubbub() -> Town {
  var plan = Town {
    name: "Hubbub",
    junctions: [
      Point(80, 300), Point(280, 100), Point(270, 500), Point(450, 300), Point(630, 100),
      Point(620, 500), Point(820, 300),
    ],
    crews: [
      Crew { trade: :teacher, size: 12, work: 0, home: 6 },
      Crew { trade: :actor, size: 7, work: 5, home: 2 },
    ],
  }

  plan.add_road("Chalk Lane", 0, 1, :lane, 1, bend: -26)
  plan.add_road("The Chute", 0, 2, :shortcut, 1, bend: 26)
  plan.add_road("Fig Lane", 1, 3, :lane, 1, bend: 10)
  plan.add_road("Market Street", 2, 3, :avenue, 12, bend: 10)
  plan.add_road("Orchard Lane", 1, 4, :lane, 2, bend: -26)
  plan.add_road("Ring Road", 2, 5, :avenue, 26, bend: 40)
  plan.add_road("Bell Lane", 3, 4, :lane, 3, bend: -10)
  plan.add_road("Cider Lane", 3, 5, :lane, 1, bend: -10)
  plan.add_road("Crow Lane", 4, 6, :lane, 2, bend: -26)
  plan.add_road("The Hop", 5, 6, :shortcut, 2, bend: 26)
  plan.add_road("Middle Lane", 0, 3, :lane, 1)
  plan
}

fn gridlock_sands() -> Town {
  var plan = Town {
    name: "Gridlock Sands",
    junctions: [
      Point(100, 100), Point(440, 85), Point(780, 100), Point(110, 310), Point(450, 300),
      Point(790, 300), Point(120, 510), Point(460, 520), Point(800, 500),
    ],
    crews: [
      Crew { trade: :docker, size: 13, work: 0, home: 8 },
      Crew { trade: :baker, size: 8, work: 5, home: 3 },
    ],
  }

  plan.add_road("Dune Drive", 0, 1, :avenue, 27, bend: -22)
  plan.add_road("The Skim", 1, 2, :shortcut, 1, bend: -12)
  plan.add_road("The Slipway", 0, 3, :shortcut, 1, bend: 12)
  plan.add_road("Gull Lane", 1, 4, :lane, 3)
  plan.add_road("Crab Lane", 2, 5, :lane, 1, bend: -18)
  plan.add_road("Winkle Lane", 3, 4, :lane, 1, bend: 14)
  plan.add_road("Cockle Lane", 4, 5, :lane, 1, bend: 14)
  plan.add_road("Pier Road", 3, 6, :avenue, 11, bend: 14)
  plan.add_road("Shell Lane", 4, 7, :lane, 3)
  plan.add_road("Palm Avenue", 5, 8, :avenue, 9, bend: -14)
  plan.add_road("West Parade", 6, 7, :avenue, 14, bend: 16)
  plan.add_road("East Parade", 7, 8, :avenue, 18, bend: 20)
  plan.add_road("Kite Lane", 2, 4, :lane, 1)
  plan
}

fn frostwick() -> Town {
  var plan = Town {
    name: "Frostwick",
    junctions: [
      Point(80, 200), Point(290, 70), Point(330, 260), Point(590, 70), Point(570, 270),
      Point(810, 170), Point(110, 460), Point(350, 510), Point(590, 520), Point(820, 440),
    ],
    crews: [
      Crew { trade: :welder, size: 13, work: 0, home: 9 },
      Crew { trade: :nurse, size: 8, work: 6, home: 4 },
      Crew { trade: :teacher, size: 4, work: 8, home: 1 },
    ],
  }

  plan.add_road("Glacier Way", 0, 1, :avenue, 9, bend: -24)
  plan.add_road("Mitten Lane", 0, 2, :lane, 2, bend: 10)
  plan.add_road("The Luge", 1, 2, :shortcut, 3)
  plan.add_road("Polar Road", 1, 3, :avenue, 20, bend: -20)
  plan.add_road("Holly Lane", 2, 4, :lane, 1, bend: 10)
  plan.add_road("Icicle Lane", 3, 4, :lane, 1)
  plan.add_road("The Slalom", 3, 5, :shortcut, 2, bend: -20)
  plan.add_road("Fir Lane", 0, 6, :lane, 1, bend: 22)
  plan.add_road("Robin Lane", 2, 7, :lane, 1, bend: 10)
  plan.add_road("Cocoa Lane", 4, 8, :lane, 1, bend: 10)
  plan.add_road("The Ski Jump", 5, 9, :shortcut, 2, bend: -24)
  plan.add_road("Ember Lane", 6, 7, :lane, 1, bend: 16)
  plan.add_road("Sleigh Lane", 7, 8, :lane, 1, bend: 16)
  plan.add_road("The Skid", 8, 9, :shortcut, 1, bend: 20)
  plan.add_road("Wool Lane", 4, 9, :lane, 3, bend: -10)
  plan
}

fn great_snarl() -> Town {
  var plan = Town {
    name: "Great Snarl",
    junctions: [
      Point(70, 300), Point(200, 100), Point(190, 500), Point(290, 300), Point(460, 60),
      Point(480, 220), Point(490, 380), Point(450, 545), Point(700, 90), Point(710, 510),
      Point(830, 300),
    ],
    crews: [
      Crew { trade: :actor, size: 15, work: 0, home: 10 },
      Crew { trade: :nurse, size: 8, work: 8, home: 6 },
      Crew { trade: :docker, size: 8, work: 4, home: 9 },
    ],
  }

  plan.add_road("Tangle Lane", 0, 1, :lane, 1, bend: -24)
  plan.add_road("The Dive", 0, 2, :shortcut, 3, bend: 24)
  plan.add_road("Stage Lane", 0, 3, :lane, 1)
  plan.add_road("The Dart", 1, 3, :shortcut, 1)
  plan.add_road("Knot Lane", 2, 3, :lane, 2)
  plan.add_road("Lantern Lane", 1, 4, :lane, 2, bend: -14)
  plan.add_road("Canal Road", 2, 7, :avenue, 9, bend: 14)
  plan.add_road("Owl Lane", 3, 5, :lane, 3, bend: -8)
  plan.add_road("Moth Lane", 3, 6, :lane, 2, bend: 8)
  plan.add_road("Ink Lane", 4, 5, :lane, 3)
  plan.add_road("The Flyover", 5, 6, :shortcut, 1)
  plan.add_road("The Tunnel", 6, 7, :shortcut, 2)
  plan.add_road("Crown Lane", 4, 8, :lane, 2, bend: -14)
  plan.add_road("Grand Parade", 7, 9, :avenue, 19, bend: 16)
  plan.add_road("Regent Avenue", 5, 10, :avenue, 27, bend: 20)
  plan.add_road("Comet Lane", 6, 9, :lane, 1, bend: -14)
  plan.add_road("Star Lane", 8, 10, :lane, 2, bend: -24)
  plan.add_road("Victory Road", 9, 10, :avenue, 9, bend: 24)
  plan
}
