import ./geometry { Point }
import ./score { Medal }
import ./towns { Fixture }

test "there's no score until the last driver has switched" {
  var go = Attempt(Fixture.little_braess.town(), Fixture.little_braess.gold().line)
  for switched in 1..=16 {
    go.advance()
    expect go.score is none and go.switches.size == switched
    expect go.now.blocked_count() == 16 - switched
  }

  go.advance()
  expect go.score == Score { trips: List.filled(16, Trip { before: 17 + 1 + 17, after: 9 + 19 }) }
}

test "a line can help the town at a few drivers' cost" {
  var go = Attempt(Fixture.twin_bridges.town(), Fixture.twin_bridges.gold().line)
  go.finish()
  final = go.score else panic("it's finished")
  expect (final.total_before(), final.total_after(), final.minutes_saved()) == (853, 715, 138)
  expect (final.count(:sooner), final.count(:same), final.count(:later)) == (16, 0, 4)
}

test "skipping at any point ends just as watching does" (
  fixture: Fixture,
  points: [Point; 3],
  watched_turns: u8,
) {
  plan = fixture.town()
  var watched = Attempt(plan, ConeLine.through(points)) catch traffic.Stranded(_) { return }
  for _ in 0..Int(watched_turns % 32) { watched.advance() }
  var skipped = copy watched
  skipped.finish()
  while watched.score is none { watched.advance() }
  expect (skipped.line, skipped.switches, skipped.score)
    == (watched.line, watched.switches, watched.score)

  // gold.tests works out a saving this way, with no attempt.
  var evening = plan.usual_traffic()
  before = evening.total_minutes()
  evening.close(plan.crossed_by(watched.line))
  evening.settle()
  expect watched.score?.minutes_saved() == before - evening.total_minutes()
}

test "a line right across town is refused" {
  line = ConeLine.through([Point(250, 20), Point(250, 580)])
  expect Attempt(Fixture.little_braess.town(), line) fails traffic.Stranded { .. }
}

test "silver takes half of the minutes that gold does" {
  medals = [-5, 0, 1, 40, 41, 80, 81, 99].map(saved => Medal.earned(saved, 81))
  expect medals == [none, none, :bronze, :bronze, :silver, :silver, :gold, :gold]
}
