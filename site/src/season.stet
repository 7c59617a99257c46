// Keeps the player's best lines in the browser.
import storage
import ./cone_line { ConeLine }
import ./score { Medal }
import ./towns { Fixture }
import ./trophies { Best, Cabinet }

live cabinet = storage.slot("cabinet", Cabinet {})

pub live golds = Fixture.all.filter(fixture => medal(fixture) is some(:gold))

pub fn medal(fixture: Fixture) -> Medal? {
  Medal.earned(@cabinet.value.minutes_saved(fixture.name), fixture.gold().minutes)
}

pub fn best_line(fixture: Fixture) -> ConeLine? {
  best = try @cabinet.value.bests.get(fixture.name)
  ConeLine.from_code(best.line)
}

// Returns true if the line is the town's new best.
pub fn enter(fixture: Fixture, line: ConeLine, minutes_saved: Int) -> Bool {
  @cabinet.change(it => it.enter(fixture.name, Best { minutes_saved, line: line.code() }))
}
