// Keeps the player's best lines in the browser.
import storage
import ./cone_line { ConeLine }
import ./score { Medal }
import ./towns { Fixture }
import ./trophies { Best, Cabinet }

live cabinet = storage.slot("cabinet", Cabinet {})

pub live gold_count = Fixture.all.count(fixture => medal(fixture) is some(:gold))

pub fn medal(fixture: Fixture) -> Medal? {
  Medal.earned(@cabinet.value.minutes_saved(fixture.name), fixture.town().gold_minutes)
}

// The next town whose gold is still to be won, going round to the first after the last.
pub fn next_after(current: Fixture) -> Fixture? {
  left = Fixture.all.filter(fixture => medal(fixture) is not some(:gold))
  left.first_where(fixture => Int(fixture) > Int(current)) else left.first()
}

pub fn best_line(fixture: Fixture) -> ConeLine? {
  best = try @cabinet.value.bests.get(fixture.name)
  ConeLine.from_code(best.line)
}

pub fn enter(fixture: Fixture, line: ConeLine, minutes_saved: Int) {
  @cabinet.change(it => it.enter(fixture.name, Best { minutes_saved, line: line.code() }))
}
