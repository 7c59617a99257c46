// What's being played, and everything that the player can do to it.
import ./towns { Fixture }

pub var fixture = Fixture.little_braess
pub live plan = @fixture.town()
pub live drivers = @plan.drivers()
pub live usual = @plan.usual_traffic()

// The traffic that's on the map.
pub live shown = @usual

pub fn visit(next: Fixture) { @fixture = next }
