// Each hint gives away one more of the streets that win gold.
import ./venue

var given: Size = 0

pub live gold_streets: List<Size> = if venue.gold is some(gold) {
  venue.plan.crossed_by(gold.line)
} else {
  []
}

pub live streets: List<Size> = @gold_streets[..min(@given, @gold_streets.size)]
pub live have_run_out = @streets == @gold_streets

pub fn give() { @given += 1 }
pub fn start_over() { @given = 0 }
