// What a line did for the town, and for each driver.

// One driver's minutes to get home, without the cones and with them.
pub data Trip { before: Int, after: Int }

pub fn Trip.change(self) -> Int { @after - @before }

pub type Outcome = sooner | same | later

pub fn Outcome.of(change: Int) -> Outcome {
  if change < 0 { :sooner } else if change == 0 { :same } else { :later }
}

// There's a trip for each of the town's drivers, in order.
pub data Score { trips: List<Trip> }

pub fn Score.total_before(self) -> Int { @trips.sum(trip => trip.before) }
pub fn Score.total_after(self) -> Int { @trips.sum(trip => trip.after) }

pub fn Score.minutes_saved(self) -> Int {
  // Every driver counts, including those who lose time.
  claim result == @trips.sum(trip => trip.before - trip.after)

  @total_before() - @total_after()
}

pub fn Score.count(self, outcome: Outcome) -> Int {
  @trips.count(trip => Outcome.of(trip.change()) == outcome)
}

pub table Medal | title: Str {
  bronze        | "Bronze"
  silver        | "Silver"
  gold          | "Gold"
}

pub fn Medal.minutes_needed(self, gold_minutes: Int) -> Int {
  match self {
    :bronze => 1
    :silver => (gold_minutes + 1) / 2
    :gold => gold_minutes
  }
}

pub fn Medal.earned(minutes_saved: Int, gold_minutes: Int) -> Medal? {
  require gold_minutes > 0

  // Every line that helps wins something, and no other line does.
  claim (result is not none) == (minutes_saved > 0)
  claim (result is some(:gold)) == (minutes_saved >= gold_minutes)
  claim (result is some(:silver)) == (minutes_saved < gold_minutes <= 2 * minutes_saved)

  Medal.all.last_where(medal => minutes_saved >= medal.minutes_needed(gold_minutes))
}
