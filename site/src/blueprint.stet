// A town that a player has built. It keeps the limits, but may still be unfinished.
import ./attempt { Attempt }
import ./cone_line { ConeLine }
import ./limits { Sketch, SketchedCrew, SketchedStreet }
import ./satnav { Satnav }
import ./streets { Route, Street, leads }
import ./town { Crew, Road, Town }
import ./traffic { Stranded }

pub type Blueprint { pub readonly sketch: Sketch }
  claim @sketch.keeps_limits()

// Fails with a `Breach` if the sketch breaks a limit.
pub fn Blueprint.new(sketch: Sketch) -> Blueprint {
  claim succeeds == sketch.keeps_limits()
  claim if succeeds { result.sketch == sketch }
  claim never panics

  sketch.check()
  Blueprint { sketch }
}

pub fn Blueprint.empty() -> Blueprint {
  Blueprint { sketch: Sketch { name: "New town", junctions: [], streets: [], crews: [] } }
}

// Copies one of the league's towns, with its streets made straight.
pub fn Blueprint.copy_of(plan: Town) -> Blueprint {
  streets = plan.roads.map(road => SketchedStreet {
    name: road.name,
    from: road.street.from,
    to: road.street.to,
    kind: road.street.kind,
    minutes: road.street.empty_minutes,
  })

  crews = plan.crews.map(crew => SketchedCrew {
    trade: crew.trade,
    size: crew.size,
    work: crew.work,
    home: crew.home,
  })

  Blueprint(Sketch { name: plan.name, junctions: plan.junctions, streets, crews }) catch _ {
    panic("the league's towns keep the limits")
  }
}

// The town to draw and play, with its streets and crews in the order that they were added.
pub fn Blueprint.town(self) -> Town {
  claim result.roads.size == @sketch.streets.size and every i, street in @sketch.streets {
    road = result.roads[i]
    road.name == street.name
      and road.street.from == street.from
      and road.street.to == street.to
      and road.street.kind == street.kind
      and road.street.empty_minutes == street.minutes
      and road.path == [@sketch.junctions[street.from], @sketch.junctions[street.to]]
  }

  claim result.crews.size == @sketch.crews.size and every i, crew in @sketch.crews {
    played = result.crews[i]
    played.trade == crew.trade
      and played.size == crew.size
      and played.work == crew.work
      and played.home == crew.home
  }

  claim never panics

  Sketch { name, junctions, streets, crews } = @sketch
  Town {
    name,
    junctions,
    roads: streets.map(street => Road {
      name: street.name,
      street: Street {
        from: street.from,
        to: street.to,
        kind: street.kind,
        empty_minutes: u8(street.minutes),
      },
      path: [junctions[street.from], junctions[street.to]],
    }),
    crews: crews.map(crew => Crew {
      trade: crew.trade,
      size: crew.size,
      work: crew.work,
      home: crew.home,
    }),
  }
}

// The crews who have no way home, even with no cones.
pub fn Blueprint.cut_off(self) -> List<Crew> {
  claim every crew: Crew {
    result.has(crew) == (@town().crews.has(crew) and not has_way_home(@town(), crew))
  }

  claim never panics

  plan = @town()
  streets = plan.roads.map(road => road.street)
  minutes = List.filled(streets.size, Size(0))
  empty_town = Satnav { streets, closed: [], minutes }
  plan.crews.filter(crew => empty_town.fastest(crew.work, crew.home) is none)
}

spec fn has_way_home(plan: Town, crew: Crew) -> Bool {
  any route: Route {
    leads(plan.roads.map(road => road.street), route, crew.work, crew.home)
  }
}

pub fn Blueprint.is_finished(self) -> Bool {
  claim result
    == (not @town().crews.is_empty()
      and every crew in @town().crews { has_way_home(@town(), crew) })

  not @sketch.crews.is_empty() and @cut_off().is_empty()
}

// The minutes that the line saves here. It's none unless the line can be played, and helps.
pub fn Blueprint.saving(self, line: ConeLine) -> Int? {
  claim if result is some(minutes) { minutes > 0 and @is_finished() }

  // It's the score of any attempt that closes the same streets, however that's played.
  claim every other: Attempt {
    if @is_finished()
        and other.before == @town().usual_traffic()
        and other.now.closed == @town().crossed_by(line)
        and other.score is some(score) {
      (result else 0) == max(score.minutes_saved(), 0)
    }
  }

  if not @is_finished() { return none }
  prove every other: Attempt { other.before.stranded_by(other.now.closed).is_empty() } by {
    attempt.strands_nobody(other)
  }

  var go = Attempt(@town(), line) catch Stranded(_) { return none }
  go.finish()
  final = go.score else panic("a finished attempt has a score")
  prove every other: Attempt {
    if other.before == go.before and other.now.closed == go.now.closed and other.score is not none {
      other.score == go.score
    }
  } by {
    if other.before == go.before and other.now.closed == go.now.closed and other.score is not none {
      attempt.same_closures_score_alike(other, go)
    }
  }

  if final.minutes_saved() > 0 { final.minutes_saved() } else { none }
}
