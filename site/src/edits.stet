// The changes that a player can make to their town.
import ./blueprint { Blueprint }
import ./geometry { Point }
import ./limits { Breach, Sketch, SketchedCrew, SketchedStreet }

// A junction, a street or a crew is known by its place in the town's list.
pub type Edit =
  | start_again(Blueprint)
  | rename(Text)
  | add_junction(Point)
  | move_junction(Size, Point)
  | remove_junction(Size)
  | add_street(SketchedStreet)
  | change_street(Size, SketchedStreet)
  | remove_street(Size)
  | add_crew(SketchedCrew)
  | change_crew(Size, SketchedCrew)
  | remove_crew(Size)

// The town that the edit would leave. Fails with a `Breach` if it's refused.
pub fn Edit.applied_to(self, town: Blueprint) -> Blueprint {
  claim never panics

  var sketch = town.sketch
  match self {
    :start_again(other) => return other
    :rename(name) => sketch.name = name
    :add_junction(at) => sketch.junctions.push(at)
    :move_junction(junction, to) => sketch.junctions[among(sketch.junctions.size, junction)] = to
    :remove_junction(junction) => sketch = without_junction(town.sketch, junction)
    :add_street(street) => sketch.streets.push(street)
    :change_street(street, changed) => sketch.streets[among(sketch.streets.size, street)] = changed
    :remove_street(street) => _ = sketch.streets.remove(among(sketch.streets.size, street))
    :add_crew(crew) => sketch.crews.push(crew)
    :change_crew(crew, changed) => sketch.crews[among(sketch.crews.size, crew)] = changed
    :remove_crew(crew) => _ = sketch.crews.remove(among(sketch.crews.size, crew))
  }

  Blueprint(sketch)
}

// Returns why the edit would be refused, if it would.
pub fn Edit.breach_in(self, town: Blueprint) -> Breach? {
  _ = @applied_to(town) catch breach { return breach }
  none
}

fn among(parts: Size, place: Size) -> Size {
  if place < parts { place } else { fail Breach.no_such_part }
}

// The junction's streets go with it, and the later junctions move up the list.
fn without_junction(sketch: Sketch, gone: Size) -> Sketch {
  if sketch.crews.any(crew => crew.uses(gone)) { fail Breach.junction_in_use }
  var junctions = sketch.junctions
  _ = junctions.remove(among(junctions.size, gone))

  streets = sketch.streets.filter(street => not street.ends_at(gone)).map(street => SketchedStreet {
    ..street,
    from: moved_up(street.from, gone),
    to: moved_up(street.to, gone),
  })

  crews = sketch.crews.map(crew => SketchedCrew {
    ..crew,
    work: moved_up(crew.work, gone),
    home: moved_up(crew.home, gone),
  })

  Sketch { ..sketch, junctions, streets, crews }
}

fn moved_up(junction: Size, gone: Size) -> Size {
  if junction > gone { junction - 1 } else { junction }
}
