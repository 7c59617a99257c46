// What a form first offers for a new part. It's chosen not to clash with those in town.
import ./blueprint { Blueprint }
import ./edits { Edit }
import ./geometry { Point }
import ./limits { Sketch, SketchedCrew, SketchedStreet, max_drivers, max_streets }
import ./town { Trade }

// The free spot that's nearest the middle of the map, or the middle itself if the town is full.
pub fn junction(town: Blueprint) -> Point {
  middle = Point(450, 300)
  grid = List.filled_by(17 * 11, i => Point(50 + i % 17 * 50, 50 + i / 17 * 50))
  grid
      .sorted_by(spot => spot.distance_to(middle))
      .first_where(spot => Edit.add_junction(spot).breach_in(town) is none)
    else middle
}

pub fn street(sketch: Sketch, from: Size, to: Size) -> SketchedStreet {
  names = List.filled_by(max_streets + 1, number => "Street {number + 1}")
  name = names.first_where(name => not sketch.streets.any(street => street.name == name))
    else panic("there are more names than streets")
  SketchedStreet { name, from, to, kind: :avenue, minutes: 10 }
}

pub fn crew(sketch: Sketch) -> SketchedCrew {
  trade = Trade.all.first_where(trade => not sketch.crews.any(crew => crew.trade == trade))
    else panic("there are more trades than crews")
  free = List
    .filled_by(sketch.junctions.size, junction => Size(junction))
    .filter(junction => not sketch.crews.any(crew => crew.uses(junction)))
  drivers_left = max_drivers - sketch.crews.sum(crew => crew.size)
  SketchedCrew {
    trade,
    size: drivers_left.clamp(1, 8),
    work: free.first() else 0,
    home: free.last() else 0,
  }
}
