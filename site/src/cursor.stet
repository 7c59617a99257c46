// Where the keyboard is pointing on the map. Each mode has its own cursor, and mode.stet says
// how the two differ.
import ./geometry { Point }
import ./mode { Mode }

// A cursor only appears once a key has been used.
var places = Map<Mode, Point>()

pub live while_playing: Point? = @places.get(:playing)
pub live while_building: Point? = @places.get(:building)

// Shows the cursor, and returns where it is.
pub fn show(mode: Mode) -> Point { move(mode, 0, 0) }

// Returns the cursor's new place.
pub fn move(mode: Mode, east: Int, south: Int) -> Point {
  from = @places.get(mode) else mode.cursor_home
  to = from.moved(F64(east * mode.cursor_step), F64(south * mode.cursor_step))
  @places[mode] = to
  to
}

pub fn put_away() { @places.retain((mode, _) => mode.keeps_cursor) }
