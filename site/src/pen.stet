// Turns a drag on the map into a line of cones.
import ./game
import ./geometry { Point }

// A press only starts a line once it has moved this far, so a stray click doesn't wipe the score.
const shortest_drag = 8.0

data Drag { pointer: Int, start: Point, has_begun: Bool = false }

var drag: Drag? = none

// A second finger is ignored, or the line would leap over to it.
pub fn press(pointer: Int, at: Point) {
  if @drag is some(held) and held.pointer != pointer { return }
  @drag = Drag { pointer, start: at }
}

pub fn move(pointer: Int, to: Point) {
  held = @drag else return
  if held.pointer != pointer { return }
  if not held.has_begun {
    if held.start.distance_to(to) < shortest_drag { return }
    game.start_line(held.start)
    @drag = Drag { ..held, has_begun: true }
  }

  game.extend_line(to)
}

pub fn release(pointer: Int) {
  if @drag?.pointer != pointer { return }
  @drag = none
  game.finish_line()
}

pub fn interrupt(pointer: Int) {
  if @drag?.pointer == pointer { put_down() }
}

// Abandons a line that's half drawn.
pub fn put_down() {
  @drag = none
  game.cancel_line()
}
