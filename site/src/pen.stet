// Turns a drag on the map, or the arrow keys, into a line of cones.
import page
import ./game
import ./geometry { Point }

// A press only starts a line once it has moved this far, so a stray click doesn't wipe the score.
const shortest_drag = 8.0

data Drag { pointer: Int, start: Point, page_height: F64, has_begun: Bool = false }

var drag: Drag? = none

// A new line takes the last one's report away. If the page got shorter it would scroll, and the map
// would jump under the pointer. So the page keeps its height until the drag is over.
pub live held_page_height: F64? = @drag?.page_height

// Where the keyboard is pointing. It only appears once a key has been used.
pub var cursor: Point? = none

const cursor_home = Point(400, 240)
const cursor_step = 20

// A second finger is ignored, or the line would leap over to it.
pub fn press(pointer: Int, at: Point) {
  if @drag is some(held) and held.pointer != pointer { return }
  whole_page = page.rect(".league") else panic("the map is on the page")
  put_down()
  @drag = Drag { pointer, start: at, page_height: whole_page.height }
}

pub fn move(pointer: Int, to: Point) {
  held = @drag else return
  if held.pointer != pointer { return }
  if not held.has_begun {
    if held.start.distance_to(to) < shortest_drag { return }
    game.start_line(held.start)
    @drag = Drag { ..held, has_begun: true }
  }

  game.extend_line(to)
}

pub fn release(pointer: Int) {
  if @drag?.pointer != pointer { return }
  @drag = none
  game.finish_line()
}

pub fn interrupt(pointer: Int) {
  if @drag?.pointer == pointer { put_down() }
}

// Abandons a line that's half drawn.
pub fn put_down() {
  @cursor = none
  @drag = none
  game.cancel_line()
}

pub fn move_cursor(east: Int, south: Int) {
  if @drag is not none { return }
  from = @cursor else cursor_home
  to = Point.nearest(F64(from.x + east * cursor_step), F64(from.y + south * cursor_step))
  @cursor = to
  game.extend_line(to)
}

pub fn start_or_finish_at_cursor() {
  if @drag is not none { return }
  at = @cursor else cursor_home
  @cursor = at
  if game.play is :drawing(_) { game.finish_line() } else { game.start_line(at) }
}
