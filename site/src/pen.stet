// Turns a drag on the map, or the arrow keys, into a line of cones. While My town is being built,
// the pointer works the tools instead.
import ./frame { PageBox }
import ./game
import ./geometry { Point }
import ./tools

// A press only starts a line once it has moved this far, so a stray click doesn't wipe the score.
const shortest_drag = 8.0

// A builder taps as well as drags, and a pointer that wobbles shouldn't move a junction.
const shortest_building_drag = 16.0

// Those are in the map's units, but a finger slips as far on a small map as on a large one. So it
// also has to move more than 12 pixels on the screen. The hundredth is for the browser's rounding.
const widest_slip = 12.01

// `landing` is where a finger or a stylus came down, in the window's pixels. A mouse has none.
data Drag {
  pointer: Int,
  start: Point,
  landing: (F64, F64)?,
  page_box: PageBox,
  has_begun: Bool = false,
}

fn Drag.is_still_a_tap(self, event: PointerEvent, at: Point) -> Bool {
  if @landing is some((x, y)) and (event.client_x - x).hypot(event.client_y - y) <= widest_slip {
    return true
  }

  @start.distance_to(at) < if game.is_building { shortest_building_drag } else { shortest_drag }
}

var drag: Drag? = none

// Where the last press was, if it never became a drag.
var tapped: Point? = none

// The page's box from when the map was pressed, which it keeps until that press is over.
pub live held_page: PageBox? = @drag?.page_box

// Where the keyboard is pointing. It only appears once a key has been used.
pub var cursor: Point? = none

const cursor_home = Point(400, 240)
const cursor_step = 20

// A second finger is ignored, or the line would leap over to it.
pub fn press(event: PointerEvent, at: Point) {
  if @drag is some(held) and held.pointer != event.id { return }
  page_box = frame.measure()
  landing = if event.touch or event.pen { some((event.client_x, event.client_y)) } else { none }

  // A tap leaves even a line that the keyboard has half drawn.
  if landing is none or game.is_building { put_down() }
  @drag = Drag { pointer: event.id, start: at, landing, page_box }
}

pub fn move(event: PointerEvent, to: Point) {
  held = copy @drag else return hover(to)
  if held.pointer != event.id { return }
  if not held.has_begun {
    if held.is_still_a_tap(event, to) { return }
    put_down()
    if game.is_building { tools.grab(held.start) } else { game.start_line(held.start) }
    @drag = Drag { ..held, has_begun: true }
  }

  if game.is_building { tools.aim_at(to) } else { game.extend_line(to) }
}

pub fn hover(spot: Point?) {
  if game.is_building and @drag is none { tools.aim_at(spot) }
}

pub fn release(pointer: Int) {
  held = @drag else return
  if held.pointer != pointer { return }
  @drag = none
  if not held.has_begun { return wait_for_click(held.start) }
  if game.is_building { tools.let_go() } else { game.finish_line() }
}

// A tap waits for its click. If it opened a form any sooner, a finger's click would land on that.
// A browser may send none for a tap that slipped, so the wait is short.
action wait_for_click(at: Point) {
  restart if running

  @tapped = at
  await sleep(200ms)
  click()
}

pub fn click() {
  if @tapped.take() is some(at) and game.is_building { tools.tap(at) }
}

pub fn interrupt(pointer: Int) {
  if @drag?.pointer == pointer { put_down() }
}

// Abandons the cones that are being laid, or whatever a builder is dragging.
pub fn put_down() {
  @cursor = none
  @drag = none
  @tapped = none
  tools.put_down()
  game.cancel_line()
}

pub fn move_cursor(east: Int, south: Int) {
  if @drag is not none { return }
  if game.is_building { return tools.move_cursor(east, south) }
  from = @cursor else cursor_home
  to = Point.nearest(F64(from.x + east * cursor_step), F64(from.y + south * cursor_step))
  @cursor = to
  game.extend_line(to)
}

pub fn press_at_cursor(is_space: Bool) {
  if @drag is not none { return }
  if game.is_building { return tools.press_at_cursor(picks_up: is_space) }
  at = @cursor else cursor_home
  @cursor = at
  if game.play is :drawing(_, _) { return game.finish_line() }
  game.start_line(at)

  // A line that's carried on may end a little way from the cursor.
  game.extend_line(at)
}
