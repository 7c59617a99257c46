// Tells a tap on the map from a drag, and passes each on to the controls.
import ./controls
import ./frame { PageBox }
import ./geometry { Point }
import ./mode { Mode }

// A mode's shortest drag is in the map's units, but a finger slips as far on a small map as on a
// large one. So it also has to move more than 12 pixels on the screen. The hundredth is for the
// browser's rounding.
const widest_slip = 12.01

// `landing` is where a finger or a stylus came down, in the window's pixels. A mouse has none.
data Press {
  pointer: Int,
  start: Point,
  landing: (F64, F64)?,
  page_box: PageBox,
  is_drag: Bool = false,
}

fn Press.is_still_a_tap(self, event: PointerEvent, at: Point) -> Bool {
  if @landing is some((x, y)) and (event.client_x - x).hypot(event.client_y - y) <= widest_slip {
    return true
  }

  @start.distance_to(at) < controls.mode.shortest_drag
}

var current: Press? = none

// Where the last press was, if it never became a drag.
var tapped: Point? = none

pub live is_down = @current is not none

// The page's box from when the map was pressed, which it keeps until that press is over.
pub live held_page: PageBox? = @current?.page_box

// Whether a press abandons what the keyboard has in hand at once, or only if it becomes a drag.
table takes_over_at_once(mode: Mode, is_finger: Bool) -> Bool {
  // A finger may only be tapping, and that leaves even a line that's half drawn.
  :playing  | true  => false
  :playing  | false => true
  // Here a tap uses the tool, so a junction that the keyboard has picked up goes back first.
  :building | _     => true
}

// A second finger is ignored, or the line would leap over to it.
pub fn press(event: PointerEvent, at: Point) {
  if @current is some(held) and held.pointer != event.id { return }
  page_box = frame.measure()
  is_finger = event.touch or event.pen
  if takes_over_at_once(controls.mode, is_finger) { abandon() }

  landing = if is_finger { some((event.client_x, event.client_y)) } else { none }
  @current = Press { pointer: event.id, start: at, landing, page_box }
}

pub fn move(event: PointerEvent, to: Point) {
  held = copy @current else return hover(to)
  if held.pointer != event.id { return }
  if not held.is_drag {
    if held.is_still_a_tap(event, to) { return }
    abandon()
    controls.follow(:grab(held.start))
    @current = Press { ..held, is_drag: true }
  }

  controls.follow(:drag_to(to))
}

pub fn hover(spot: Point?) {
  if not @is_down { controls.follow(:hover(spot)) }
}

pub fn release(pointer: Int) {
  held = @current else return
  if held.pointer != pointer { return }
  @current = none
  if held.is_drag { controls.follow(:let_go) } else { wait_for_click(held.start) }
}

// A tap waits for its click. If it opened a form any sooner, a finger's click would land on that.
// A browser may send none for a tap that slipped, so the wait is short.
action wait_for_click(at: Point) {
  restart if running

  @tapped = at
  await sleep(200ms)
  click()
}

pub fn click() {
  if @tapped.take() is some(at) { controls.follow(:tap(at)) }
}

pub fn interrupt(pointer: Int) {
  if @current?.pointer == pointer { abandon() }
}

// Forgets any press or tap, and has the controls abandon what's in the player's hand.
pub fn abandon() {
  (@current, @tapped) = (none, none)
  controls.abandon()
}
