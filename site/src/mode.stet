// The map is either played on or built on. This says how the pointer and the keyboard's cursor move
// in each mode, and controls.stet says what they do.
import ./geometry { Point }

// - A press is a tap until it has moved `shortest_drag`, so that a stray click doesn't wipe a
//   score. A builder taps all the time, and a pointer that wobbles shouldn't move a junction.
// - The cursor starts from `cursor_home`, and an arrow key moves it by `cursor_step`.
// - `keeps_cursor` says that it keeps its place when the map loses the focus, or a pointer takes
//   over. A builder's has to, since each form takes the focus.
pub table Mode | shortest_drag: F64 | cursor_home: Point | cursor_step: Int | keeps_cursor: Bool {
  playing      | 8.0                | Point(400, 240)    | 20               | false
  building     | 16.0               | Point(450, 300)    | 10               | true
}
