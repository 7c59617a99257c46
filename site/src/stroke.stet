// One drag's cones, on the end of those that were already down. A new line begins with one down.
import ./cone_line { ConeLine, max_cones }
import ./geometry { Point }

// How near to a finished line's last cone a stroke has to begin, to carry that line on.
pub const reach = 40

pub fn can_carry_on(line: ConeLine, from: Point) -> Bool {
  spec last = line.cones[line.cones.size - 1]
  claim result
    == ((from.x - last.x) * (from.x - last.x) + (from.y - last.y) * (from.y - last.y) <= 40 * 40)

  (across, down) = (from.x - line.tip().x, from.y - line.tip().y)
  across * across + down * down <= reach * reach
}

// `line` is the whole line, with the cones that were there `before`.
pub type Stroke { pub readonly before: ConeLine, pub readonly line: ConeLine }
  // No cone that was already down is ever moved or taken away.
  claim @before.cones.is_prefix_of(@line.cones)

pub fn Stroke.new(before: ConeLine) -> Stroke {
  claim result.before == before and result.line == before

  Stroke { before, line: before }
}

pub fn Stroke.extend_to(edit self, target: Point) {
  claim @before == old @before
  claim @line.cones.last() == target or @line.cones.size == max_cones
  claim never panics

  @line.extend_to(target, fixed: @before.cones.size)
}
