// Turns taps, drags and keys on the map into edits, while My town is being built.
import widgets/toasts
import ./editing
import ./edits { Edit }
import ./geometry { Point }
import ./open_form
import ./suggestions
import ./venue
import ./wording
import ./workshop

pub table Tool | title: Str | advice: Str {
  select       | "Select"   | "Pick a street or a junction to change it, or drag a junction to move it."
  junction     | "Junction" | "Pick a spot on the map to add a junction there."
  street       | "Street"   | "Pick two junctions to join them, or drag from one to the other."
}

pub var tool = Tool.select

// What's being dragged. A junction keeps its distance from where it was picked up.
type Grip = moving(junction: Size, offset: (Int, Int)) | placing | joining

var grip: Grip? = none

// The junction that a new street will start from.
pub var anchor: Size? = none

// Where the mouse, the finger or the keyboard's cursor is.
pub var aim: Point? = none

// These are generous enough for a finger. A street's takes in its sign and its name.
const junction_reach = 42
const street_reach = 60

// The edit that letting go here would make, or else a tap, if that's to add a junction.
pub live intent: Edit? = match (@aim, @grip) {
  (some(at), some(:moving(junction, (across, down)))) =>
    Edit.move_junction(junction, at.moved(F64(across), F64(down)))
  (some(at), _) if @tool == :junction => Edit.add_junction(at)
  (some(at), _) if @anchor is some(from) and junction_at(at) is some(to) and to != from =>
    join(from, to)
  else => none
}

pub live objection = @intent?.breach_in(workshop.town)

task start_afresh {
  restart on workshop.town, venue.is_building, @tool

  cancel()
  @aim = none
}

pub fn choose(next: Tool) { @tool = next }

fn junction_at(spot: Point) -> Size? {
  workshop.sketch.junctions.find_where(junction => junction.is_within(junction_reach, spot))
}

fn nearest_street(spot: Point) -> Size? {
  for reach in 1..=street_reach {
    found = workshop.sketch.streets.find_where(
      street => workshop.sketch.center_line(street).passes_within(u8(reach), spot)
    )
    if found is not none { return found }
  }

  none
}

fn join(from: Size, to: Size) -> Edit { :add_street(suggestions.street(workshop.sketch, from, to)) }

pub fn tap(at: Point) {
  match (@tool, junction_at(at)) {
    (:select, some(junction)) => open_form.edit_junction(junction)
    (:select, none) => if nearest_street(at) is some(street) { open_form.edit_street(street) }
    (:junction, _) => editing.make_or_warn(:add_junction(at))
    (:street, end) => if @anchor is none { @anchor = end } else { end_street(end) }
  }
}

// There's no point in asking for a name if the street can't go there.
fn end_street(end: Size?) {
  (some(from), some(to)) = (@anchor.take(), end) else return
  if from == to { return }
  match join(from, to).breach_in(workshop.town) {
    some(breach) => toasts.show(wording.refusal(breach), kind: :warning)
    none => open_form.add_street(from, to)
  }
}

pub fn grab(at: Point) {
  match (@tool, junction_at(at)) {
    (:street, some(junction)) => (@grip, @anchor) = (:joining, junction)
    (_, some(junction)) => {
      center = workshop.sketch.junctions[junction]
      @grip = :moving(junction, (center.x - at.x, center.y - at.y))
    }
    (:junction, none) => @grip = :placing
    else => {}
  }
}

pub fn aim_at(spot: Point?) { @aim = spot }

pub fn let_go() {
  change = copy @intent
  match @grip.take() {
    some(:joining) => end_street(if @aim is some(at) { junction_at(at) } else { none })
    some(_) => if change is some(made) { editing.make_or_warn(made) }
    none => {}
  }
}

// Abandons a drag, but not a street that's waiting for its second tap.
pub fn drop_grip() {
  if @grip.take() is some(:joining) { @anchor = none }
}

pub fn cancel() { (@grip, @anchor) = (none, none) }

// Enter taps, and Space picks a junction up. Either one puts it down again.
pub fn press_key(at: Point, picks_up: Bool) {
  @aim = at
  if @grip is not none {
    let_go()
  } else if picks_up and @tool != :street and junction_at(at) is not none {
    grab(at)
  } else {
    tap(at)
  }
}
