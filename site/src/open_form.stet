// Which of the builder's forms is open. forms.stet draws it.
import ./geometry { Point }
import ./limits { SketchedCrew, SketchedStreet }
import ./suggestions
import ./workshop

// Each has the part's place in the town, which is none for a new one, and its fields' first values.
pub type Form = junction(Size?, Point) | street(Size?, SketchedStreet) | crew(Size?, SketchedCrew)

pub var current: Form? = none

// Why the form's edit was refused, if it has been.
pub var refusal = ""

pub fn edit_junction(junction: Size) {
  @current = :junction(junction, workshop.sketch.junctions[junction])
}

pub fn edit_street(street: Size) { @current = :street(street, workshop.sketch.streets[street]) }
pub fn edit_crew(crew: Size) { @current = :crew(crew, workshop.sketch.crews[crew]) }

pub fn add_junction() {
  @current = :junction(none, suggestions.junction(workshop.town))
}

pub fn add_street(from: Size, to: Size) {
  @current = :street(none, suggestions.street(workshop.sketch, from, to))
}

pub fn add_crew() { @current = :crew(none, suggestions.crew(workshop.sketch)) }

pub fn refuse(reason: Str) { @refusal = reason }

pub fn close() { (@current, @refusal) = (none, "") }
