// Marks on the map that show a builder what they're about to do.
import ./cursor
import ./geometry { Point }
import ./roads { Upright }
import ./tools
import ./workshop

pub view Survey() {
  <g class="survey" class.refused={tools.objection is not none}>
    match tools.intent {
      some(:add_junction(at)) => <Peg at={at}/>
      some(:move_junction(junction, at)) => {
        for street in workshop.sketch.streets if street.ends_at(junction) key street.name {
          <Tape
            from={
              workshop.sketch.junctions[
                if street.from == junction { street.to } else { street.from }
              ]
            }
            to={at}
          />
        }
        <Peg at={at}/>
      }
      else => {}
    }
    if tools.anchor is some(junction) and workshop.sketch.junctions.get(junction) is some(start) {
      <Tape from={start} to={tools.aim else start}/>
      <circle class="ring" cx={start.x} cy={start.y} r="40"/>
    }
    if cursor.while_building is some(at) {
      <circle class="crosshair" cx={at.x} cy={at.y} r="11"/>
    }
  </g>
}

view Tape(from: Point, to: Point) {
  <line x1={from.x} y1={from.y} x2={to.x} y2={to.y}/>
}

view Peg(at: Point) {
  <Upright at={at}>
    <circle class="ring" r="22"/>
    <text y="-38">"{at.x}, {at.y}"</text>
  </Upright>
}
