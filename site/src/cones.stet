// Draws the player's line.
import ./geometry { Point }
import ./play
import ./roads { Upright }
import ./stroke { reach }

pub view Cones() {
  line = play.line else return

  <g
    class="cone-line"
    class.cheering={play.minutes_saved > 0}
    class.refused={play.stage is :refused(_, _)}
    class.stranding={not play.stranded.is_empty()}
  >
    if play.finished_line is not none { <Ring at={line.tip()}/> }
    <polyline points={line.cones.map(cone => "{cone.x},{cone.y}").join(" ")}/>
    for i, cone in line.cones key i {
      <Upright at={cone}><Cone place={i}/></Upright>
    }
  </g>
}

// Shows where to take hold, to carry the line on. It's wider than a sign, so none can hide it.
view Ring(at: Point) {
  <g class="ring">
    <circle class="rim" cx={at.x} cy={at.y} r={reach}/>
    <circle class="stripe" cx={at.x} cy={at.y} r={reach}/>
  </g>
}

// When a line has helped, its cones jump one after another, like a crowd doing the wave.
view Cone(place: Int) {
  <g class="cone" style.--place="{place}">
    <path class="shell" d="M -2 -17 h 4 L 6.5 0 H 9.5 v 4 h -19 v -4 H -6.5 Z"/>
    <path class="band" d="M -3 -11 h 6 l 1.3 5 h -8.6 Z"/>
  </g>
}
