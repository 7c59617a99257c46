// Draws the player's line.
import ./game
import ./roads { Upright }

pub view Cones() {
  line = game.line else return

  <g
    class="cone-line"
    class.cheering={game.minutes_saved > 0}
    class.refused={game.play is :refused(_)}
    class.stranding={not game.stranded.is_empty()}
  >
    <polyline points={line.cones.map(cone => "{cone.x},{cone.y}").join(" ")}/>
    for i, cone in line.cones key i {
      <Upright at={cone}><Cone place={i}/></Upright>
    }
  </g>
}

// When a line has helped, its cones jump one after another, like a crowd doing the wave.
view Cone(place: Int) {
  <g class="cone" style.--place="{place}">
    <path class="shell" d="M -2 -17 h 4 L 6.5 0 H 9.5 v 4 h -19 v -4 H -6.5 Z"/>
    <path class="band" d="M -3 -11 h 6 l 1.3 5 h -8.6 Z"/>
  </g>
}
