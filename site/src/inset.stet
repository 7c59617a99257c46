// A small map of the junctions' numbers, for a dialog that covers the large one.
import ./board
import ./game
import ./pose
import ./roads { Upright }

pub view Inset(marked: [Size]) {
  <svg class="inset" class.turned={board.is_turned} viewBox={board.view_box} aria-hidden="true">
    <g transform={board.turning}>
      for road in game.plan.roads key road.name { <path d={pose.outline(road.path)}/> }
      for junction, at in game.plan.junctions key junction {
        <Upright at={at}>
          <circle class.marked={marked.has(Size(junction))} r="38"/>
          <text>"{junction + 1}"</text>
        </Upright>
      }
    </g>
  </svg>
}
