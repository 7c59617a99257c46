// A small map of the junctions' numbers, for a dialog that covers the large one.
import ./board
import ./pose
import ./roads { Upright }
import ./venue

pub view Inset(marked: [Size]) {
  <svg class="inset" class.turned={board.is_turned} viewBox={board.view_box} aria-hidden="true">
    <g transform={board.turning}>
      for road in venue.plan.roads key road.name { <path d={pose.outline(road.path)}/> }
      for junction, at in venue.plan.junctions key junction {
        <Upright at={at}>
          <circle class.marked={marked.has(Size(junction))} r="38"/>
          <text>"{junction + 1}"</text>
        </Upright>
      }
    </g>
  </svg>
}
