// Marks on the map that show a player where to draw.
import ./hints
import ./play
import ./pose
import ./roads { Upright }
import ./season
import ./venue

pub view Hints() {
  for street in hints.streets {
    spot = pose.middle(venue.plan.roads[street].path)
    <circle class="hint" cx={spot.x} cy={spot.y} r="19"/>
  }
}

// The first town shows its own answer until it's been won, so that a newcomer sees the gesture.
pub view Demonstration(has_large_names: Bool) {
  if venue.fixture != :little_braess or season.medal(:little_braess) is not none { return }
  if play.stage is not :waiting { return }

  gold = venue.gold else return
  (start, end) = (gold.line.cones[0], gold.line.tip())

  // The label would cover the start of The Zip's name, if that's large.
  label_x = if has_large_names { 22 } else { 0 }

  <g class="demonstration">
    <path d="M {start.x} {start.y} L {end.x} {end.y}"/>
    <circle cx={start.x} cy={start.y} r="11" style.--reach="{end.x - start.x}px"/>
    <Upright at={end}>
      <rect x={label_x - 56} y="18" width="112" height="26" rx="13"/>
      <text x={label_x} y="36">"Drag across"</text>
    </Upright>
  </g>
}
