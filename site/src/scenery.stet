// Draws the water, the houses and the trees.
import ./landscape
import ./pose
import ./venue

pub view Scenery() {
  live land = if venue.fixture is some(fixture) {
    landscape.of_league(fixture)
  } else {
    landscape.of_built(venue.plan)
  }

  if @land.water is some(water) {
    <path class="shore" d={pose.outline(water.arc)} stroke-width={water.width + 10.0}/>
    <path class="water" d={pose.outline(water.arc)} stroke-width={water.width}/>
    <path class="depths" d={pose.outline(water.arc)} stroke-width={water.width - 20.0}/>
  }
  for i, ornament in @land.ornaments key i {
    <g class="{ornament.look.name} shade-{ornament.shade}" transform={ornament.pose.transform()}>
      match ornament.look {
        :house => <House/>
        :tree => <Tree radius={8 + 2 * ornament.shade}/>
      }
    </g>
  }
}

view House() {
  <rect class="roof" x="-10" y="-8" width="20" height="16" rx="1.5"/>
  <path class="shadow" d="M -10 0 h 20 v 8 h -20 z M 3 -6 h 3.5 v 3.5 h -3.5 z"/>
}

view Tree(radius: Int) {
  <circle class="shadow" cx="2" cy="3" r={radius}/>
  <circle r={radius}/>
  <circle class="sunlight" cx="-2" cy="-2" r={radius / 2}/>
}
