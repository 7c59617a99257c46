// The map, as a stack of layers.
import ./cars
import ./game
import ./geometry { map_height, map_width }
import ./roads

const narrow_screen = "(max-width: 600px) and (orientation: portrait)"

// On a phone the map lies on its side, which makes it half as large again.
var is_turned = Window.matches_media(narrow_screen)

task follow_the_screen {
  loop {
    await Window.wait_for(["resize"])
    @is_turned = Window.matches_media(narrow_screen)
  }
}

pub view Board() {
  <svg
    id="map"
    class="map town-{game.fixture.name}"
    class.turned={@is_turned}
    viewBox={
      if @is_turned { "0 0 {map_height} {map_width}" } else { "0 0 {map_width} {map_height}" }
    }
    role="application"
    aria-label="Map of {game.plan.name}"
  >
    <g key={game.fixture} transform={if @is_turned { "translate({map_height} 0) rotate(90)" }}>
      <roads.Roads/>
      <roads.Signs is_turned={@is_turned}/>
      <g class="fleet"><cars.Cars/></g>
      <roads.Places/>
    </g>
  </svg>
}
