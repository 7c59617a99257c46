// Goes above the map outside the league, where a tab doesn't give the town's name.
import icons { Icon }
import ./editing
import ./game
import ./tools { Tool }
import ./venue
import ./workshop

pub view TownBar() {
  <div class="town-bar" tabindex="-1">
    if venue.current is :my_town { <Modes/> }
    <h2 class="town-name">{venue.plan.name}</h2>
    if venue.is_building { <Tools/> }
    if venue.current is :challenge(dare) {
      <button on.click={editing.copy_in(dare.town)}>"Copy to My town"</button>
    }
  </div>
}

view Modes() {
  <div class="segmented" role="group" aria-label="Mode">
    <button aria-pressed={venue.is_building} on.click={game.build()}>
      <Icon name={icons.hammer}/>"Build"
    </button>
    <button
      aria-pressed={not venue.is_building}
      disabled={venue.is_unfinished}
      on.click={venue.stop_building()}
    >
      <Icon name={icons.traffic_cone}/>"Play"
    </button>
  </div>
}

view Tools() {
  <div class="tools">
    <div class="segmented" role="group" aria-label="Tool">
      for tool in Tool.all {
        <button aria-pressed={tools.tool == tool} on.click={tools.choose(tool)}>
          <Icon name={if tool == :select { icons.mouse_pointer_2 } else { icons.plus }}/>
          {tool.title}
        </button>
      }
    </div>
    <button disabled={not workshop.can_undo} on.click={editing.undo_edit()}>
      <Icon name={icons.undo_2}/>"Undo"
    </button>
  </div>
}
