// Puts the views together.
import icons { Icon }
import widgets/dialog
import widgets/tabs
import widgets/toasts
import widgets/tooltips
import ./board
import ./builder
import ./cars
import ./commentary
import ./controls
import ./frame
import ./game
import ./guide
import ./play
import ./pointer
import ./report
import ./roster
import ./scoreboard
import ./season
import ./town_bar
import ./towns { Fixture }
import ./two_tabs
import ./venue { Venue }
import ./workshop

// No tab saves My town without catching up with the others first.
claim before workshop.enter(_) { two_tabs.catch_up called }
claim before workshop.make(_) { two_tabs.catch_up called }
claim before workshop.undo_edit() { two_tabs.catch_up called }

view Page() {
  <frame.Frame held={pointer.held_page} on.keydown.escape={controls.escape()}>
    <header class="masthead">
      <img src="/cone.svg" alt="" width="44" height="44"/>
      <hgroup>
        <h1>"The Cone League"</h1>
        <p>"Close streets with one line of cones, and get selfish drivers home sooner."</p>
      </hgroup>
      <Standing/>
      <PauseButton/>
      <guide.Help/>
    </header>
    <Fixtures/>
    <main>
      <tabs.Panel id="towns" class="stadium">
        if venue.fixture is none { <town_bar.TownBar/> }
        <div class="pitch"><board.Board/><commentary.Commentary/></div>
        <div class="stand">
          if venue.is_building {
            <builder.Builder/>
          } else {
            <scoreboard.Scoreboard/><roster.Roster/><guide.Key/>
          }
        </div>
        if play.final_score is not none { <report.Report/> }
      </tabs.Panel>
    </main>
    <dialog.ConfirmDialog/>
    <toasts.ToastList/>
    <tooltips.Tooltips/>
  </frame.Frame>
}

view Fixtures() {
  regulars = Fixture.all.map(fixture => Venue.league(fixture)) + [Venue.my_town]

  <tabs.Tabs
    id="towns"
    class="fixtures"
    aria-label="Towns"
    items={if venue.current is :challenge(_) { regulars + [venue.current] } else { regulars }}
    selected={venue.current}
    on.select={game.visit(value)}
  >
    view label(item) {
      match item {
        :league(fixture) => <MedalWon fixture={fixture}/>
        :my_town => <span class="crest"><Icon name={icons.hard_hat}/></span>
        :challenge(_) => <span class="crest"><Icon name={icons.swords}/></span>
      }
      {item.title()}
    }
  </tabs.Tabs>
}

view MedalWon(fixture: Fixture) {
  if season.medal(fixture) is some(medal) {
    <span class="medal {medal.name}" role="img" aria-label="{medal.title} medal">
      <Icon name={icons.trophy}/>
    </span>
  } else {
    <span class="medal"></span>
  }
}

view PauseButton() {
  label = if cars.is_paused { "Move the cars" } else { "Pause the cars" }

  <button class="ghost icon" aria-label={label} data-tip={label} on.click={cars.toggle_pause()}>
    <Icon name={if cars.is_paused { icons.play } else { icons.pause }}/>
  </button>
}

view Standing() {
  is_champion = season.golds.size == Fixture.all.size

  <span class="standing" class.gold={is_champion}>
    if is_champion { "Champion!" } else { "{season.golds.size} of {Fixture.all.size} golds" }
  </span>
}
