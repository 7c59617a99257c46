import widgets/tabs
import ./board
import ./game
import ./towns { Fixture }

view Page() {
  <div class="league dark">
    <header class="masthead">
      <img src="/cone.svg" alt="" width="44" height="44"/>
      <hgroup>
        <h1>"The Cone League"</h1>
        <p>"Close streets with one line of cones, and get selfish drivers home sooner."</p>
      </hgroup>
    </header>
    <Fixtures/>
    <main>
      <tabs.Panel id="towns" class="stadium">
        <div class="pitch"><board.Board/></div>
      </tabs.Panel>
    </main>
  </div>
}

view Fixtures() {
  <tabs.Tabs
    id="towns"
    class="fixtures"
    aria-label="Towns"
    items={Fixture.all}
    selected={game.fixture}
    on.select={game.visit(value)}
  >
    view label(fixture) { {fixture.town().name} }
  </tabs.Tabs>
}
