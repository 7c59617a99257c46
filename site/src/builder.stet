// The panels beside the map while My town is being built.
import icons { Icon }
import unicode
import widgets/menus
import ./blueprint { Blueprint }
import ./scoreboard
import ./towns { Fixture }
import ./workshop

live sketch = workshop.town.sketch

pub view Builder() {
  <section class="panel" aria-label="Town">
    <div class="naming">
      <label>
        "Town's name"
        <input
          value={@sketch.name}
          on.change={workshop.make_or_warn(:rename(unicode.trim(value)))}
        />
      </label>
      <StartAgain/>
    </div>
    <scoreboard.MyBest/>
  </section>
}

view StartAgain() {
  <menus.Menu popup_label="Start again from">
    view label() { "Start again" <Icon name={icons.chevron_down}/> }
    <menus.MenuItem on.click={workshop.make_or_warn(:start_again(Blueprint.empty()))}>
      "Empty map"
    </menus.MenuItem>
    for fixture in Fixture.all {
      <menus.MenuItem
        on.click={workshop.make_or_warn(:start_again(Blueprint.copy_of(fixture.town())))}
      >
        "Copy of {fixture.town().name}"
      </menus.MenuItem>
    }
  </menus.Menu>
}
