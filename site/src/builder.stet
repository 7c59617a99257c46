// The panels beside the map while My town is being built.
import icons { Icon }
import unicode
import widgets/menus
import ./blueprint { Blueprint }
import ./editing
import ./forms
import ./limits { max_crews, max_streets }
import ./open_form
import ./roads { TradeIcon }
import ./scoreboard
import ./streets { max_junctions }
import ./towns { Fixture }
import ./workshop

pub view Builder() {
  <section class="panel" aria-label="Town">
    <div class="naming">
      <label>
        "Town's name"
        <input
          value={workshop.sketch.name}
          on.change={editing.make_or_warn(:rename(unicode.trim(value)))}
        />
      </label>
      <StartAgain/>
    </div>
    <scoreboard.MyBest/>
  </section>
  <Crews/>
  <Streets/>
  <Junctions/>
  <forms.OpenForm/>
}

view Crews() {
  <Parts
    title="Crews"
    noun="crew"
    count={workshop.sketch.crews.size}
    most={max_crews}
    junctions_needed={2}
    on.add={open_form.add_crew()}
  >
    for index, crew in workshop.sketch.crews key index {
      <button class="plain chip crew crew-{index}" on.click={open_form.edit_crew(index)}>
        <TradeIcon trade={crew.trade}/>
        <span class="title">{crew.trade.crew}</span>
        <small>
          " {crew.size.with_noun("driver", "drivers")}, from {crew.work + 1} to {crew.home + 1}"
        </small>
      </button>
    }
  </Parts>
}

view Streets() {
  <Parts
    title="Streets"
    noun="street"
    count={workshop.sketch.streets.size}
    most={max_streets}
    junctions_needed={2}
    on.add={open_form.add_street(0, 1)}
  >
    for index, street in workshop.sketch.streets key index {
      <button
        class="plain chip street {street.kind.name}"
        aria-label="{street.name}, {street.kind.name}, {street.minutes} min"
        on.click={open_form.edit_street(index)}
      >
        <span class="title">{street.name}</span>
        <small>" {street.minutes} min"</small>
      </button>
    }
  </Parts>
}

view Junctions() {
  <Parts
    title="Junctions"
    noun="junction"
    count={workshop.sketch.junctions.size}
    most={max_junctions}
    on.add={open_form.add_junction()}
  >
    for index in 0..workshop.sketch.junctions.size {
      <button
        class="plain chip spot"
        aria-label="Junction {index + 1}"
        on.click={open_form.edit_junction(index)}
      >
        "{index + 1}"
      </button>
    }
  </Parts>
}

view Parts(
  title: Str,
  noun: Str,
  count: Size,
  most: Size,
  junctions_needed: Size = 0,
  children: view(),
  on.add,
) {
  can_add = workshop.sketch.junctions.size >= junctions_needed

  <section class="panel" aria-label={title} tabindex="-1">
    <div class="heading">
      <h2>{title}</h2>
      <small>"{count} of {most}"</small>
      <button class="small" disabled={not can_add} on.click={on.add()}>
        <Icon name={icons.plus}/>"New {noun}"
      </button>
    </div>
    if count > 0 {
      <div class="chips">children()</div>
    } else if can_add {
      <small>"There are none yet."</small>
    } else {
      <small>"Add two junctions first."</small>
    }
  </section>
}

view StartAgain() {
  <menus.Menu popup_label="Start again from">
    view label() { "Start again" <Icon name={icons.chevron_down}/> }
    <menus.MenuItem on.click={editing.make_or_warn(:start_again(Blueprint.empty()))}>
      "Empty map"
    </menus.MenuItem>
    for fixture in Fixture.all {
      <menus.MenuItem
        on.click={editing.make_or_warn(:start_again(Blueprint.copy_of(fixture.town())))}
      >
        "Copy of {fixture.town().name}"
      </menus.MenuItem>
    }
  </menus.Menu>
}
