// The dialogs in which a junction, a street or a crew is added, changed or removed.
import unicode
import widgets/dialog
import ./editing
import ./edits { Edit }
import ./geometry { Across, Down, Point }
import ./inset { Inset }
import ./limits { Breach, SketchedCrew, SketchedStreet, max_minutes }
import ./open_form
import ./streets { Kind }
import ./town { Trade }
import ./wording
import ./workshop

fn refuse(breach: Breach) { open_form.refuse(wording.refusal(breach)) }

fn submit(change: Edit) {
  editing.make(change) catch breach { return refuse(breach) }
  open_form.close()
}

pub view OpenForm() {
  match open_form.current {
    some(:junction(place, at)) => <JunctionForm place={place} first={at}/>
    some(:street(place, street)) => <StreetForm place={place} first={street}/>
    some(:crew(place, crew)) => <CrewForm place={place} first={crew}/>
    none => {}
  }
}

// Numbers are typed as text, so that one that isn't whole is refused in the same way as a wrong
// one.
view JunctionForm(place: Size?, first: Point) {
  var across = "{first.x}"
  var down = "{first.y}"

  fn save() {
    (some(x), some(y)) = (@across.trim().to_int(), @down.trim().to_int()) else {
      open_form.refuse("A junction's place is two whole numbers.")
      return
    }

    (some(on_map_x), some(on_map_y)) = (Across.of(x), Down.of(y)) else return refuse(:near_edge)
    at = Point(on_map_x, on_map_y)
    submit(if place is some(junction) { :move_junction(junction, at) } else { :add_junction(at) })
  }

  <Frame
    title={if place is some(junction) { "Junction {junction + 1}" } else { "New junction" }}
    removal={place.map(junction => Edit.remove_junction(junction))}
    on.save={save()}
  >
    <Inset marked={if place is some(junction) { [junction] } else { [] }}/>
    <div class="pair">
      <label>"West to east" <input inputmode="numeric" value={edit @across}/></label>
      <label>"North to south" <input inputmode="numeric" value={edit @down}/></label>
    </div>
    <small>"The map is 900 by 600."</small>
  </Frame>
}

view StreetForm(place: Size?, first: SketchedStreet) {
  var street = first
  var minutes = "{first.minutes}"

  fn save() {
    typed = @minutes.trim().to_int() else return refuse(:minutes)
    made = SketchedStreet { ..@street, name: unicode.trim(@street.name), minutes: typed }
    submit(if place is some(index) { :change_street(index, made) } else { :add_street(made) })
  }

  <Frame
    title={if place is none { "New street" } else { first.name }}
    removal={place.map(index => Edit.remove_street(index))}
    on.save={save()}
  >
    if place is none {
      <Inset marked={[@street.from, @street.to]}/>
      <div class="pair">
        <JunctionPicker label="From" junction={edit @street.from}/>
        <JunctionPicker label="To" junction={edit @street.to}/>
      </div>
    }
    <label>"Name" <input autocomplete="off" autofocus value={edit @street.name}/></label>
    <div class="pair">
      <label>
        "Kind"
        <select value={edit @street.kind}>
          for kind in Kind.all { <option value={kind.name}>{wording.kind(kind)}</option> }
        </select>
      </label>
      <label>"Minutes when empty" <input inputmode="numeric" value={edit @minutes}/></label>
    </div>
    <small>"From 1 to {max_minutes} minutes. Only a lane takes a minute more for each car."</small>
  </Frame>
}

view CrewForm(place: Size?, first: SketchedCrew) {
  var crew = first
  var size = "{first.size}"

  fn save() {
    typed = @size.trim().to_int() else return refuse(:drivers)
    made = SketchedCrew { ..@crew, size: typed }
    submit(if place is some(index) { :change_crew(index, made) } else { :add_crew(made) })
  }

  <Frame
    title={if place is none { "New crew" } else { first.trade.crew }}
    removal={place.map(index => Edit.remove_crew(index))}
    on.save={save()}
  >
    <Inset marked={[@crew.work, @crew.home]}/>
    <div class="pair">
      <label>
        "Trade"
        <select value={edit @crew.trade}>
          for trade in Trade.all { <option value={trade.name}>{trade.crew}</option> }
        </select>
      </label>
      <label>"Drivers" <input inputmode="numeric" value={edit @size}/></label>
      <JunctionPicker label="Workplace" junction={edit @crew.work}/>
      <JunctionPicker label="Home" junction={edit @crew.home}/>
    </div>
  </Frame>
}

view JunctionPicker(label: Str, edit junction: Size) {
  <label>
    {label}
    <select value={edit @junction}>
      for i in 0..workshop.sketch.junctions.size { <option value="{i}">"Junction {i + 1}"</option> }
    </select>
  </label>
}

// A part that's still to be added has no `removal`.
view Frame(title: Str, removal: Edit?, children: view(), on.save) {
  <dialog.Dialog class="part" aria-label={title} on.close={open_form.close()}>
    <form on.submit={on.save()}>
      <h2>{title}</h2>
      children()
      if not open_form.refusal.is_empty() {
        <p class="alert danger" role="alert">{open_form.refusal}</p>
      }
      <footer>
        if removal is some(change) {
          <button type="button" class="remove" on.click={submit(change)}>"Remove"</button>
        }
        <button type="button" on.click={open_form.close()}>"Cancel"</button>
        <button class="primary">
          if removal is none { "Add" } else { "Save" }
        </button>
      </footer>
    </form>
  </dialog.Dialog>
}
