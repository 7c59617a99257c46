// The player's own town, and their best line in it. The line's saving is never stored, so it can't
// be out of date.
import ./blueprint { Blueprint }
import ./cone_line { ConeLine }
import ./edits { Edit }
import ./limits { Sketch, SketchedStreet }

pub data MyTown { town: Blueprint, best_line: ConeLine? = none }

pub fn MyTown.best_saving(self) -> Int? {
  claim result == if @best_line is some(line) { @town.saving(line) } else { none }

  @town.saving(try @best_line)
}

// Returns true if the line is the new best. A tie leaves the earlier line.
pub fn MyTown.enter(edit self, line: ConeLine) -> ignorable Bool {
  claim result == (((old @town).saving(line) else 0) > (old @best_saving() else 0))
  claim @town == old @town and @best_line == if result { some(line) } else { old @best_line }

  is_better = (@town.saving(line) else 0) > (@best_saving() else 0)
  if is_better { @best_line = line }
  is_better
}

// The two towns are the same, apart from any names.
pub fn play_alike(first: Blueprint, second: Blueprint) -> Bool {
  unnamed(first.sketch) == unnamed(second.sketch)
}

fn unnamed(sketch: Sketch) -> Sketch {
  streets = sketch.streets.map(street => SketchedStreet { ..street, name: "" })
  Sketch { ..sketch, name: "", streets }
}

// Fails with a `Breach` if the edit is refused. Any edit but a renaming drops the best line.
pub fn MyTown.edited(self, change: Edit) -> MyTown {
  claim if succeeds and result.best_line is not none {
    result.best_line == @best_line
      and change is not :start_again(_)
      and play_alike(@town, result.town)
  }

  claim if succeeds and change is :rename(_) { result.best_line == @best_line }
  claim never panics

  town = change.applied_to(@town)
  is_renaming = change is not :start_again(_) and play_alike(@town, town)
  MyTown { town, best_line: if is_renaming { @best_line } else { none } }
}

// Brings back the town from before an edit, with its best. If the edit only changed a name, a
// better line that has been drawn since still counts.
pub fn MyTown.undone_to(self, before: MyTown) -> MyTown {
  claim result.town == before.town
  claim (result.best_saving() else 0) >= (before.best_saving() else 0)
  claim if not play_alike(@town, before.town) { result == before }

  var restored = before
  if play_alike(@town, before.town) and @best_line is some(line) { restored.enter(line) }
  restored
}
