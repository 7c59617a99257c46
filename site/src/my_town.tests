import ./blueprint { copy_of, line }
import ./edits { LikelyEdit }
import ./geometry { Point }

fn old_bridge() -> ConeLine { line(Point(260, 300), Point(360, 300)) }
fn new_bridge() -> ConeLine { line(Point(540, 215), Point(660, 215)) }

fn with_a_best() -> MyTown {
  MyTown { town: copy_of(:twin_bridges), best_line: old_bridge() }
}

test "only a line that saves more takes the best line's place" {
  var mine = MyTown { town: copy_of(:twin_bridges) }
  expect not mine.enter(line(Point(5, 5), Point(30, 5))) and mine.best_saving() is none
  expect mine.enter(old_bridge()) and mine.best_saving() == 80
  expect not mine.enter(line(Point(360, 300), Point(260, 300)))
  expect mine.enter(new_bridge()) and not mine.enter(old_bridge())
  expect mine.best_line == new_bridge() and mine.best_saving() == 138
}

test "a street's new name keeps the best, but its new kind or minutes don't" {
  road = with_a_best().town.sketch.streets[0]
  bests = [
    SketchedStreet { ..road, name: "Penny Lane" },
    SketchedStreet { ..road, kind: :shortcut },
    SketchedStreet { ..road, name: "Penny Lane", minutes: 12 },
  ].map(changed => with_a_best().edited(:change_street(0, changed)).best_saving())
  expect bests == [80, none, none]
}

test "starting again drops the best, even from the same town" {
  expect with_a_best().edited(:start_again(copy_of(:twin_bridges))).best_line is none
}

test "any edit but a renaming drops the best, and undoing it brings that back" (step: LikelyEdit) {
  before = with_a_best()
  after = before.edited(step.made()) catch _ { return }
  if step.made() is :rename(_) { expect after.best_saving() == 80 }
  if step.made() is not :rename(_) | :change_street(_, _) and after.town != before.town {
    expect after.best_line is none
  }

  expect after.undone_to(before) == before
}

test "a best that's won after an edit outlasts its undoing only if it was a renaming" {
  before = with_a_best()
  for (change, expected) in [(Edit.rename("Ford"), 138), (Edit.add_junction(Point(60, 60)), 80)] {
    var after = before.edited(change)
    expect after.enter(new_bridge()) and after.undone_to(before).best_saving() == expected
  }
}
