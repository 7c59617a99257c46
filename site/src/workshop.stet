// Keeps My town in the browser, and the edits that can be undone. It knows nothing of the rest of
// the page. Whoever changes the town has to catch up with other tabs first, by two_tabs.stet.
import storage
import extra/undo
import ./blueprint { Blueprint }
import ./cone_line { ConeLine }
import ./edits { Edit }
import ./my_town { MyTown, play_alike }
import ./town_file { TownFile }
import ./towns { Fixture }

pub const storage_key = "my_town"

const first_town = MyTown { town: Blueprint.copy_of(Fixture.little_braess.town()) }

live saved = storage.slot(storage_key, TownFile.of(first_town), from_text: TownFile.read)

// The page shows this and not the slot, so a town and the line in it always change together.
pub var mine = @saved.value.opened()
var history = undo.History<MyTown>.new(max_steps: Size.largest())

pub live can_undo = @history.can_undo()
pub live town = @mine.town
pub live sketch = @town.sketch
pub live best_saving = @mine.best_saving()
pub live best_line: ConeLine? = if @best_saving is none { none } else { @mine.best_line }

pub fn has_been_worked_on() -> Bool { @town != first_town.town or @best_saving is not none }

// How the saved town differs from the one that was on show. A new best leaves it the `same_town`.
pub type News = same_town | renamed | rebuilt

// Takes in whatever another tab has saved.
pub fn read_again() -> News {
  @saved.read_again()
  shown = copy @town
  @mine = @saved.value.opened()
  if @town == shown { return :same_town }

  // Undo would erase the other tab's work.
  @history.clear()
  if play_alike(@town, shown) { :renamed } else { :rebuilt }
}

fn keep(next: MyTown) {
  @mine = next
  @saved.set(TownFile.of(next))
}

// Returns true if the line is the new best.
pub fn enter(line: ConeLine) -> Bool {
  var next = copy @mine
  is_new_best = next.enter(line)
  if is_new_best { keep(next) }
  is_new_best
}

// Fails with a `Breach` if the edit is refused.
pub fn make(change: Edit) {
  next = @mine.edited(change)
  if next == @mine { return }
  @history.record(@mine)
  keep(next)
}

pub fn undo_edit() {
  var before = copy @mine
  if @history.undo(edit before) { keep(@mine.undone_to(before)) }
}
