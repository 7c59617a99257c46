// Keeps My town in the browser, and the edits that can be undone.
import storage
import extra/undo
import widgets/dialog
import widgets/toasts
import ./blueprint { Blueprint }
import ./cone_line { ConeLine }
import ./edits { Edit }
import ./game
import ./my_town { MyTown, play_alike }
import ./open_form
import ./town_file { TownFile }
import ./towns { Fixture }
import ./venue
import ./wording

const first_town = MyTown { town: Blueprint.copy_of(Fixture.little_braess.town()) }

live saved = storage.slot(
  "my_town",
  TownFile.of(first_town),
  from_text: TownFile.read,
  on.outside_change: catch_up(),
)

// The page shows this and not the slot, so a town and the line in it always change together.
var mine = @saved.value.opened()
var history = undo.History<MyTown>.new(max_steps: Size.largest())

pub live can_undo = @history.can_undo()
pub live town = @mine.town
pub live sketch = @town.sketch
pub live best_saving = @mine.best_saving()
pub live best_line: ConeLine? = if @best_saving is none { none } else { @mine.best_line }

fn keep(next: MyTown) {
  @mine = next
  @saved.set(TownFile.of(next))
}

// Takes in whatever another tab has saved.
fn catch_up() {
  newest = @saved.value.opened()
  if venue.current is :my_town and not play_alike(newest.town, @town) { game.drop_line() }
  if newest.town != @town {
    // Undo, or a form that's open, would erase the other tab's work.
    @history.clear()
    open_form.close()
    if venue.is_building { toasts.show("My town was changed in another tab.") }
  }

  @mine = newest
}

// Catches up before a save, in case the news hasn't come yet. Returns the town that was on show.
fn look_again() -> ignorable Blueprint {
  shown = copy @town
  @saved.read_again()
  catch_up()
  shown
}

// Returns true if the line is the new best.
pub fn enter(line: ConeLine) -> Bool {
  played = look_again()
  var next = copy @mine
  is_new_best = play_alike(played, next.town) and next.enter(line)
  if is_new_best { keep(next) }
  is_new_best
}

// Fails with a `Breach` if the edit is refused.
pub fn make(change: Edit) {
  game.build()

  // If the town isn't the one that the player saw, the edit could land on the wrong street.
  seen = look_again()
  if seen != @town and change is not :start_again(_) { return }

  next = @mine.edited(change)
  if next == @mine { return }
  @history.record(@mine)
  keep(next)
}

// This is for an edit that has no form in which to say why it's refused.
pub fn make_or_warn(change: Edit) {
  make(change) catch breach { toasts.show(wording.refusal(breach), kind: :warning) }
}

// Replaces My town with a challenge's, once the player has agreed to lose any work. If another tab
// changes that work while they're deciding, they're asked again.
pub action copy_in(newcomer: Blueprint) {
  skip if running

  var given_up: MyTown? = none
  look_again()
  while (@town != first_town.town or @best_saving is not none) and given_up != @mine {
    given_up = @mine
    has_agreed = await dialog.confirm(
      "Replace My town?",
      detail: wording.loss(@sketch.name, @best_saving),
      accept: "Replace it",
      decline: "Keep my town",
      is_destructive: true,
    )
    if not has_agreed { return }
    look_again()
  }

  make_or_warn(:start_again(newcomer))
}

pub fn undo_edit() {
  game.build()
  look_again()
  var before = copy @mine
  if @history.undo(edit before) { keep(@mine.undone_to(before)) }
}
