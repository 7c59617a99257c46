// What the player can do to My town. Each change goes to Build and catches up with other tabs
// first.
import widgets/dialog
import widgets/toasts
import ./blueprint { Blueprint }
import ./edits { Edit }
import ./game
import ./two_tabs
import ./wording
import ./workshop

// Fails with a `Breach` if the edit is refused. If it's dropped for another tab's edit, catching up
// has told the player that their town changed.
pub fn make(change: Edit) {
  game.build()
  news = two_tabs.catch_up()
  if not two_tabs.drops_edit(news, change) { workshop.make(change) }
}

// This is for an edit that has no form in which to say why it's refused.
pub fn make_or_warn(change: Edit) {
  make(change) catch breach { toasts.show(wording.refusal(breach), kind: :warning) }
}

pub fn undo_edit() {
  game.build()
  two_tabs.catch_up()
  workshop.undo_edit()
}

// Replaces My town with a challenge's, once the player has agreed to lose any work.
pub action copy_in(newcomer: Blueprint) {
  skip if running

  two_tabs.catch_up()
  while workshop.has_been_worked_on() {
    asked_about = copy workshop.mine
    has_agreed = await dialog.confirm(
      "Replace My town?",
      detail: wording.loss(workshop.sketch.name, workshop.best_saving),
      accept: "Replace it",
      decline: "Keep my town",
      is_destructive: true,
    )
    if not has_agreed { return }

    // They're asked again if another tab has changed the town or its best while they were deciding.
    two_tabs.catch_up()
    if workshop.mine == asked_about { break }
  }

  make_or_warn(:start_again(newcomer))
}
