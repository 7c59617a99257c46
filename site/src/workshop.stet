// Keeps My town in the browser.
import storage
import ./blueprint { Blueprint }
import ./cone_line { ConeLine }
import ./game
import ./my_town { MyTown, play_alike }
import ./town_file { TownFile }
import ./towns { Fixture }

const first_town = MyTown { town: Blueprint.copy_of(Fixture.little_braess.town()) }

live saved = storage.slot(
  "my_town",
  TownFile.of(first_town),
  from_text: TownFile.read,
  on.outside_change: catch_up(),
)

// The page shows this and not the slot, so a town and the line in it always change together.
var mine = @saved.value.opened()

pub live town = @mine.town
pub live best_saving = @mine.best_saving()
pub live best_line: ConeLine? = if @best_saving is none { none } else { @mine.best_line }

fn keep(next: MyTown) {
  @mine = next
  @saved.set(TownFile.of(next))
}

// Takes in whatever another tab has saved.
fn catch_up() {
  newest = @saved.value.opened()
  if game.venue is :my_town and not play_alike(newest.town, @town) { game.drop_line() }
  @mine = newest
}

// Returns true if the line is the new best.
pub fn enter(line: ConeLine) -> Bool {
  played = copy @town
  @saved.read_again()
  catch_up()

  var next = copy @mine
  is_new_best = play_alike(played, next.town) and next.enter(line)
  if is_new_best { keep(next) }
  is_new_best
}
