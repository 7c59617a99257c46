// A built town and a line in it, as they're saved in the browser or sent in a link.
import json { Json }
import ./blueprint { Blueprint }
import ./cone_line { ConeLine }
import ./limits { Sketch }
import ./my_town { MyTown }

// `line` is a `ConeLine`'s code, or empty.
pub data TownFile { town: Sketch, line: Text = "" }
pub TownFile is Json

pub fn TownFile.of(mine: MyTown) -> TownFile {
  TownFile { town: mine.town.sketch, line: mine.best_line?.code() else "" }
}

// Anyone can edit the text, so this refuses a town that breaks a limit.
pub fn TownFile.read(text: Str) -> TownFile? {
  claim if result is some(file) { file.town.keeps_limits() }

  file = try json.try_decode<TownFile>(text)
  file.town.check() catch _ { return none }
  file
}

// A line that can't be read costs the player their best, but not their town.
pub fn TownFile.opened(self) -> MyTown {
  claim result.town.sketch == @town

  town = Blueprint(@town) catch _ { panic("a file is checked as it's read") }
  MyTown { town, best_line: ConeLine.from_code(@line) }
}
