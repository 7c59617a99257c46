// What gold asks for, in one of the league's towns or in a challenge.
import ./cone_line { ConeLine }

pub type Saving = Int where it > 0

// Gold takes a saving of `minutes`, and `line` is one way to get it.
pub data Gold { line: ConeLine, minutes: Saving }
