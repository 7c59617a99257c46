// The player's best line in each town.
import json { Json }

// `line` is a `ConeLine`'s code.
pub data Best { minutes_saved: Int, line: Text }
pub Best is Json

pub data Cabinet { bests: Map<Text, Best> = Map() }
pub Cabinet is Json

pub fn Cabinet.minutes_saved(self, town: Str) -> Int { @bests.get(town)?.minutes_saved else 0 }

// Returns true if the entry is the town's new best.
pub fn Cabinet.enter(edit self, town: Str, entry: Best) -> ignorable Bool {
  claim result == (entry.minutes_saved > old @minutes_saved(town))

  // A worse line never costs the player a medal, in this town or any other.
  claim @minutes_saved(town) == max(old @minutes_saved(town), entry.minutes_saved)
  claim every other: Text {
    other == town or @bests.get(other) == (old @bests).get(other)
  }

  // A saving is kept with the line that earned it, and a tie leaves the earlier line.
  claim if entry.minutes_saved > old @minutes_saved(town) {
    @bests.get(town) == entry
  } else {
    identical(self, old self)
  }

  if entry.minutes_saved <= @minutes_saved(town) { return false }
  @bests[town] = entry
  true
}
