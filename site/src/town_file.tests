import ./blueprint { copy_of, line }
import ./geometry { Point }
import ./limits { largest_town }

test "a town and its best line read back as they were saved" {
  mine = MyTown { town: Blueprint(largest_town()), best_line: line(Point(0, 0), Point(900, 600)) }
  for saved in [mine, MyTown { town: Blueprint.empty() }] {
    expect TownFile.read(json.encode(TownFile.of(saved)))?.opened() == saved
  }
}

test "a saved town that's been tampered with is refused, or else can be played" {
  mine = MyTown { town: copy_of(:little_braess), best_line: line(Point(440, 235), Point(460, 235)) }
  text = json.encode(TownFile.of(mine))
  var accepted = 0
  for at in 0..text.size {
    if not text[at].is_digit() { continue }
    for digits in ["", "0", "3", "9", "-1", "1.5", "9223372036854775807"] {
      file = TownFile.read("{text[..at]}{digits}{text[at + 1..]}") else continue
      accepted += Int(file.opened().best_saving() is not none)
    }
  }

  expect accepted > 0 and TownFile.read(text.replace(`"size":16`, `"size":33`)) is none
}
