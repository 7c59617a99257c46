import ./blueprint { copy_of, line }
import ./edits { Edit }
import ./geometry { Point }
import ./limits { largest_town }
import ./streets { Kind }

pub const cafe = "Café & <b>Co"

pub fn old_bridge_challenge() -> Challenge {
  town = Edit.rename(cafe).applied_to(copy_of(:twin_bridges))
  Challenge.of(town, line(Point(260, 300), Point(360, 300))) else panic("closing Old Bridge helps")
}

pub fn old_bridge_link() -> Text { "/?challenge={old_bridge_challenge().code()}" }

// The largest town, with Little Braess's trap for the bakers in its corner. The line saves 112.
pub fn largest_challenge() -> Challenge {
  var sketch = largest_town()
  sketch.crews[0].home = 6
  for edit street in sketch.streets {
    (street.kind, street.minutes) = match (street.from, street.to) {
      (0, 1) | (5, 6) => (Kind.lane, 1)
      (1, 5) => (Kind.shortcut, 1)
      (0, 4) | (1, 2) => (Kind.avenue, 10)
      (4, 5) | (2, 6) => (Kind.avenue, 9)
      else => (Kind.avenue, 60)
    }
  }

  // The others keep out of the bakers' way.
  (sketch.crews[1].home, sketch.crews[2].work) = (15, 12)
  Challenge.of(Blueprint(sketch), line(Point(300, 130), Point(330, 130)))
    else panic("closing the shortcut helps")
}

// The code of Old Bridge's challenge, after someone has tampered with it.
pub fn altered(change: fn(edit TownFile)) -> Text {
  dare = old_bridge_challenge()
  var file = TownFile { town: dare.town.sketch, line: dare.gold.line.code() }
  change(edit file)
  codec.base64_url(json.encode(file))
}

test "a challenge reads back from its code, whatever its town is called" (name: Text) {
  dare = old_bridge_challenge()
  expect dare.gold.minutes == 80 and altered(_ => {}) == dare.code()

  town = Edit.rename(name).applied_to(dare.town) catch _ { return }
  renamed = Challenge.of(town, dare.gold.line) else panic("a name changes nothing")
  expect Challenge.from_code(renamed.code()) == renamed
}

test "gold is what the line saves in the town that came with it" {
  // Closing New Bridge, and not Old Bridge, saves 138.
  other_line = altered(it => it.line = line(Point(540, 215), Point(660, 215)).code())
  expect Challenge.from_code(other_line)?.gold.minutes == 138

  slower = Challenge.from_code(altered(it => it.town.streets[0].minutes = 12))?.gold.minutes
  expect slower == 94
}

test "a code is refused if its town is unfinished, or its line doesn't help" {
  for code in [
    altered(it => it.town.crews.clear()),
    altered(it => it.town.streets.retain(street => not street.ends_at(5))),
    altered(it => it.line = ""),
    altered(it => it.line = "260.300-360.300"),
    altered(it => it.line = line(Point(200, 0), Point(200, 600)).code()),
    altered(it => it.line = line(Point(200, 100), Point(200, 300)).code()),
  ] {
    expect Challenge.from_code(code) is none
  }
}

test "a code that's cut short or isn't a town is refused" {
  code = old_bridge_challenge().code()
  for end in 0..code.size { expect Challenge.from_code(code[..end]) is none }
  for text in ["null", "\{}", `{"town":` + "[".repeat(100_000), `{"more":` + "[".repeat(100_000)] {
    expect Challenge.from_code(codec.base64_url(text)) is none
  }
}

// Many servers refuse an address of over 8 KB.
test "the longest code fits in an address" {
  var sketch = largest_town()
  sketch.name = "🚧".repeat(20)
  for i in 0..24 {
    sketch.streets[i].name = "🚧".repeat(19) + "{Char(u8(65 + i))}"
  }

  longest = TownFile { town: sketch, line: line(Point(100, 100), Point(900, 600)).code() }
  expect codec.base64_url(json.encode(longest)).size < 6000
}
