import ./blueprint { copy_of, line }
import ./edits { Edit }
import ./geometry { Point }

pub const cafe = "Café & <b>Co"

pub fn old_bridge_challenge() -> Challenge {
  town = Edit.rename(cafe).applied_to(copy_of(:twin_bridges))
  Challenge.of(town, line(Point(260, 300), Point(360, 300))) else panic("closing Old Bridge helps")
}

// The code of that challenge, after someone has tampered with it.
pub fn altered(change: fn(edit TownFile)) -> Text {
  dare = old_bridge_challenge()
  var file = TownFile { town: dare.town.sketch, line: dare.line.code() }
  change(edit file)
  codec.base64_url(json.encode(file))
}

test "a challenge reads back from its code, whatever its town is called" (name: Text) {
  dare = old_bridge_challenge()
  expect dare.gold_minutes == 80 and altered(_ => {}) == dare.code()

  town = Edit.rename(name).applied_to(dare.town) catch _ { return }
  renamed = Challenge.of(town, dare.line) else panic("a name changes nothing")
  expect Challenge.from_code(renamed.code()) == renamed
}

test "gold is what the line saves in the town that came with it" {
  // Closing New Bridge, and not Old Bridge, saves 138.
  other_line = altered(it => it.line = line(Point(540, 215), Point(660, 215)).code())
  expect Challenge.from_code(other_line)?.gold_minutes == 138

  slower = Challenge.from_code(altered(it => it.town.streets[0].minutes = 12))?.gold_minutes
  expect slower == 94
}

test "a code is refused if its town is unfinished, or its line doesn't help" {
  for code in [
    altered(it => it.town.crews.clear()),
    altered(it => it.town.streets.retain(street => not street.ends_at(5))),
    altered(it => it.line = ""),
    altered(it => it.line = "260.300-360.300"),
    altered(it => it.line = line(Point(200, 0), Point(200, 600)).code()),
    altered(it => it.line = line(Point(200, 100), Point(200, 300)).code()),
  ] {
    expect Challenge.from_code(code) is none
  }
}

test "a code that's cut short or isn't a town is refused" {
  code = old_bridge_challenge().code()
  for end in 0..code.size { expect Challenge.from_code(code[..end]) is none }
  for text in ["null", "\{}", `{"town":` + "[".repeat(100_000), `{"more":` + "[".repeat(100_000)] {
    expect Challenge.from_code(codec.base64_url(text)) is none
  }
}
