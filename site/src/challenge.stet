// A town that came in a link, and the line to beat there.
import codec
import json
import ./blueprint { Blueprint }
import ./cone_line { ConeLine }
import ./gold { Gold }
import ./town_file { TownFile }

// A link doesn't say what its line saves, so nobody can set a gold that can't be won.
pub type Challenge { pub readonly town: Blueprint, pub readonly gold: Gold }
  claim @town.saving(@gold.line) == @gold.minutes and @town.is_finished()

pub fn Challenge.of(town: Blueprint, line: ConeLine) -> Challenge? {
  claim (result is none) == (town.saving(line) is none)
  claim if result is some(dare) { dare.town == town and dare.gold.line == line }

  Challenge { town, gold: Gold { line, minutes: try town.saving(line) } }
}

// The challenge as text that needs no escaping in a link.
pub fn Challenge.code(self) -> Text {
  codec.base64_url(json.encode(TownFile { town: @town.sketch, line: @gold.line.code() }))
}

pub fn Challenge.from_code(code: Str) -> Challenge? {
  bytes = try codec.from_base64(code)
  sent = (try TownFile.read(try bytes.utf8())).opened()
  Challenge.of(sent.town, try sent.best_line)
}
