// Takes a level from its text to its corrected text, and says what was found on the way.
import ./fixer { Outcome }
import ./layout { spells_level }
import ./levels { Level, Spot }
import ./shapes { Shape }
import ./tiles { Kind, TileSet }

// `not_drawn` holds the line that the tile set lacks, without a code.
pub type Event = replaced(was: Text, now: Text) | not_drawn(Text)
pub data Finding { line_number: Int, place: Text, event: Event }

// The findings are in the order of the file.
pub data Repair { text: Text = "", findings: List<Finding> = [] }

pub fn repair(tile_set: TileSet, file: Str) -> Repair {
  claim fails == (levels.parse(tile_set, file) fails)

  // The new text is never refused, and reads back as just what the fixer chose. So all that's
  // claimed of `fix` is true of the file too.
  claim if succeeds { (levels.parse(tile_set, result.text) never fails) }
  claim if succeeds and levels.parse(tile_set, result.text) returns saved {
    saved.grid == fixer.fix(tile_set, levels.parse(tile_set, file).grid).grid
  }

  // Only codes and the spaces after them change, and nothing does if every tile is kept.
  claim if succeeds {
    before = levels.parse(tile_set, file)
    fixed = fixer.fix(tile_set, before.grid).grid
    before.is_rewritten_as(fixed, result.text) and (fixed != before.grid or result.text == file)
  }

  claim if succeeds {
    before = levels.parse(tile_set, file)
    lists_all(result.findings, before, fixer.fix(tile_set, before.grid))
  }

  level = levels.parse(tile_set, file)
  outcome = fixer.fix(tile_set, level.grid)
  findings = findings_in(level, outcome)
  text = level.rewritten(outcome.grid)
  proof levels.rewritten_reads_back(tile_set, level, outcome.grid, text)
  proof levels.a_level_is_read_as_written(tile_set, text, outcome.grid)
  Repair { text, findings }
}

pub proof fn a_second_run_changes_no_byte(tile_set: TileSet, file: Str, saved: Str) {
  require repair(tile_set, file) returns first and first.text == saved
  claim if repair(tile_set, saved) returns second { second.text == saved }

  if repair(tile_set, saved) returns _ {
    (before, after) = (levels.parse(tile_set, file), levels.parse(tile_set, saved))
    fixer.a_second_run_changes_nothing(tile_set, before.grid, after.grid)
  }
}

fn findings_in(level: Level, outcome: Outcome) -> List<Finding> {
  claim lists_all(result, level, outcome)

  var findings = List<Finding>()
  for index, spot in level.spots {
    invariant lists(findings, news_in(level.spots[..index], level, outcome), level, outcome)

    was = level.grid[spot.at].tile
    now = outcome.grid[spot.at].tile
    if now.code != was.code {
      findings.push(Finding.of(level, spot, :replaced(was.code, now.code)))
    }

    if outcome.not_drawn.get(spot.at) is some(shape) {
      findings.push(Finding.of(level, spot, :not_drawn(wanted_tile(was.kind, shape))))
    }
  }

  findings
}

fn Finding.of(level: Level, spot: Spot, take event: Event) -> Finding {
  Finding { line_number: spot.line_number, place: level.describe(spot), event }
}

// True if there's one finding for each cell that's replaced, and one for each that's not drawn, in
// the order of the file. A cell that gets a new stand-in has both, in that order.
spec fn lists_all(findings: [Finding], level: Level, outcome: Outcome) -> Bool {
  opaque
  lists(findings, news_in(level.spots, level, outcome), level, outcome)
}

spec fn lists(findings: [Finding], news: [News], level: Level, outcome: Outcome) -> Bool {
  findings.size == news.size
    and every index, item in news { findings[index].is_about(item, level, outcome) }
}

spec data News { spot: Spot, is_replaced: Bool }

spec fn news_in(spots: [Spot], level: Level, outcome: Outcome) -> [News] {
  decreases spots.size

  spot = spots.last() else return []
  var news = news_in(spots[..spots.size - 1], level, outcome)
  if outcome.grid.get(spot.at)?.tile.code != level.grid.get(spot.at)?.tile.code {
    news = news + [News { spot, is_replaced: true }]
  }

  if outcome.not_drawn.has(spot.at) { news + [News { spot, is_replaced: false }] } else { news }
}

spec fn Finding.is_about(self, news: News, level: Level, outcome: Outcome) -> Bool {
  spot = news.spot
  tile = level.grid.get(spot.at)?.tile else return false
  @line_number == spot.line_number and match @event {
    :not_drawn(line) => not news.is_replaced
      and outcome.not_drawn.get(spot.at) is some(shape)
      and wanted_tile(tile.kind, shape) returns _
      and line == wanted_tile(tile.kind, shape)
    :replaced(was, now) =>
      news.is_replaced and was == tile.code and outcome.grid.get(spot.at)?.tile.code == now
  }
}

fn wanted_tile(kind: Kind, shape: Shape) -> Text {
  decoration = if kind.decoration is some(name) { " +{name}" } else { "" }
  "{kind.terrain} {kind.ground.name} {shape.spelling()}{decoration}"
}
