// Takes a level from its text to its corrected text, and says what was found on the way.
import ./fixer { Outcome }
import ./layout { spells_level }
import ./levels { Level, Spot }
import ./shapes { Shape }
import ./tiles { Kind, TileSet }

// `not_drawn` holds the line that the tile set lacks, without a code.
pub type Event = replaced(was: Text, now: Text) | not_drawn(Text)
pub data Finding { line_number: Int, place: Text, event: Event }

// The findings are in the order of the file.
pub data Repair { text: Text = "", findings: List<Finding> = [] }

pub fn repair(tile_set: TileSet, file: Str) -> Repair {
  claim fails == (levels.parse(tile_set, file) fails)

  // The new text is never refused, and reads back as just what the fixer chose. So all that's
  // claimed of `fix` is true of the file too.
  claim if succeeds { (levels.parse(tile_set, result.text) never fails) }
  claim if succeeds and levels.parse(tile_set, result.text) returns saved {
    saved.grid == fixer.fix(tile_set, levels.parse(tile_set, file).grid).grid
  }

  // Only codes and the spaces after them change, and nothing does if every tile is kept.
  claim if succeeds {
    before = levels.parse(tile_set, file)
    fixed = fixer.fix(tile_set, before.grid).grid
    before.is_rewritten_as(fixed, result.text) and (fixed != before.grid or result.text == file)
  }

  claim if succeeds {
    before = levels.parse(tile_set, file)
    lists_all(result.findings, before, fixer.fix(tile_set, before.grid))
  }

  level = levels.parse(tile_set, file)
  outcome = fixer.fix(tile_set, level.grid)
  findings = findings_in(level, outcome)
  text = level.rewritten(outcome.grid)
  proof levels.rewritten_reads_back(tile_set, level, outcome.grid, text)
  proof levels.a_level_is_read_as_written(tile_set, text, outcome.grid)
  Repair { text, findings }
}

pub proof fn a_second_run_changes_no_byte(tile_set: TileSet, file: Str, saved: Str) {
  require repair(tile_set, file) returns first and first.text == saved
  claim if repair(tile_set, saved) returns second { second.text == saved }

  if repair(tile_set, saved) returns _ {
    (before, after) = (levels.parse(tile_set, file), levels.parse(tile_set, saved))
    fixer.a_second_run_changes_nothing(tile_set, before.grid, after.grid)
  }
}

fn findings_in(level: Level, outcome: Outcome) -> List<Finding> {
  claim lists_all(result, level, outcome)

  var findings = List<Finding>()
  for index, spot in level.spots {
    invariant lists(
      findings,
      level.spots[..index].filter(done => is_news(level, outcome, done)),
      level,
      outcome,
    )

    was = level.grid[spot.at].tile
    now = outcome.grid[spot.at].tile
    event = if outcome.not_drawn.get(spot.at) is some(shape) {
      Event.not_drawn(wanted_tile(was.kind, shape))
    } else if now.code != was.code {
      Event.replaced(was.code, now.code)
    } else {
      continue
    }

    findings.push(Finding { line_number: spot.line_number, place: level.describe(spot), event })
  }

  findings
}

// True if there's one finding for each cell that's replaced or not drawn, in the order of the file.
spec fn lists_all(findings: [Finding], level: Level, outcome: Outcome) -> Bool {
  opaque
  lists(findings, level.spots.filter(spot => is_news(level, outcome, spot)), level, outcome)
}

spec fn lists(findings: [Finding], spots: [Spot], level: Level, outcome: Outcome) -> Bool {
  findings.size == spots.size
    and every index, spot in spots { findings[index].is_about(spot, level, outcome) }
}

spec fn is_news(level: Level, outcome: Outcome, spot: Spot) -> Bool {
  outcome.not_drawn.has(spot.at)
    or outcome.grid.get(spot.at)?.tile.code != level.grid.get(spot.at)?.tile.code
}

spec fn Finding.is_about(self, spot: Spot, level: Level, outcome: Outcome) -> Bool {
  tile = level.grid.get(spot.at)?.tile else return false
  @line_number == spot.line_number and match @event {
    :not_drawn(line) => outcome.not_drawn.get(spot.at) is some(shape)
      and wanted_tile(tile.kind, shape) returns _
      and line == wanted_tile(tile.kind, shape)
    :replaced(was, now) => not outcome.not_drawn.has(spot.at)
      and was == tile.code
      and outcome.grid.get(spot.at)?.tile.code == now
  }
}

fn wanted_tile(kind: Kind, shape: Shape) -> Text {
  decoration = if kind.decoration is some(name) { " +{name}" } else { "" }
  "{kind.terrain} {kind.ground.name} {shape.spelling()}{decoration}"
}
