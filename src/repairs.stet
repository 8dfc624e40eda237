// Takes a level from its text to its corrected text, and says what was found on the way.
import ./fixer
import ./layout { spells_level }
import ./levels
import ./shapes { Shape }
import ./tiles { Kind, TileSet }

// `not_drawn` holds the line that the tile set lacks, without a code.
pub type Event = replaced(was: Text, now: Text) | not_drawn(Text)
pub data Finding { line_number: Int, place: Text, event: Event }

// The findings are in the order of the file.
pub data Repair { text: Text = "", findings: List<Finding> = [] }

pub fn repair(tile_set: TileSet, file: Str) -> Repair {
  claim fails == (levels.parse(tile_set, file) fails)

  // The new text is never refused, and reads back as just what the fixer chose. So all that's
  // claimed of `fix` is true of the file too.
  claim if succeeds { (levels.parse(tile_set, result.text) never fails) }
  claim if succeeds and levels.parse(tile_set, result.text) returns saved {
    saved.grid == fixer.fix(tile_set, levels.parse(tile_set, file).grid).grid
  }

  // Only codes and the spaces after them change, and nothing does if every tile is kept.
  claim if succeeds {
    before = levels.parse(tile_set, file)
    fixed = fixer.fix(tile_set, before.grid).grid
    before.is_rewritten_as(fixed, result.text) and (fixed != before.grid or result.text == file)
  }

  level = levels.parse(tile_set, file)
  outcome = fixer.fix(tile_set, level.grid)
  findings = level.spots.filter_map(spot => {
    was = level.grid[spot.at].tile
    now = outcome.grid[spot.at].tile
    event = if outcome.not_drawn.get(spot.at) is some(shape) {
      Event.not_drawn(wanted_tile(was.kind, shape))
    } else if now.code != was.code {
      Event.replaced(was.code, now.code)
    } else {
      return none
    }

    Finding { line_number: spot.line_number, place: level.describe(spot), event }
  })

  text = level.rewritten(outcome.grid)
  proof levels.rewritten_reads_back(tile_set, level, outcome.grid, text)
  proof levels.a_level_is_read_as_written(tile_set, text, outcome.grid)
  Repair { text, findings }
}

pub proof fn a_second_run_changes_no_byte(tile_set: TileSet, file: Str, saved: Str) {
  require repair(tile_set, file) returns first and first.text == saved
  claim if repair(tile_set, saved) returns second { second.text == saved }

  if repair(tile_set, saved) returns _ {
    (before, after) = (levels.parse(tile_set, file), levels.parse(tile_set, saved))
    fixer.a_second_run_changes_nothing(tile_set, before.grid, after.grid)
  }
}

fn wanted_tile(kind: Kind, shape: Shape) -> Text {
  decoration = if kind.decoration is some(name) { " +{name}" } else { "" }
  "{kind.terrain} {kind.ground.name} {shape.spelling()}{decoration}"
}
