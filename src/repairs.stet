// Takes a level from its text to its corrected text, and says what was found on the way.
import ./fixer
import ./levels
import ./shapes { Shape }
import ./tiles { Kind, TileSet }

// `not_drawn` holds the line that the tile set lacks, without a code.
pub type Event = replaced(was: Text, now: Text) | not_drawn(Text)
pub data Finding { line_number: Int, place: Text, event: Event }

// The findings are in the order of the file.
pub data Repair { text: Text = "", findings: List<Finding> = [] }

pub fn repair(tile_set: TileSet, file: Str) -> Repair {
  level = levels.parse(tile_set, file)
  outcome = fixer.fix(tile_set, level.grid)
  findings = level.spots.filter_map(spot => {
    was = level.grid[spot.at].tile
    now = outcome.grid[spot.at].tile
    event = if outcome.not_drawn.get(spot.at) is some(shape) {
      Event.not_drawn(wanted_tile(was.kind, shape))
    } else if now.code != was.code {
      Event.replaced(was.code, now.code)
    } else {
      return none
    }

    Finding { line_number: spot.line_number, place: level.describe(spot), event }
  })

  Repair { text: level.rewritten(outcome.grid), findings }
}

fn wanted_tile(kind: Kind, shape: Shape) -> Text {
  decoration = if kind.decoration is some(name) { " +{name}" } else { "" }
  "{kind.terrain} {kind.ground.name} {shape.spelling()}{decoration}"
}
