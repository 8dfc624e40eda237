// tilefix [--check] TILESET LEVEL...
import cli
import io
import printf
import system
import ./lines { Mistake }
import ./repairs { Repair }
import ./tiles { TileSet }

// Corrects the edge and corner tiles in level files, and lists the shapes that aren't drawn.
data Options {
  check: Bool,         // list what would be replaced, and change no file
  tile_set: cli.File,  // says which edges and corners each picture fits
  levels: Levels,      // the level files to correct in place
}

type Levels = List<cli.File> where it.size > 0

Options is cli.Cli { tile_set as "TILESET", levels as "LEVEL" }

const all_well: u8 = 0
const needs_attention: u8 = 1
const unusable_file: u8 = 2

// Nothing is written in any other way.
claim never uses files except [files.read, repair_in_place]

fn main() -> u8 {
  claim never uses repair_in_place except [run]

  options = cli.read<Options>("tilefix") catch e { return cli.report(e) }
  run(options)
}

fn run(options: Options) -> u8 {
  claim if options.check { repair_in_place never called }

  reporting_failure(options.tile_set, () => {
    tile_set = tiles.parse(io.read_text(options.tile_set.path()))

    // Levels are independent, so a bad one doesn't hold up the rest.
    var exit_code = all_well
    for file in options.levels {
      level_code = reporting_failure(file, () => run_level(tile_set, file, options.check))
      exit_code = max(exit_code, level_code)
    }

    exit_code
  })
}

// Returns the exit code for this level.
fn run_level(tile_set: TileSet, file: cli.File, is_check: Bool) -> u8 {
  repair = if is_check {
    repairs.repair(tile_set, io.read_text(file.path()))
  } else {
    repair_in_place(tile_set, file.path()) catch io.Error(refusal) {
      repair_unsaved(tile_set, file.path(), refusal)
    }
  }

  // A lost print would leave the exit code at 1, as if the list were whole.
  io.with_stdout(add => write_report(file.text(), repair, is_check, add)) catch e {
    return complain("the report on {file.text()} was lost: {e.unquoted()}")
  }

  is_unfinished = repair.findings.any(finding => is_check or finding.event is :not_drawn(_))
  if is_unfinished { needs_attention } else { all_well }
}

// If the designer saves the file meanwhile, `update` starts again from what they saved.
fn repair_in_place(tile_set: TileSet, path: Path) -> Repair {
  claim never uses files except [io.update]
  claim io.update.calls.size <= 1

  var repair = Repair {}
  io.update(path, contents => {
    // What's saved is the repair of what was read. If this fails, nothing is saved.
    claim if succeeds {
      contents is some(had)
        and had.utf8() is some(typed)
        and result == repairs.repair(tile_set, typed).text.bytes
    }

    bytes = contents else fail io.error(path, :missing)
    text = bytes.utf8() else fail io.error(path, :not_utf8)
    repair = repairs.repair(tile_set, text)
    copy repair.text.bytes
  })

  repair
}

// `update` refuses a read-only level even if it needs no change, and such a level should pass.
fn repair_unsaved(tile_set: TileSet, path: Path, refusal: io.Error) -> Repair {
  if refusal.reason is not :denied | :read_only { fail refusal }
  text = io.read_text(path)
  repair = repairs.repair(tile_set, text)
  if repair.text != text { fail refusal }
  repair
}

fn write_report(name: Str, repair: Repair, is_check: Bool, add: fn([u8]) fails io.Error) {
  for finding in repair.findings {
    news = match finding.event {
      :not_drawn(tile) => "not drawn: {tile}"
      :replaced(was, now) if is_check => "would replace {was} with {now}"
      :replaced(_, _) => continue
    }

    add(safe_line("{name}:{finding.line_number}: {finding.place}: {news}"))
  }

  not_drawn = repair.findings.count(finding => finding.event is :not_drawn(_))
  replaced = repair.findings.size - not_drawn
  action = if is_check { "to replace" } else { "replaced" }
  count = replaced.with_noun("tile", "tiles")
  add(safe_line("{name}: {count} {action}, {not_drawn.with_commas()} not drawn"))
}

fn safe_line(line: Str) -> Text { "{printf.replace_control_chars(line)}\n" }

// Returns the work's exit code, or says what's wrong with the file that it was reading.
fn reporting_failure(file: cli.File, work: fn() -> u8 fails Mistake | io.Error) -> u8 {
  work() catch failure {
    message = match failure {
      Mistake(mistake) => "{file.text()}:{mistake.line_number}: {mistake.message}"
      io.Error(error) => error.unquoted()
    }

    complain(message)
  }
}

fn complain(message: Str) -> u8 {
  io.report(unusable_file, "tilefix: {system.unquoted_line(message)}")
}
