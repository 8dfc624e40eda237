// How the real main saves a level, when it may not and when something gets in the way.
import file_details
import sim
import server/scenarios {
  CommandResult, check_all_or_nothing, check_concurrent, main_host, read_file, run_command,
  write_file,
}
import ./main { corrected, sketched, tile_text, with_files, with_tool }

fn set_mode(path: Path, mode: u16) {
  main_host().edit_disk(disk => {
    with Fs, Disk, FileInfo, FileControl = edit disk { file_details.chmod(path, mode) }
  })
}

// Permissions

test "a read-only level that needs changes is refused, unless the user is root" with scenarios {
  with_tool(() => {
    set_mode("river", 0o444)
    expect run_command("tiles river")
      == CommandResult { exit_code: 2, stderr: "tilefix: river: access is denied\n" }
    expect read_file("river") == sketched
    main_host().edit_disk(disk => { disk.ignores_modes = true })
    expect run_command("tiles river").exit_code == 0 and read_file("river") == corrected
  })
}

test "a read-only level that needs no change gets its usual report and exit code" with scenarios {
  (level, exit_code) =
    each((corrected, 0), ("room pool at 0 0\n.. w0 ..", 1), ("room typo at 0 0\nw9", 2))
  with_tool(() => {
    write_file("river", level)
    usual = run_command("tiles river")
    expect usual.exit_code == exit_code
    set_mode("river", 0o444)
    expect run_command("tiles river") == usual and read_file("river") == level
  })
}

test "in a read-only folder, only a level that needs changes is refused" with scenarios {
  with_files([("tiles", tile_text), ("done/old", corrected), ("done/new", sketched)], () => {
    set_mode("done", 0o555)
    expect run_command("tiles done/new done/old") == CommandResult {
      exit_code: 2,
      stdout: "done/old: 0 tiles replaced, 0 not drawn\n",
      stderr: "tilefix: done/new: access is denied\n",
    }
  })
}

test "a level that can't be read is refused, even if it needs no change" with scenarios {
  with_tool(() => {
    write_file("river", corrected)
    set_mode("river", 0)
    expect run_command("tiles river")
      == CommandResult { exit_code: 2, stderr: "tilefix: river: access is denied\n" }
  })
}

// Failures and other writers

test "whatever fails, a level is the old one or the new one" with scenarios {
  with_tool(() => check_all_or_nothing("tiles river"))
}

test "two runs at once act as if one ran after the other" with scenarios {
  second = each("tiles river", "--check tiles river")
  with_tool(() => check_concurrent("tiles river", second))
}

test "runs with different tile sets don't lose each other's corrections" with scenarios {
  with_tool(() => {
    write_file("west", tile_text.replace("blocked  e", "blocked  n"))
    write_file("east", tile_text.replace("blocked  w", "blocked  n"))
    check_concurrent("west river", "east river")
  })
}

// An editor takes no lock, so nothing can notice a save between the last look and the rename.
test "what the designer saves during a run is kept, but for the last instant" with scenarios {
  with_tool(() => {
    saved = "room new at 0 0\n.. ~~\n"
    var levels = List<Text?>()
    for operation in 1..=100 {
      write_file("river", sketched)
      (run, save) = sim.pause_at_file_operation(
        operation,
        1m,
        () => run_command("tiles river"),
        _ => write_file("river", saved),
      )

      expect run.exit_code == 0
      if save is none { break }
      levels.push(read_file("river"))
    }

    // The instant lasts for five file operations, none of which writes or syncs the level.
    expect levels.count(level => level == corrected) <= 5
    levels.dedup()
    expect levels == [saved.replace("~~", "ww"), corrected, saved]
  })
}
