// An application that ignores the lock, and writes while a run is going on.
import io
import sim
import server/scenarios { CommandResult, main_host, run_command, write_file }
import /src/helpers { lines_of, steps_text }
import ./fixtures {
  Crossing, changes, newer_people, people, whole_version, with_folder, with_lossy_steps,
  with_newer_records, with_plain_folder,
}
import ./machine {
  add_record, below, contents, expect_no_leftovers, names_in, on_disk, pause_at,
  pause_at_each_operation, selected_version, tree,
}

table Intrusion | file: Str {
  append        | "people"
  replace       | "photos/1.png"
  create        | "photos/2.png"
}

fn Intrusion.write(self, file: Path) {
  if self == :append {
    io.append_lines(file, `{"id":"late"}` + "\n")
  } else {
    io.save(file, "late")
  }
}

fn intrude(intrusion: Intrusion, file: Path) { on_disk(() => intrusion.write(file)) }

test "a write that ignores the lock is never lost by an upgrade" with scenarios {
  set_time_limit(120s)
  intrusion = each(Intrusion.all)
  with_folder(() => {
    file = below("d/current", intrusion.file)
    (outcome, written) =
      pause_at_each_operation("upgrade d s --to 2", _ => intrude(intrusion, file))
    if written is none { return }
    expect outcome.exit_code == if outcome.stderr.contains("another program") { 4 } else { 0 }
    expect run_command("upgrade d s --to 2").exit_code == 0

    was_rescued = outcome.stderr.contains("See d/versions/1-written-late.1")
    home: Path = if was_rescued { "d/versions/1-written-late.1/files" } else { "d/current" }
    expect contents(below(home, intrusion.file))?.contains("late") == true
  })
}

test "a write that ignores the lock never closes the way back, whenever it comes" with scenarios {
  set_time_limit(120s)
  with_folder(() => {
    write_file("s", steps_text([changes[1]]))
    _ = pause_at_each_operation("upgrade d s", _ => add_record("d/current/people", `{"id":"late"}`))
    expect run_command("rollback d s --to 1 --set-aside").exit_code == 0
    expect contents("d/current/people")?.starts_with(lines_of(people)) == true
  })
}

test "a write that ignores the lock is never lost by a rollback" with scenarios {
  set_time_limit(120s)
  name = each("a", "b")
  with_lossy_steps(1, () => {
    (outcome, written) = pause_at_each_operation(
      "rollback d s --to 1",
      _ => add_record(below("d/current", name), `{"id":"late"}`),
    )
    if written is none { return }
    expected = if outcome.stderr.contains("would lose") {
      1
    } else if outcome.stderr.contains("another program") {
      4
    } else {
      0
    }

    expect outcome.exit_code == expected
    was_rescued = outcome.stderr.contains("See d/versions/2-written-late.1")
    home: Path = if was_rescued { "d/versions/2-written-late.1/files" } else { "d/current" }
    expect contents(below(home, name))?.contains("late") == true
  })
}

test "a write that ignores the lock is never lost by a merge" with scenarios {
  set_time_limit(120s)
  with_newer_records(newer_people, () => {
    (outcome, written) = pause_at_each_operation(
      "rollback d s --to 2 --merge",
      _ => intrude(:append, "d/current/people"),
    )
    if written is none { return }
    expect outcome.exit_code == if outcome.stderr.contains("another program") { 4 } else { 0 }
    was_rescued = outcome.stderr.contains("See d/versions/3-written-late.1")
    home: Path = if was_rescued { "d/versions/3-written-late.1/files" } else { "d/current" }
    expect contents("{home}/people")?.contains("late") == true
  })
}

test "init neither loses a write that ignores the lock, nor quietly leaves it behind"
    with scenarios {
  set_time_limit(120s)
  intrusion = each(Intrusion.all)
  with_plain_folder(() => {
    (original, adopted) = (below("d", intrusion.file), below("d/current", intrusion.file))
    (outcome, written) = pause_at_each_operation("init d", _ => {
      // The application has no files left.
      if contents("d/photos/1.png") is none { return false }
      intrude(intrusion, original)
      true
    })

    if written != true { return }
    if contents(adopted)?.contains("late") == true {
      expect outcome.exit_code == 0 and names_in("d") == "current versions"
      return
    }

    expect contents(original)?.contains("late") == true
    expect outcome.exit_code == 4
    if not outcome.stderr.contains("version 1 is committed") {
      expect run_command("init d").exit_code == 0 and contents(adopted)?.contains("late") == true
    }
  })
}

test "--init never loses a write that ignores the lock, and is silent if that stops the adoption"
    with scenarios {
  set_time_limit(120s)
  intrusion = each(Intrusion.all)
  with_plain_folder(() => {
    (original, adopted) = (below("d", intrusion.file), below("d/current", intrusion.file))
    (outcome, written) = pause_at_each_operation("upgrade d s --init --to 2", _ => {
      // The application has no files left.
      if contents("d/photos/1.png") is none { return false }
      intrude(intrusion, original)
      true
    })

    if written != true { return }
    if outcome.exit_code == 0 {
      expect selected_version() == 2 and contents(adopted)?.contains("late") == true
      expect_no_leftovers(2)
    } else {
      expect outcome.exit_code == 4 and outcome.stdout == ""
      expect contents(original)?.contains("late") == true
    }
  })
}

test "a record that's appended as the marker moves outlives a kill" with scenarios {
  set_time_limit(120s)
  with_folder(() => {
    var operation = 0
    while selected_version() == 1 {
      operation += 1
      expect run_command("upgrade d s --to 1").exit_code == 0  // This clears the last try away.
      _ = pause_at(operation, "upgrade d s", runner => {
        if selected_version() == 2 { add_record("d/versions/1/files/people", `{"id":"late"}`) }
        sim.kill(runner)
      })
    }

    resumed = run_command("upgrade d s")
    expect resumed.exit_code == 4 and resumed.stderr.contains("See d/versions/1-written-late.1")
    expect run_command("upgrade d s").exit_code == 0 and whole_version() == 4
    expect contents("d/versions/1-written-late.1/files/people")
      == lines_of(people + ` {"id":"late"}`)
  })
}

// Returns the number of the file operation that moves the marker.
fn Crossing.switch_operation(self) -> Int {
  found = sim.cached("the switch {self}", () => {
    var operation = 0
    with_folder(() => {
      @prepare()
      while selected_version() == @from {
        operation += 1
        @prepare()
        _ = pause_at(operation, @command, runner => sim.kill(runner))
      }
    })

    "{operation - 1}".into_bytes()
  })

  found.to_int() else panic("it's a number")
}

// Runs the command again until it has finished, and expects the write to be where the user is told.
fn Crossing.expect_write_to_be_saved(self, intrusion: Intrusion, first: CommandResult) {
  second = run_command(@command)
  rescued: Path = "d/versions/{@from}-written-late.1"
  expect second.exit_code == if second.stderr.contains("See {rescued}") { 4 } else { 0 }
  expect run_command(@command).exit_code == 0 and selected_version() == @to

  was_told = (first.stderr + second.stderr).contains("See {rescued}")
  home: Path = if was_told { "{rescued}/files" } else { "d/current" }
  expect contents(below(home, intrusion.file))?.contains("late") == true
  expect names_in("d/versions").words().count() == if was_told { 2 } else { 1 }
}

test "whatever fails, a write just before the marker moves is saved, and reported" with scenarios {
  set_time_limit(120s)
  (crossing, intrusion) = (each(Crossing.all), each(Intrusion.all))
  operation = crossing.switch_operation()
  with_folder(() => {
    crossing.prepare()
    (first, written) = simulate(() => pause_at(operation, crossing.command, _ => {
      // The fault may be in the application's own write, which it then knows to have failed.
      main_host().run_function(() => {
        intrusion.write(below("d/current", intrusion.file)) catch _ { return false }
        true
      })
    }))

    if written == true { crossing.expect_write_to_be_saved(intrusion, first) }
  })
}

// Kills the command just after it has moved the marker, which takes this file operation.
fn Crossing.interrupt(self, operation: Int) {
  @prepare()
  _ = pause_at(operation + 1, @command, runner => sim.kill(runner))
  expect selected_version() == @to
}

test "a write to the new version, after a kill, isn't taken for a late one" with scenarios {
  (crossing, intrusion) = (each(Crossing.all), each(Intrusion.all))
  operation = crossing.switch_operation()
  with_folder(() => {
    crossing.interrupt(operation)
    add_record("d/current/photos/1.png", "in both versions")
    intrude(intrusion, below("d/current", intrusion.file))
    expect run_command(crossing.command).exit_code == 0
    expect_no_leftovers(crossing.to)
  })
}

test "a look leaves a late write alone, and either command rescues it under a free name"
    with scenarios {
  operation = Crossing.up.switch_operation()
  with_folder(() => {
    Crossing.up.interrupt(operation)
    write_file("d/versions/1-written-late.1/files/people", "earlier")
    add_record("d/versions/1/files/people", "late")
    if each(true, false) { on_disk(() => io.save("d/versions/1-seen.json", "damaged")) }

    before = tree("d")
    for look in ["status d s", "upgrade d s --dry-run", "rollback d s --to 1 --dry-run"] {
      expect run_command(look).exit_code == 0 and tree("d") == before
    }

    command = each("upgrade d s", "rollback d s --to 1")
    outcome = run_command(command)
    expect outcome.exit_code == 4 and outcome.stderr.contains("See d/versions/1-written-late.2")
    expect whole_version() == 2 and run_command(command).exit_code == 0
    expect contents("d/versions/1-written-late.1/files/people") == "earlier"
    expect contents("d/versions/1-written-late.2/files/people") == lines_of("{people} late")
  })
}

test "whatever fails in the run after a kill, a late write is saved, and reported" with scenarios {
  set_time_limit(120s)
  crossing = each(Crossing.all)
  operation = crossing.switch_operation()
  with_folder(() => {
    crossing.interrupt(operation)
    intrude(:append, "d/versions/{crossing.from}/files/people")
    crossing.expect_write_to_be_saved(:append, simulate(() => run_command(crossing.command)))
  })
}

test "status lists the versions that were written late, by name" with scenarios {
  with_lossy_steps(1, () => {
    add_record("d/current/a", "\{}")
    late = ["10-written-late.1", "2-written-late.1", "2-written-late.10", "2-written-late.2"]
    for name in late[..] + ["2-written-late.bak", "my-written-late.1"] {
      write_file("d/versions/{name}/files/a", "")
    }

    write_file("d/versions/3-written-late.1", "not a folder")
    aside = "set aside: d/versions/1/set-aside/version-2.1\n"
    expect run_command("rollback d s --to 1 --set-aside").stdout.ends_with(aside)
    expect run_command("status d s").stdout
      .ends_with(aside + late.map(name => "written late: d/versions/{name}\n").join(""))
  })
}
