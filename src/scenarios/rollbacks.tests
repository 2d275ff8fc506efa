// `rollback`, with and without `--set-aside`.
import file_details
import io
import server/scenarios { CommandResult, run_command, write_file }
import /src/helpers { lines_of, steps_text }
import ./fixtures {
  default_of_one, expect_to_survive_faults, undropped, whole_version, with_folder, with_folder_at,
  with_lossy_steps,
}
import ./machine {
  add_record, contents, expect_no_leftovers, expect_refusal, names_in, on_disk, sorted_fields, tree,
}

test "a rollback gives back each earlier version, which can be upgraded again" with scenarios {
  with_folder_at(4, () => {
    target = each(1..=4)
    expect run_command("rollback d s --to {target}").exit_code == 0 and whole_version() == target
    expect_no_leftovers(target)
    expect_refusal("rollback d s --to {target + 1}", 2, "--to has to be from 1 to {target}")
    expect run_command("upgrade d s").exit_code == 0 and whole_version() == 4
  })
}

test "a rollback's dry run changes nothing" with scenarios {
  with_folder_at(4, () => {
    before = tree("d")
    expect run_command("rollback d s --to 2 --dry-run") == CommandResult {
      stdout: "at version 4 of 4, up to date\n"
        + "tried undoing step 4 (step 4): loses nothing\n"
        + "tried undoing step 3 (step 3): loses nothing\n",
    }

    expect tree("d") == before
  })
}

test "what was written since is carried back through a step that lost nothing" with scenarios {
  with_folder_at(4, () => {
    add_record("d/current/contacts", `{"id":2,"mail":"c@x","ok":false}`)
    expect run_command("rollback d s --to 3").exit_code == 0
    expect contents("d/current/people")?.ends_with(`{"id":2,"given":"Cher","mail":"c@x"}` + "\n")
      == true
  })
}

test "a default is undone alike, however the application has spelled it since" with scenarios {
  with_folder(() => {
    original = lines_of(each(`{"id":1,"x":1.0} {"id":2}`, `{"id":1} {"id":2}`))
    write_file("d/versions/1/files/a", original)
    write_file("s", steps_text([default_of_one]))
    expect run_command("upgrade d s").exit_code == 0

    saved = lines_of(`{"id":1,"x":N} {"id":2,"x":N}`).replace("N", each("1", "1.0"))
    on_disk(() => io.save("d/current/a", saved))
    expect run_command("rollback d s --to 1").exit_code == 0
    expect sorted_fields(contents("d/current/a") else "") == sorted_fields(original)
  })
}

test "files that a step doesn't name keep what was written since" with scenarios {
  with_folder_at(4, () => {
    on_disk(() => io.save("d/current/photos/1.png", "retouched"))
    expect run_command("rollback d s --to 1").exit_code == 0
    expect contents("d/current/photos/1.png") == "retouched"
  })
}

test "a rollback that would lose what was written since is refused" with scenarios {
  with_folder_at(4, () => {
    add_record("d/current/people", `{"id":3,"given":"Bo"}`)
    expect_refusal(
      "rollback d s --to 1",
      1,
      "(step 3) would lose what was written since, in people",
    )
    add_record("d/current/contacts", `{"id":3,"mail":"b@x","ok":true}`)
    expect_refusal(
      "rollback d s --to 3",
      1,
      "would lose what was written since, in contacts line 2",
    )
  })
}

test "kept files that were changed or removed aren't restored" with scenarios {
  with_folder_at(4, () => {
    kept: Path = "d/versions/4/kept/2/people"
    if each(true, false) { add_record(kept, "\{}") } else { on_disk(() => io.remove(kept)) }
    expect_refusal("rollback d s --to 1", 5, "kept/2/people has been changed or removed")
  })
}

test "whatever fails during a rollback, a whole version is selected, and a second run finishes"
    with scenarios {
  set_time_limit(120s)
  with_folder_at(4, () => expect_to_survive_faults("rollback d s --to 1", 1))
}

// A rollback of three steps has more faults than a simulation tries, so each step gets its own.
test "undoing any one step survives every fault" with scenarios {
  set_time_limit(120s)
  target = each(1..=3)
  with_folder_at(target + 1, () => {
    expect_to_survive_faults("rollback d s --to {target}", target)
  })
}

test "--set-aside goes back anyway, and keeps the newer files through every later run"
    with scenarios {
  with_folder_at(4, () => {
    var newer = List<Text?>()
    for line in [`{"id":3,"given":"Bo"}`, `{"id":4,"given":"Di"}`] {
      add_record("d/current/people", line)
      expect run_command("rollback d s --to 3").exit_code == 0
      newer.push(contents("d/current/people"))
      expect run_command("rollback d s --to 1 --set-aside").exit_code == 0 and whole_version() == 1
      expect run_command("upgrade d s").exit_code == 0
    }

    expect contents("d/versions/4/set-aside/version-3.1/people") == newer[0]
    expect contents("d/versions/4/set-aside/version-3.2/people") == newer[1]
    expect run_command("status d s").stdout
      .ends_with("set aside: d/versions/4/set-aside/version-3.2\n")
  })
}

test "--set-aside carries back what it can through a step that lost nothing" with scenarios {
  with_folder_at(4, () => {
    add_record("d/current/contacts", `{"id":2,"mail":"c@x","ok":true}`)
    newer = contents("d/current/contacts")
    expect run_command("rollback d s --to 3 --set-aside").stdout
      .ends_with("set aside: d/versions/3/set-aside/version-4.1\n")
    expect contents("d/current/people")?.contains("c@x") == true
    expect contents("d/versions/3/set-aside/version-4.1/contacts") == newer
  })
}

test "whatever fails, a damaged file is either still selected or set aside" with scenarios {
  set_time_limit(120s)
  with_folder_at(3, () => {
    on_disk(() => io.save("d/current/people", "damaged"))
    simulate(() => { _ = run_command("rollback d s --to 2 --set-aside") })
    expect run_command("rollback d s --to 2 --set-aside").exit_code == 0 and whole_version() == 2
    expect names_in("d/versions/2/set-aside") == "version-3.1"
    expect contents("d/versions/2/set-aside/version-3.1/people") == "damaged"
  })
}

test "--set-aside leaves out a torn line, which stops anything else" with scenarios {
  with_folder_at(4, () => {
    torn = (contents("d/current/people") else "") + `{"id":4,"giv`
    on_disk(() => io.save("d/current/people", torn))
    expect_refusal("rollback d s --to 2", 1, "doesn't fit people line 3")

    tried = "at version 4 of 4, up to date\n"
      + "tried undoing step 4 (step 4): can't carry people line 3 back, so it sets the newer files aside\n"
      + "tried undoing step 3 (step 3): loses nothing\n"
    expect run_command("rollback d s --to 2 --set-aside --dry-run")
      == CommandResult { stdout: tried }
    expect run_command("rollback d s --to 2 --set-aside") == CommandResult {
      stdout: tried
        + "left out: people line 3\n"
        + "committed version 3 of 4, 1 step remains\n"
        + "committed version 2 of 4, 2 steps remain\n"
        + "set aside: d/versions/2/set-aside/version-4.1\n",
    }

    expect whole_version() == 2 and contents("d/versions/2/set-aside/version-4.1/people") == torn
    add_record("d/current/people", `{"id":4,"giv`)
    expect_refusal("upgrade d s", 1, "doesn't fit people line 3")
  })
}

test "whatever fails, a line is only left out once it's set aside and the user is told"
    with scenarios {
  set_time_limit(120s)
  with_folder_at(2, () => {
    add_record("d/current/people", "torn")
    newer = contents("d/current/people")
    first = simulate(() => run_command("rollback d s --to 1 --set-aside"))
    second = run_command("rollback d s --to 1 --set-aside")
    expect (first.stdout + second.stdout).contains("left out: people line 3\n")
    expect second.stdout.ends_with("set aside: d/versions/1/set-aside/version-2.1\n")
    expect whole_version() == 1 and contents("d/versions/1/set-aside/version-2.1/people") == newer
  })
}

// Expects the files of `version`, and the kept files of just the versions before it.
fn expect_undropped(version: Int, count: Int) {
  for file in ["a", "b"] {
    expect contents("d/current/{file}") == undropped(file, version, count)
    for earlier in 1..=count {
      expect contents("d/versions/{version}/kept/{earlier}/{file}")
        == if earlier < version { some(undropped(file, earlier, count)) } else { none }
    }
  }
}

test "a write to any file that a step kept stops its rollback, or is set aside" with scenarios {
  with_lossy_steps(1, () => {
    name = each("a", "b")
    file: Path = "d/current/{name}"
    if each(true, false) { add_record(file, `{"new":1}`) } else { on_disk(() => io.remove(file)) }
    newer = (contents("d/current/a"), contents("d/current/b"))
    expect_refusal("rollback d s --to 1", 1, "would lose what was written since, in {name}.")

    expect run_command("rollback d s --to 1 --set-aside").exit_code == 0
    expect_undropped(1, 1)
    aside: Path = "d/versions/1/set-aside/version-2.1"
    expect (contents("{aside}/a"), contents("{aside}/b")) == newer
  })
}

test "a write through a record file's other name changes nothing that's kept or set aside"
    with scenarios {
  with_folder_at(2, () => {
    on_disk(() => file_details.make_hard_link("d/current/people", "d/current/older"))
    expect run_command("upgrade d s --to 3").exit_code == 0
    add_record("d/current/older", `{"id":3}`)

    add_record("d/current/people", `{"id":4}`)
    newer = contents("d/current/people")
    on_disk(() => file_details.make_hard_link("d/current/people", "d/current/newer"))
    expect run_command("rollback d s --to 2 --set-aside").exit_code == 0 and whole_version() == 2
    add_record("d/current/newer", `{"id":5}`)
    expect contents("d/versions/2/set-aside/version-3.1/people") == newer
  })
}

test "undoing a step leaves the files that earlier steps kept" with scenarios {
  with_lossy_steps(12, () => {
    for version in reverse 1..13 {
      expect run_command("rollback d s --to {version}").exit_code == 0
      expect_undropped(version, 12)
    }
  })
}

test "whatever fails while kept files are restored, an earlier step's are safe" with scenarios {
  set_time_limit(120s)
  with_lossy_steps(2, () => {
    simulate(() => { _ = run_command("rollback d s --to 2") })
    expect run_command("rollback d s --to 2").exit_code == 0
    scenarios.power_loss()
    expect_undropped(2, 2)
  })
}
