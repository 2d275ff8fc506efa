// `status` and `upgrade`, on a folder that has a version.
import file_details
import server/scenarios { CommandResult, check_all_or_nothing, run_command, write_file }
import /src/helpers { lines_of, steps_text }
import ./fixtures {
  changes, expect_to_survive_faults, trial_lines, whole_version, with_folder, with_folder_at,
}
import ./machine { expect_no_leftovers, expect_refusal, on_disk, tree }

test "status lists the steps that remain" with scenarios {
  with_folder(() => {
    expect run_command("status d s") == CommandResult {
      stdout: "at version 1 of 4, 3 steps remain\n"
        + "remains: step 2 (step 2): reversible\n"
        + "remains: step 3 (step 3): discards information\n"
        + "remains: step 4 (step 4): reversible if the records allow\n",
    }
  })
}

test "an upgrade tries every step, and then commits each" with scenarios {
  with_folder(() => {
    expect run_command("upgrade d s") == CommandResult {
      stdout: trial_lines
        + "committed version 2 of 4, 2 steps remain\n"
        + "committed version 3 of 4, 1 step remains\n"
        + "committed version 4 of 4, up to date\n",
    }

    expect run_command("upgrade d s") == CommandResult { stdout: "at version 4 of 4, up to date\n" }
    expect whole_version() == 4
    expect_no_leftovers(4)
  })
}

test "an upgrade stops where it's told to" with scenarios {
  with_folder(() => {
    expect run_command("upgrade d s --to 3").exit_code == 0 and whole_version() == 3
    expect run_command("status d s").stdout
      == "at version 3 of 4, 1 step remains\n"
        + "applied: step 2 (step 2): lost nothing\n"
        + "applied: step 3 (step 3): the previous files are kept\n"
        + "remains: step 4 (step 4): reversible if the records allow\n"
    expect_refusal("upgrade d s --to {each(2, 5)}", 2, "--to has to be from 3 to 4")
  })
}

test "an upgrade's dry run changes nothing" with scenarios {
  with_folder(() => {
    before = tree("d")
    expect run_command("upgrade d s --dry-run") == CommandResult { stdout: trial_lines }
    expect tree("d") == before
  })
}

test "records that don't fit the last step stop the first" with scenarios {
  with_folder(() => {
    write_file("d/versions/1/files/people", lines_of(`{"id":1} {"mail":"b@x"}`))
    expect_refusal(
      "upgrade d s",
      1,
      `step 4 (step 4) doesn't fit people line 2: the key "id" is missing`,
    )
  })
}

test "a step can't name a folder or a link" with scenarios {
  with_folder(() => {
    on_disk(() => file_details.make_symlink("people", "d/versions/1/files/alias"))
    name = each("photos", "alias")
    write_file("s", steps_text([changes[1].replace("people", name)]))
    expect_refusal("upgrade d s", 5, "d/versions/1/files/{name}: ")
  })
}

test "a step that names a missing file warns once, and goes ahead" with scenarios {
  with_folder(() => {
    typos = changes.map(list => list.replace("people", "poeple"))
    write_file("s", steps_text([[typos[0], changes[1], typos[1]].join(","), ""]))
    outcome = run_command("upgrade d s {each("", "--to 2", "--dry-run")}")
    expect outcome.exit_code == 0
    expect outcome.stderr == "migrate: step 2 (step 2) names poeple, which doesn't exist\n"
  })
}

test "whatever fails during an upgrade, a whole version is selected, and a second run finishes"
    with scenarios {
  set_time_limit(120s)
  with_folder(() => expect_to_survive_faults("upgrade d s", 4))
}

test "a step is all or nothing, even if the run that recovers fails too" with scenarios {
  set_time_limit(120s)
  with_folder_at(2, () => {
    check_all_or_nothing("upgrade d s --to 3", reads: ["upgrade d s --dry-run"])
  })
}
