// These tests, and those in scenarios/, run the real main on a simulated machine.
import file_details
import io
import json
import sim
import server/scenarios {
  CommandResult, check_all_or_nothing, check_concurrent, main_host, run_command, write_file,
}
import ./helpers { lines_of, steps_text, with_keys }
import ./lives { Event, Folder, Life }
import ./model { Model, Row }
import ./scenarios/fixtures {
  Crossing, changes, commands_with_steps, default_of_one, example_people, example_steps,
  example_upgrade, expect_to_survive_faults, known_steps, newer_people, people, records_at,
  steps_of, trial_lines, undropped, whole_version, with_example, with_folder, with_folder_at,
  with_lossy_steps, with_newer_records, with_plain_folder,
}
import ./scenarios/machine {
  add_record, below, contents, expect_no_leftovers, expect_output, expect_refusal, names_in,
  on_disk, pause_at, pause_at_each_operation, point_marker_at, selected_version, sorted_fields,
  tree,
}

// Runs a test's commands on a machine that has these files.
pub fn with_files(files: [(Str, [u8])], scene: fn()) {
  scenarios.run(main, autostart: false, files: files, scene)
}

test "cleaning up spares a file or a folder that only looks like a leftover" with scenarios {
  with_folder(() => {
    mine = ["d/people", "d/photos/1.png", "d/versions/01/people", "d/versions/1-written-late.1/a"]
    for name in mine { write_file(name, "mine") }
    expect not run_command("status d s").stdout.contains("interrupted")
    expect run_command(each("init d", "upgrade d s")).exit_code == 0
    expect mine.all(name => contents(below(".", name)) == "mine")
    expect not run_command("status d s").stdout.contains("interrupted")
  })
}

test "status lists the steps that remain" with scenarios {
  with_folder(() => {
    expect run_command("status d s") == CommandResult {
      stdout: "at version 1 of 4, 3 steps remain\n"
        + "remains: step 2 (step 2): reversible\n"
        + "remains: step 3 (step 3): discards information\n"
        + "remains: step 4 (step 4): reversible if the records allow\n",
    }
  })
}

test "a newer folder is refused, and even its leftovers stay" with scenarios {
  with_folder(() => {
    write_file("d/versions/5/files/people", "some future format")
    point_marker_at("versions/5/files")
    on_disk(() => file_details.make_hard_link("d/versions/1/files/people", "d/people"))
    expect_refusal(each(commands_with_steps), 3, "d is at version 5, but the steps only go up to 4")

    before = tree("d")
    expect run_command("init d") == CommandResult { stdout: "at version 5\n" }
    expect tree("d") == before
  })
}

test "a marker that's missing or leads nowhere is refused" with scenarios {
  with_folder(() => {
    command = each(commands_with_steps)
    point_marker_at("versions/2/files")
    expect_refusal(command, 5, "no such file or folder")
    expect_refusal("init d", 5, "no such file or folder")
    point_marker_at("versions/1")
    expect_refusal(command, 5, "isn't a link to versions/N/files")
    on_disk(() => io.remove("d/current"))
    is_adopting = command.contains("--init")
    expect_refusal(command, 5, if is_adopting { "is in the way" } else { "has no version marker" })
  })
}

test "a steps file that's wrong or missing is refused" with scenarios {
  with_folder(() => {
    command = each(commands_with_steps)
    write_file("s", steps_text([`{"op":"copy"}`]))
    expect_refusal(command, 2, "steps[0].changes[0].op")
    on_disk(() => io.remove("s"))
    expect_refusal(command, 2, "s: no such file or folder")
  })
}

test "an upgrade tries every step, and then commits each" with scenarios {
  with_folder(() => {
    expect run_command("upgrade d s") == CommandResult {
      stdout: trial_lines
        + "committed version 2 of 4, 2 steps remain\n"
        + "committed version 3 of 4, 1 step remains\n"
        + "committed version 4 of 4, up to date\n",
    }

    expect run_command("upgrade d s") == CommandResult { stdout: "at version 4 of 4, up to date\n" }
    expect whole_version() == 4
    expect_no_leftovers(4)
  })
}

test "an upgrade stops where it's told to" with scenarios {
  with_folder(() => {
    expect run_command("upgrade d s --to 3").exit_code == 0 and whole_version() == 3
    expect run_command("status d s").stdout
      == "at version 3 of 4, 1 step remains\n"
        + "applied: step 2 (step 2): lost nothing\n"
        + "applied: step 3 (step 3): the previous files are kept\n"
        + "remains: step 4 (step 4): reversible if the records allow\n"
    expect_refusal("upgrade d s --to {each(2, 5)}", 2, "--to has to be from 3 to 4")
  })
}

test "an upgrade's dry run changes nothing" with scenarios {
  with_folder(() => {
    before = tree("d")
    expect run_command("upgrade d s --dry-run") == CommandResult { stdout: trial_lines }
    expect tree("d") == before
  })
}

test "records that don't fit the last step stop the first" with scenarios {
  with_folder(() => {
    write_file("d/versions/1/files/people", lines_of(`{"id":1} {"mail":"b@x"}`))
    expect_refusal(
      "upgrade d s",
      1,
      `step 4 (step 4) doesn't fit people line 2: the key "id" is missing`,
    )
  })
}

test "a step that was edited after it was applied is refused" with scenarios {
  with_folder_at(each(3, 4), () => {
    (version, field) = each((2, "given"), (3, "fax"))
    write_file("s", known_steps().replace(field, "pager"))
    expect_refusal(
      each(commands_with_steps),
      2,
      "step {version} isn't the one that was applied to d",
    )
  })
}

test "a step's description can be edited at any time" with scenarios {
  with_folder_at(4, () => {
    write_file("s", known_steps().replace("step 3", "no faxes"))
    expect run_command("rollback d s --to 1").exit_code == 0 and whole_version() == 1
  })
}

test "a history that's damaged, or is another version's, is refused" with scenarios {
  with_folder_at(2, () => {
    earlier = contents("d/versions/2/history.json") else panic("version 2 has a history")
    expect run_command("upgrade d s --to 3").exit_code == 0
    on_disk(() => io.save("d/versions/3/history.json", each(earlier[..], earlier[..20], "")))
    expect_refusal(each(commands_with_steps), 5, "d/versions/3/history.json")
  })
}

test "a history that leaves out the files that a step kept is refused" with scenarios {
  with_lossy_steps(1, () => {
    path: Path = "d/versions/2/history.json"
    saved = json.parse(contents(path) else "").at("receipts").item(0).at("fingerprint").json()
    damaged = `{"receipts":[{"fingerprint":` + saved + each("", `,"kept":[]`) + "}]}"
    on_disk(() => io.save(path, damaged))
    expect_refusal("rollback d s --to 1", 5, "doesn't list the files that step 2 kept")
  })
}

// Users' folders hold hashes like these, so the way that they're worked out can't change. They're
// the SHA-256 of the changes, and of a's lines, as compact JSON with sorted names.
const first_history = """
  \{"receipts": [\{
    "fingerprint": "8222951b896c3bfbe67dd34536ff8b3cae29362f2ff891a29994b5eb547eccec",
    "kept": [
      \{"name": "a",
        "before": "3e2f2b03147a9850eeee0106ec83695b0004370e016a805f10ec06d961558bfa",
        "after": "51bc513113548e062ada62b03efea153cae2abdf46b051c551c3e62a4dfb88cf"},
      \{"name": "b", "before": null, "after": null}]}]}
  """

const first_changes = `{"op":"drop","file":"a","field":"x"},{"op":"drop","file":"b","field":"x"}`
const first_kept = `{"x": 2, "id": 1}`

// Runs a test's commands on a folder that the first release took through one step, with this
// history. Its file a has these records.
fn with_first_release_folder(history: Str, step: Str, records: Str, scene: fn()) {
  known = steps_text([step])
  files: [(Str, [u8])] = [
    ("d/versions/2/history.json", history),
    ("d/versions/2/files/a", records),
    ("s", known),
  ]
  with_files(files, () => {
    point_marker_at("versions/2/files")
    scene()
  })
}

test "a folder that the first release upgraded can be rolled back" with scenarios {
  with_first_release_folder(first_history, first_changes, `{"id":1}`, () => {
    write_file("d/versions/2/kept/1/a", first_kept)
    expect run_command("rollback d s --to 1").exit_code == 0
    expect names_in("d/current") == "a" and contents("d/current/a") == first_kept
  })
}

test "a step can't name a folder or a link" with scenarios {
  with_folder(() => {
    on_disk(() => file_details.make_symlink("people", "d/versions/1/files/alias"))
    name = each("photos", "alias")
    write_file("s", steps_text([changes[1].replace("people", name)]))
    expect_refusal("upgrade d s", 5, "d/versions/1/files/{name}: ")
  })
}

test "files keep their permissions, and moved or kept records stay as private" with scenarios {
  with_folder(() => {
    on_disk(() => {
      file_details.chmod("d/current/people", 0o600)
      file_details.chown("d/current/people", 1000, 1000)
      file_details.chmod("d/current/photos", 0o555)
      file_details.chmod("d/versions/1/files", 0o750)
    })

    expect run_command("upgrade d s").exit_code == 0
    listing = tree("d/versions/4")
    for start in [
      "files 750",
      "files/people 600 1000",
      "files/contacts 600 1000",
      "files/photos 555",
      "kept 750",
      "kept/2/people 600 1000",
      "history.json 644",
    ] {
      expect listing.lines().any(line => line.starts_with(start))
    }

    expect_no_leftovers(4)
  })
}

test "whoever may read the folder may read its history, and only its owner may change it"
    with scenarios {
  with_folder(() => {
    (mode, expected) = each((0o1777, "644"), (0o3770, "640"), (0o700, "600"))
    on_disk(() => file_details.chmod("d", mode))
    expect run_command("upgrade d s --to 2").exit_code == 0
    expect tree("d/versions/2").contains("history.json {expected}")
  })
}

test "whatever fails during an upgrade, a whole version is selected, and a second run finishes"
    with scenarios {
  set_time_limit(120s)
  with_folder(() => expect_to_survive_faults("upgrade d s", 4))
}

test "a step is all or nothing, even if the run that recovers fails too" with scenarios {
  set_time_limit(120s)
  with_folder_at(2, () => {
    check_all_or_nothing("upgrade d s --to 3", reads: ["upgrade d s --dry-run"])
  })
}

test "status says that a run was interrupted" with scenarios {
  with_folder(() => {
    name = each("2", "2-discarded")
    write_file("d/versions/{name}/files/people", `{"torn`)
    if name == "2" {
      on_disk(() => file_details.make_symlink("versions/2/files", "d/current.next"))
    }

    expect run_command("status d s").stdout.contains("an interrupted run left files behind")
    expect run_command("upgrade d s").exit_code == 0 and whole_version() == 4
    expect_no_leftovers(4)
    expect not run_command("status d s").stdout.contains("interrupted")
  })
}

table Concurrent | arguments: Str {
  init           | "init d"
  status         | "status d s"
  upgrade        | "upgrade d s"
  rollback       | "rollback d s --to 2"
}

test "two commands at once act as if one ran after the other" with scenarios {
  set_time_limit(120s)
  (first, second) = (each(Concurrent.all), each(Concurrent.all))
  with_folder_at(3, () => {
    check_concurrent(first.arguments, second.arguments, busy: ["has locked"])
  })
}

test "a rollback gives back each earlier version, which can be upgraded again" with scenarios {
  with_folder_at(4, () => {
    target = each(1..=4)
    expect run_command("rollback d s --to {target}").exit_code == 0 and whole_version() == target
    expect_no_leftovers(target)
    expect_refusal("rollback d s --to {target + 1}", 2, "--to has to be from 1 to {target}")
    expect run_command("upgrade d s").exit_code == 0 and whole_version() == 4
  })
}

test "a rollback's dry run changes nothing" with scenarios {
  with_folder_at(4, () => {
    before = tree("d")
    expect run_command("rollback d s --to 2 --dry-run") == CommandResult {
      stdout: "at version 4 of 4, up to date\n"
        + "tried undoing step 4 (step 4): loses nothing\n"
        + "tried undoing step 3 (step 3): loses nothing\n",
    }

    expect tree("d") == before
  })
}

test "what was written since is carried back through a step that lost nothing" with scenarios {
  with_folder_at(4, () => {
    add_record("d/current/contacts", `{"id":2,"mail":"c@x","ok":false}`)
    expect run_command("rollback d s --to 3").exit_code == 0
    expect contents("d/current/people")?.ends_with(`{"id":2,"given":"Cher","mail":"c@x"}` + "\n")
      == true
  })
}

test "a default is undone alike, however the application has spelled it since" with scenarios {
  with_folder(() => {
    original = lines_of(each(`{"id":1,"x":1.0} {"id":2}`, `{"id":1} {"id":2}`))
    write_file("d/versions/1/files/a", original)
    write_file("s", steps_text([default_of_one]))
    expect run_command("upgrade d s").exit_code == 0

    saved = lines_of(`{"id":1,"x":N} {"id":2,"x":N}`).replace("N", each("1", "1.0"))
    on_disk(() => io.save("d/current/a", saved))
    expect run_command("rollback d s --to 1").exit_code == 0
    expect sorted_fields(contents("d/current/a") else "") == sorted_fields(original)
  })
}

test "a default that the first release filled in is still undone by its spelling" with scenarios {
  fingerprint = "9432d883a7fbd33a7e9d3f6ff862886cec65124020c549172d7d0a5ee50139ed"
  saved = `{"receipts":[{"fingerprint":"HASH"}]}`.replace("HASH", fingerprint)
  with_first_release_folder(saved, default_of_one, lines_of(`{"x":1.0} {"x":1}`), () => {
    expect run_command("rollback d s --to 1").exit_code == 0
    expect contents("d/current/a") == lines_of(`{"x":1.0} {}`)
  })
}

test "files that a step doesn't name keep what was written since" with scenarios {
  with_folder_at(4, () => {
    on_disk(() => io.save("d/current/photos/1.png", "retouched"))
    expect run_command("rollback d s --to 1").exit_code == 0
    expect contents("d/current/photos/1.png") == "retouched"
  })
}

test "a rollback that would lose what was written since is refused" with scenarios {
  with_folder_at(4, () => {
    add_record("d/current/people", `{"id":3,"given":"Bo"}`)
    expect_refusal(
      "rollback d s --to 1",
      1,
      "(step 3) would lose what was written since, in people",
    )
    add_record("d/current/contacts", `{"id":3,"mail":"b@x","ok":true}`)
    expect_refusal(
      "rollback d s --to 3",
      1,
      "would lose what was written since, in contacts line 2",
    )
  })
}

test "kept files that were changed or removed aren't restored" with scenarios {
  with_folder_at(4, () => {
    kept: Path = "d/versions/4/kept/2/people"
    if each(true, false) { add_record(kept, "\{}") } else { on_disk(() => io.remove(kept)) }
    expect_refusal("rollback d s --to 1", 5, "kept/2/people has been changed or removed")
  })
}

test "whatever fails during a rollback, a whole version is selected, and a second run finishes"
    with scenarios {
  set_time_limit(120s)
  with_folder_at(4, () => expect_to_survive_faults("rollback d s --to 1", 1))
}

// That rollback has more faults than a simulation tries, so each of its steps gets one of its own.
test "undoing any one step survives every fault" with scenarios {
  set_time_limit(120s)
  target = each(1..=3)
  with_folder_at(target + 1, () => {
    expect_to_survive_faults("rollback d s --to {target}", target)
  })
}

test "--set-aside goes back anyway, and keeps the newer files through every later run"
    with scenarios {
  with_folder_at(4, () => {
    var newer = List<Text?>()
    for line in [`{"id":3,"given":"Bo"}`, `{"id":4,"given":"Di"}`] {
      add_record("d/current/people", line)
      expect run_command("rollback d s --to 3").exit_code == 0
      newer.push(contents("d/current/people"))
      expect run_command("rollback d s --to 1 --set-aside").exit_code == 0 and whole_version() == 1
      expect run_command("upgrade d s").exit_code == 0
    }

    expect contents("d/versions/4/set-aside/version-3.1/people") == newer[0]
    expect contents("d/versions/4/set-aside/version-3.2/people") == newer[1]
    expect run_command("status d s").stdout
      .ends_with("set aside: d/versions/4/set-aside/version-3.2\n")
  })
}

test "--set-aside carries back what it can through a step that lost nothing" with scenarios {
  with_folder_at(4, () => {
    add_record("d/current/contacts", `{"id":2,"mail":"c@x","ok":true}`)
    newer = contents("d/current/contacts")
    expect run_command("rollback d s --to 3 --set-aside").stdout
      .ends_with("set aside: d/versions/3/set-aside/version-4.1\n")
    expect contents("d/current/people")?.contains("c@x") == true
    expect contents("d/versions/3/set-aside/version-4.1/contacts") == newer
  })
}

test "whatever fails, a damaged file is either still selected or set aside" with scenarios {
  set_time_limit(120s)
  with_folder_at(3, () => {
    on_disk(() => io.save("d/current/people", "damaged"))
    simulate(() => { _ = run_command("rollback d s --to 2 --set-aside") })
    expect run_command("rollback d s --to 2 --set-aside").exit_code == 0 and whole_version() == 2
    expect names_in("d/versions/2/set-aside") == "version-3.1"
    expect contents("d/versions/2/set-aside/version-3.1/people") == "damaged"
  })
}

table Intrusion | file: Str {
  append        | "people"
  replace       | "photos/1.png"
  create        | "photos/2.png"
}

fn Intrusion.write(self, file: Path) {
  if self == :append {
    io.append_lines(file, `{"id":"late"}` + "\n")
  } else {
    io.save(file, "late")
  }
}

fn intrude(intrusion: Intrusion, file: Path) { on_disk(() => intrusion.write(file)) }

test "a write that ignores the lock is never lost by an upgrade" with scenarios {
  set_time_limit(120s)
  intrusion = each(Intrusion.all)
  with_folder(() => {
    file = below("d/current", intrusion.file)
    (outcome, written) =
      pause_at_each_operation("upgrade d s --to 2", _ => intrude(intrusion, file))
    if written is none { return }
    expect outcome.exit_code == if outcome.stderr.contains("another program") { 4 } else { 0 }
    expect run_command("upgrade d s --to 2").exit_code == 0

    was_rescued = outcome.stderr.contains("See d/versions/1-written-late.1")
    home: Path = if was_rescued { "d/versions/1-written-late.1/files" } else { "d/current" }
    expect contents(below(home, intrusion.file))?.contains("late") == true
  })
}

test "init neither loses a write that ignores the lock, nor quietly leaves it behind"
    with scenarios {
  set_time_limit(120s)
  intrusion = each(Intrusion.all)
  with_plain_folder(() => {
    (original, adopted) = (below("d", intrusion.file), below("d/current", intrusion.file))
    (outcome, written) = pause_at_each_operation("init d", _ => {
      // The application has no files left.
      if contents("d/photos/1.png") is none { return false }
      intrude(intrusion, original)
      true
    })

    if written != true { return }
    if contents(adopted)?.contains("late") == true {
      expect outcome.exit_code == 0 and names_in("d") == "current versions"
      return
    }

    expect contents(original)?.contains("late") == true
    expect outcome.exit_code == 4
    if not outcome.stderr.contains("version 1 is committed") {
      expect run_command("init d").exit_code == 0 and contents(adopted)?.contains("late") == true
    }
  })
}

test "a write that ignores the lock never closes the way back, whenever it comes" with scenarios {
  set_time_limit(120s)
  with_folder(() => {
    write_file("s", steps_text([changes[1]]))
    _ = pause_at_each_operation("upgrade d s", _ => add_record("d/current/people", `{"id":"late"}`))
    expect run_command("rollback d s --to 1 --set-aside").exit_code == 0
    expect contents("d/current/people")?.starts_with(lines_of(people)) == true
  })
}

test "a write that ignores the lock is never lost by a rollback" with scenarios {
  set_time_limit(120s)
  name = each("a", "b")
  with_lossy_steps(1, () => {
    (outcome, written) = pause_at_each_operation(
      "rollback d s --to 1",
      _ => add_record(below("d/current", name), `{"id":"late"}`),
    )
    if written is none { return }
    expected = if outcome.stderr.contains("would lose") {
      1
    } else if outcome.stderr.contains("another program") {
      4
    } else {
      0
    }

    expect outcome.exit_code == expected
    was_rescued = outcome.stderr.contains("See d/versions/2-written-late.1")
    home: Path = if was_rescued { "d/versions/2-written-late.1/files" } else { "d/current" }
    expect contents(below(home, name))?.contains("late") == true
  })
}

test "a private folder's files are never exposed while a version is built" with scenarios {
  set_time_limit(120s)
  with_folder(() => {
    on_disk(() => file_details.chmod("d/current/photos", 0o700))
    (outcome, listing) = pause_at_each_operation("upgrade d s --to 2", _ => tree("d/versions"))
    expect outcome.exit_code == 0
    for line in (listing else "").lines() {
      if line.contains("/photos ") { expect line.contains("/photos 700 ") }
    }
  })
}

// Expects the files of `version`, and the kept files of just the versions before it.
fn expect_undropped(version: Int, count: Int) {
  for file in ["a", "b"] {
    expect contents("d/current/{file}") == undropped(file, version, count)
    for earlier in 1..=count {
      expect contents("d/versions/{version}/kept/{earlier}/{file}")
        == if earlier < version { some(undropped(file, earlier, count)) } else { none }
    }
  }
}

test "a write to any file that a step kept stops its rollback, or is set aside" with scenarios {
  with_lossy_steps(1, () => {
    name = each("a", "b")
    file: Path = "d/current/{name}"
    if each(true, false) { add_record(file, `{"new":1}`) } else { on_disk(() => io.remove(file)) }
    newer = (contents("d/current/a"), contents("d/current/b"))
    expect_refusal("rollback d s --to 1", 1, "would lose what was written since, in {name}.")

    expect run_command("rollback d s --to 1 --set-aside").exit_code == 0
    expect_undropped(1, 1)
    aside: Path = "d/versions/1/set-aside/version-2.1"
    expect (contents("{aside}/a"), contents("{aside}/b")) == newer
  })
}

test "a write through a record file's other name changes nothing that's kept or set aside"
    with scenarios {
  with_folder_at(2, () => {
    on_disk(() => file_details.make_hard_link("d/current/people", "d/current/older"))
    expect run_command("upgrade d s --to 3").exit_code == 0
    add_record("d/current/older", `{"id":3}`)

    add_record("d/current/people", `{"id":4}`)
    newer = contents("d/current/people")
    on_disk(() => file_details.make_hard_link("d/current/people", "d/current/newer"))
    expect run_command("rollback d s --to 2 --set-aside").exit_code == 0 and whole_version() == 2
    add_record("d/current/newer", `{"id":5}`)
    expect contents("d/versions/2/set-aside/version-3.1/people") == newer
  })
}

test "undoing a step leaves the files that earlier steps kept" with scenarios {
  with_lossy_steps(12, () => {
    for version in reverse 1..13 {
      expect run_command("rollback d s --to {version}").exit_code == 0
      expect_undropped(version, 12)
    }
  })
}

test "whatever fails while kept files are restored, an earlier step's are safe" with scenarios {
  set_time_limit(120s)
  with_lossy_steps(2, () => {
    simulate(() => { _ = run_command("rollback d s --to 2") })
    expect run_command("rollback d s --to 2").exit_code == 0
    scenarios.power_loss()
    expect_undropped(2, 2)
  })
}

test "a restored file has the permissions of the one that it replaces, or else its own"
    with scenarios {
  with_lossy_steps(1, () => {
    on_disk(() => {
      file_details.chmod("d/current/a", 0o600)
      file_details.chmod("d/versions/2/kept/1/b", 0o640)
      io.remove("d/current/b")
    })

    expect run_command("rollback d s --to 1 --set-aside").exit_code == 0
    expect tree("d/current/") == "a 600 0 {undropped("a", 1, 1)}\nb 640 0 {undropped("b", 1, 1)}"
  })
}

// Takes a real folder through a drawn life, and compares it with the model's after each event.
fn expect_life(life: Life) {
  known = steps_of(life)
  with_files([("d/note", ""), ("s", known)], () => {
    for file, rows in life.start { write_file("d/{file}", model.text_of(rows)) }
    expect run_command("init d").exit_code == 0

    var expected = Folder { files: life.start, keys: life.keys }
    for event in life.events {
      outcomes = expected.live_through(event, life.steps)
      act(event, expected, outcomes)
      expect_folder(expected)
    }
  })
}

fn act(event: Event, after: Folder, outcomes: [lives.Outcome]) {
  match event {
    :write(write) => save_rows(write.file(), after.files, model.text_of)
    :respell(file) => save_rows(file, after.files, respelled)
    :note(text) => on_disk(() => io.save("d/current/note", text))
    :upgrade(to, is_dry_run) => expect_command("upgrade d s --to {to}", is_dry_run, outcomes, after)
    :rollback(to, is_dry_run, may_set_aside, may_merge) => {
      var command = "rollback d s --to {to}"
      if may_set_aside { command.add(" --set-aside") }
      if may_merge { command.add(" --merge") }
      expect_command(command, is_dry_run, outcomes, after)
    }
  }
}

// The file is written in place, which would show if it still shared its bytes with a kept one.
fn save_rows(file: model.File, files: Model, spell: fn([Row]) -> Text) {
  path: Path = "d/current/{file.name}"
  rows = files.get(file) else return on_disk(() => io.remove(path))
  text = spell(rows)
  on_disk(() => {
    opened = io.open_to_write(path)
    opened.resize(0)
    opened.add(text)
  })
}

fn respelled(rows: [Row]) -> Text {
  reversed =
    rows.map(row => Map.of_pairs(row.map((name, value) => (copy name, copy value)).reversed()))
  model.text_of(reversed).replace(":1", ":1.0").replace(":", " : ").replace("\n", "\r\n\n")
}

fn expect_command(command: Str, is_dry_run: Bool, outcomes: [lives.Outcome], after: Folder) {
  line = if is_dry_run { "{command} --dry-run" } else { copy command }
  match outcomes {
    [:misfit] => expect_refusal(line, 1, "doesn't fit")
    [:would_lose] => expect_refusal(line, 1, "would lose what was written since")
    [:unmerged] => expect_refusal(line, 1, "migrate: undoing step")
    [:no_key] => expect_refusal(line, 2, "without a key")
    [:bad_key] => expect_refusal(line, 1, "of its original result")
    else => {
      before = tree("d")
      outcome = run_command(line)
      expect outcome.exit_code == 0 and outcome.stdout.count("committed") == outcomes.size
      if is_dry_run { expect tree("d") == before }
      expect_left_out(outcome.stdout, after)
      expect_merged(outcome.stdout, is_dry_run, after)
      warnings = after.missing.map(((step, file)) => {
        "migrate: step {step} (step {step}) names {file}, which doesn't exist\n"
      })

      expect outcome.stderr == warnings.join("")
    }
  }
}

fn expect_merged(stdout: Str, is_dry_run: Bool, after: Folder) {
  expect stdout.count("merged: ") == after.merged.values().sum(tallies => tallies.size)
  lines = stdout.lines().filter(line => not line.starts_with("left out: "))
  for version, tallies in after.merged {
    landmark = if is_dry_run {
      "tried undoing step {version + 1} "
    } else {
      "committed version {version} "
    }

    at = lines.find_where(line => line.starts_with(landmark)) else panic("no line says {landmark}")
    start = if is_dry_run { at + 1 } else { at - tallies.size }
    expect lines[start..start + tallies.size].join("\n") == tallies.join("\n")
  }
}

// Expects each commit to come just after the numbers that its left-out rows have in their copies.
fn expect_left_out(stdout: Str, after: Folder) {
  expect stdout.count("left out: ") == after.left_out.size
  for version, rows in after.left_out.group_by(row => row.version) {
    lines = rows.map(row => {
      path: Path = "d/versions/{after.version}/set-aside/{row.label}/{row.file.name}"
      var numbers = List<Int>()
      for index, line in (contents(path) else "").lines() {
        if not line.is_blank() { numbers.push(index + 1) }
      }

      "left out: {row.file} line {numbers[row.position]}\n"
    })

    expect stdout.contains(lines.join("") + "committed version {version} ")
  }
}

fn expect_folder(expected: Folder) {
  root: Path = "d/versions/{expected.version}"
  expect_no_leftovers(expected.version)
  expect contents("d/current/note") == expected.note

  var wanted = Map<Text, List<Row>>()
  for file, rows in expected.files { wanted["files/{file}"] = rows }
  for version, kept in expected.kept {
    for file, rows in kept.before { wanted["kept/{version}/{file}"] = rows }
  }

  for label, files in expected.set_aside {
    for file, rows in files { wanted["set-aside/{label}/{file}"] = rows }
  }

  expect main_host().run_function(() => records_below(root) catch e { panic("{e}") }) == wanted
}

fn records_below(root: Path) -> Map<Text, List<Row>> {
  folder = io.Folder.open_to_read(root)
  entries = folder.walk("", _ => true).filter(entry => {
    entry.stat.kind == :file and entry.name is not "history.json" | "files/note"
  })

  Map.of(entries, entry => (copy entry.name, model.rows_in(folder.read(entry.name).utf8_lossy())))
}

test "each fixed life leaves the files that the model says" with scenarios {
  set_time_limit(120s)
  run_as_written()  // The next test is also run with damaged files.
  expect_life(lives.draw(u64(each(0..lives.fixed_lives))))
}

test "any drawn life leaves the files that the model says" (seed: u64) with scenarios {
  set_time_limit(120s)
  expect_life(lives.draw(seed))
}

test "each fixed life with merges leaves the files that the model says" with scenarios {
  set_time_limit(120s)
  run_as_written()
  expect_life(lives.draw_merging(u64(each(0..lives.fixed_lives))))
}

test "any drawn life with merges leaves the files that the model says" (seed: u64) with scenarios {
  set_time_limit(120s)
  expect_life(lives.draw_merging(seed))
}

test "each fixed life whose moves use each other's fields leaves the files that the model says"
    with scenarios {
  set_time_limit(120s)
  run_as_written()
  expect_life(lives.draw_entangled(u64(each(0..3 * lives.fixed_lives))))
}

test "any drawn life whose moves use each other's fields leaves the files that the model says" (
  seed: u64,
) with scenarios {
  set_time_limit(120s)
  expect_life(lives.draw_entangled(seed))
}

test "whatever fails, an ordinary user's read-only folders are carried and cleared away"
    with scenarios {
  set_time_limit(120s)
  with_plain_folder(() => {
    on_disk(() => {
      for name in ["d", "d/people", "d/photos", "d/photos/1.png"] {
        file_details.chown(below(".", name), 1000, 1000)
      }

      file_details.chmod("d/photos", 0o555)
    })

    main_host().edit_disk(disk => { (disk.user, disk.group) = (1000, 1000) })
    expect run_command("init d").exit_code == 0 and run_command("upgrade d s --to 2").exit_code == 0
    on_disk(() => file_details.chmod("d/versions/2/files", 0o555))
    expect_to_survive_faults("upgrade d s --to 3", 3)
    expect tree("d/versions/3").contains("files/photos 555 1000")
  })
}

test "a record that's appended as the marker moves outlives a kill" with scenarios {
  set_time_limit(120s)
  with_folder(() => {
    var operation = 0
    while selected_version() == 1 {
      operation += 1
      expect run_command("upgrade d s --to 1").exit_code == 0  // This clears the last try away.
      _ = pause_at(operation, "upgrade d s", runner => {
        if selected_version() == 2 { add_record("d/versions/1/files/people", `{"id":"late"}`) }
        sim.kill(runner)
      })
    }

    resumed = run_command("upgrade d s")
    expect resumed.exit_code == 4 and resumed.stderr.contains("See d/versions/1-written-late.1")
    expect run_command("upgrade d s").exit_code == 0 and whole_version() == 4
    expect contents("d/versions/1-written-late.1/files/people")
      == lines_of(people + ` {"id":"late"}`)
  })
}

// Returns the number of the file operation that moves the marker.
fn Crossing.switch_operation(self) -> Int {
  found = sim.cached("the switch {self}", () => {
    var operation = 0
    with_folder(() => {
      @prepare()
      while selected_version() == @from {
        operation += 1
        @prepare()
        _ = pause_at(operation, @command, runner => sim.kill(runner))
      }
    })

    "{operation - 1}".into_bytes()
  })

  found.to_int() else panic("it's a number")
}

// Runs the command again until it has finished, and expects the write to be where the user is told.
fn Crossing.expect_write_to_be_saved(self, intrusion: Intrusion, first: CommandResult) {
  second = run_command(@command)
  rescued: Path = "d/versions/{@from}-written-late.1"
  expect second.exit_code == if second.stderr.contains("See {rescued}") { 4 } else { 0 }
  expect run_command(@command).exit_code == 0 and selected_version() == @to

  was_told = (first.stderr + second.stderr).contains("See {rescued}")
  home: Path = if was_told { "{rescued}/files" } else { "d/current" }
  expect contents(below(home, intrusion.file))?.contains("late") == true
  expect names_in("d/versions").words().count() == if was_told { 2 } else { 1 }
}

test "whatever fails, a write just before the marker moves is saved, and reported" with scenarios {
  set_time_limit(120s)
  (crossing, intrusion) = (each(Crossing.all), each(Intrusion.all))
  operation = crossing.switch_operation()
  with_folder(() => {
    crossing.prepare()
    (first, written) = simulate(() => pause_at(operation, crossing.command, _ => {
      // The fault may be in the application's own write, which it then knows to have failed.
      main_host().run_function(() => {
        intrusion.write(below("d/current", intrusion.file)) catch _ { return false }
        true
      })
    }))

    if written == true { crossing.expect_write_to_be_saved(intrusion, first) }
  })
}

// Kills the command just after it has moved the marker, which takes this file operation.
fn Crossing.interrupt(self, operation: Int) {
  @prepare()
  _ = pause_at(operation + 1, @command, runner => sim.kill(runner))
  expect selected_version() == @to
}

test "a write to the new version, after a kill, isn't taken for a late one" with scenarios {
  (crossing, intrusion) = (each(Crossing.all), each(Intrusion.all))
  operation = crossing.switch_operation()
  with_folder(() => {
    crossing.interrupt(operation)
    add_record("d/current/photos/1.png", "in both versions")
    intrude(intrusion, below("d/current", intrusion.file))
    expect run_command(crossing.command).exit_code == 0
    expect_no_leftovers(crossing.to)
  })
}

test "a look leaves a late write alone, and either command rescues it under a free name"
    with scenarios {
  operation = Crossing.up.switch_operation()
  with_folder(() => {
    Crossing.up.interrupt(operation)
    write_file("d/versions/1-written-late.1/files/people", "earlier")
    add_record("d/versions/1/files/people", "late")
    if each(true, false) { on_disk(() => io.save("d/versions/1-seen.json", "damaged")) }

    before = tree("d")
    for look in ["status d s", "upgrade d s --dry-run", "rollback d s --to 1 --dry-run"] {
      expect run_command(look).exit_code == 0 and tree("d") == before
    }

    command = each("upgrade d s", "rollback d s --to 1")
    outcome = run_command(command)
    expect outcome.exit_code == 4 and outcome.stderr.contains("See d/versions/1-written-late.2")
    expect whole_version() == 2 and run_command(command).exit_code == 0
    expect contents("d/versions/1-written-late.1/files/people") == "earlier"
    expect contents("d/versions/1-written-late.2/files/people") == lines_of("{people} late")
  })
}

test "whatever fails in the run after a kill, a late write is saved, and reported" with scenarios {
  set_time_limit(120s)
  crossing = each(Crossing.all)
  operation = crossing.switch_operation()
  with_folder(() => {
    crossing.interrupt(operation)
    intrude(:append, "d/versions/{crossing.from}/files/people")
    crossing.expect_write_to_be_saved(:append, simulate(() => run_command(crossing.command)))
  })
}

test "status lists the versions that were written late, by name" with scenarios {
  with_lossy_steps(1, () => {
    add_record("d/current/a", "\{}")
    late = ["10-written-late.1", "2-written-late.1", "2-written-late.10", "2-written-late.2"]
    for name in late[..] + ["2-written-late.bak", "my-written-late.1"] {
      write_file("d/versions/{name}/files/a", "")
    }

    write_file("d/versions/3-written-late.1", "not a folder")
    aside = "set aside: d/versions/1/set-aside/version-2.1\n"
    expect run_command("rollback d s --to 1 --set-aside").stdout.ends_with(aside)
    expect run_command("status d s").stdout
      .ends_with(aside + late.map(name => "written late: d/versions/{name}\n").join(""))
  })
}

test "--set-aside leaves out a torn line, which stops anything else" with scenarios {
  with_folder_at(4, () => {
    torn = (contents("d/current/people") else "") + `{"id":4,"giv`
    on_disk(() => io.save("d/current/people", torn))
    expect_refusal("rollback d s --to 2", 1, "doesn't fit people line 3")

    tried = "at version 4 of 4, up to date\n"
      + "tried undoing step 4 (step 4): can't carry people line 3 back, so it sets the newer files aside\n"
      + "tried undoing step 3 (step 3): loses nothing\n"
    expect run_command("rollback d s --to 2 --set-aside --dry-run")
      == CommandResult { stdout: tried }
    expect run_command("rollback d s --to 2 --set-aside") == CommandResult {
      stdout: tried
        + "left out: people line 3\n"
        + "committed version 3 of 4, 1 step remains\n"
        + "committed version 2 of 4, 2 steps remain\n"
        + "set aside: d/versions/2/set-aside/version-4.1\n",
    }

    expect whole_version() == 2 and contents("d/versions/2/set-aside/version-4.1/people") == torn
    add_record("d/current/people", `{"id":4,"giv`)
    expect_refusal("upgrade d s", 1, "doesn't fit people line 3")
  })
}

test "whatever fails, a line is only left out once it's set aside and the user is told"
    with scenarios {
  set_time_limit(120s)
  with_folder_at(2, () => {
    add_record("d/current/people", "torn")
    newer = contents("d/current/people")
    first = simulate(() => run_command("rollback d s --to 1 --set-aside"))
    second = run_command("rollback d s --to 1 --set-aside")
    expect (first.stdout + second.stdout).contains("left out: people line 3\n")
    expect second.stdout.ends_with("set aside: d/versions/1/set-aside/version-2.1\n")
    expect whole_version() == 1 and contents("d/versions/1/set-aside/version-2.1/people") == newer
  })
}

// Makes the file people private, and adds an empty file contacts that everyone may read.
fn open_contacts() {
  on_disk(() => {
    io.save("d/current/contacts", "")
    file_details.chmod("d/current/contacts", 0o644)
    file_details.chmod("d/current/people", 0o600)
  })
}

test "a move from a private file to a public one is refused" with scenarios {
  with_folder_at(each(1, 3), () => {
    open_contacts()
    expect_refusal("upgrade d s {each("", "--dry-run")}", 1, "from people to contacts")
  })
}

test "a move that carries nothing goes ahead, and so does a rollback" with scenarios {
  with_folder_at(4, () => {
    on_disk(() => file_details.chmod("d/current/{each("people", "contacts")}", 0o600))
    expect run_command("rollback d s --to 3").exit_code == 0 and whole_version() == 3
    on_disk(() => io.save("d/current/people", `{"id":1}`))
    open_contacts()
    expect run_command("upgrade d s").exit_code == 0
  })
}

test "a value is followed through a file that the run makes, and into a record that's there"
    with scenarios {
  with_folder(() => {
    open_contacts()
    add_record("d/current/contacts", `{"id":1}`)
    hop = `{"op":"move","file":"people","fields":["mail"],"key":"id","to_file":"between"}`
    onward = changes[2].replace("people", "between")
    write_file("s", each(steps_text([hop, onward]), steps_text(["{hop},{onward}"])))
    expect_refusal("upgrade d s", 1, "from between to contacts")
  })
}

test "a step that names a missing file warns once, and goes ahead" with scenarios {
  with_folder(() => {
    typos = changes.map(list => list.replace("people", "poeple"))
    write_file("s", steps_text([[typos[0], changes[1], typos[1]].join(","), ""]))
    outcome = run_command("upgrade d s {each("", "--to 2", "--dry-run")}")
    expect outcome.exit_code == 0
    expect outcome.stderr == "migrate: step 2 (step 2) names poeple, which doesn't exist\n"
  })
}

test "the example goes through a crash, a late write and a misspelled step" with scenarios {
  with_example(() => {
    expect_output("init d", ["at version 1"])
    expect_output("upgrade d steps.json", example_upgrade)

    write_file(
      "d/versions/4/files/people.jsonl",
      [
        `{"id":1,"given":"Ada","family":"Lovelace","language":"en"}`,
        `{"id":2,"language":"fr","given":"Émilie","family":"du Châtelet"}`,
        `{"id":3,"given":"Hypatia","language":"en"}`,
        `{"id":4,"giv`,
      ].join("\n"),
    )
    expect_output(
      "rollback d steps.json --to 1",
      ["at version 4 of 4, up to date"],
      exit_code: 1,
      stderr: "migrate: undoing step 4 (keep contacts apart) doesn't fit people.jsonl line 4: must be JSON, but ends too soon\n",
    )
    expect_output("rollback d steps.json --to 1 --set-aside", [
      "at version 4 of 4, up to date",
      "tried undoing step 4 (keep contacts apart): can't carry people.jsonl line 4 back, so it sets the newer files aside",
      "tried undoing step 3 (forget fax numbers): loses nothing",
      "tried undoing step 2 (split names): loses nothing",
      "left out: people.jsonl line 4",
      "committed version 3 of 4, 1 step remains",
      "committed version 2 of 4, 2 steps remain",
      "committed version 1 of 4, 3 steps remain",
      "set aside: d/versions/1/set-aside/version-4.1",
    ])

    write_file("d/versions/2-written-late.1/files/people.jsonl", `{"id":9,"given":"Late"}`)
    expect_output("status d steps.json", [
      "at version 1 of 4, 3 steps remain",
      "remains: step 2 (split names): reversible",
      "remains: step 3 (forget fax numbers): discards information",
      "remains: step 4 (keep contacts apart): reversible if the records allow",
      "set aside: d/versions/1/set-aside/version-4.1",
      "written late: d/versions/2-written-late.1",
    ])

    write_file(
      "typo.json",
      `{"steps":[{"version":2,"about":"rename mail","changes":[{"op":"rename","file":"poeple.jsonl","field":"mail","to":"email"}]}]}`,
    )
    expect_output(
      "upgrade d typo.json --dry-run",
      [
        "at version 1 of 2, 1 step remains",
        "tried step 2 (rename mail) on 0 records: loses nothing",
      ],
      stderr: "migrate: step 2 (rename mail) names poeple.jsonl, which doesn't exist\n",
    )
    expect_output("upgrade d steps.json --to 2", [
      "at version 1 of 4, 3 steps remain",
      "committed version 2 of 4, 2 steps remain",
    ])

    write_file(
      "d/versions/2/files/people.jsonl",
      [
        `{"id":1,"fax":"555 0101","email":"ada@example.org","given":"Ada","family":"Lovelace"}`,
        `{"id":4,"given":"A","name":"B"}`,
        "",
        `{"id":2,"language":"fr","email":"emilie@example.org","given":"Émilie","family":"du Châtelet"}`,
        `{"id":5,"given":7}`,
        `{"id":3,"given":"Hypatia"}`,
        "",
      ].join("\n"),
    )
    expect_output("rollback d steps.json --to 1 --set-aside", [
      "at version 2 of 4, 2 steps remain",
      "left out: people.jsonl line 2",
      "left out: people.jsonl line 5",
      "committed version 1 of 4, 3 steps remain",
      "set aside: d/versions/1/set-aside/version-2.1",
      "set aside: d/versions/1/set-aside/version-4.1",
    ])
  })
}

test "the example's newer records are merged with its fax numbers" with scenarios {
  with_example(() => {
    write_file("keyless.json", example_steps.replace(`"keys": {"people.jsonl": "id"},`, ""))
    expect_output("init d", ["at version 1"])
    expect run_command("upgrade d keyless.json").exit_code == 0
    kept = contents("d/versions/4/kept/2/people.jsonl")
    write_file(
      "d/versions/4/files/people.jsonl",
      [
        `{"id":3,"given":"Hypatia","language":"en"}`,
        `{"id":1,"given":"Ada","family":"King","language":"en"}`,
        `{"id":4,"given":"Grace","family":"Hopper","language":"en"}`,
        "",
      ].join("\n"),
    )
    write_file(
      "d/versions/4/files/contacts.jsonl",
      [
        `{"person":1,"email":"ada@example.org","verified":false}`,
        `{"person":4,"email":"grace@example.org","verified":false}`,
        "",
      ].join("\n"),
    )

    tried = [
      "at version 4 of 4, up to date",
      "tried undoing step 4 (keep contacts apart): loses nothing",
      "tried undoing step 3 (forget fax numbers): loses nothing",
      "tried undoing step 2 (split names): loses nothing",
    ]
    merged = "merged: people.jsonl: 1 added, 1 changed, 1 deleted"
    expect_output(
      "rollback d keyless.json --to 1 --merge",
      tried[..2],
      exit_code: 2,
      stderr: "migrate: step 3 (forget fax numbers) can't be merged without a key for people.jsonl. Give one in its \"keys\"\n",
    )
    expect_output("rollback d steps.json --to 1 --merge --dry-run", tried[..3] + [merged, tried[3]])
    expect_output(
      "rollback d steps.json --to 1 --merge",
      tried[..] + [
        "committed version 3 of 4, 1 step remains",
        merged,
        "committed version 2 of 4, 2 steps remain",
        "committed version 1 of 4, 3 steps remain",
        "set aside: d/versions/1/set-aside/kept-2.1",
      ],
    )
    expect names_in("d/current") == "people.jsonl"
    expect contents("d/versions/1/set-aside/kept-2.1/people.jsonl") == kept
    expect contents("d/current/people.jsonl")
      == [
        `{"id":3,"name":"Hypatia"}`,
        `{"id":1,"name":"Ada King","mail":"ada@example.org","fax":"555 0101"}`,
        `{"id":4,"name":"Grace Hopper","mail":"grace@example.org"}`,
        "",
      ].join("\n")

    expect_output("upgrade d steps.json --to 3", [
      "at version 1 of 4, 3 steps remain",
      "tried step 2 (split names) on 3 records: loses nothing",
      "tried step 3 (forget fax numbers) on 3 records: can't be undone at people.jsonl line 2, so it keeps the previous files",
      "committed version 2 of 4, 2 steps remain",
      "committed version 3 of 4, 1 step remains",
    ])
    write_file(
      "d/versions/3/files/people.jsonl",
      [
        `{"id":3,"given":"Hypatia","language":"el"}`,
        `{"id":1,"given":"Ada","family":"King","language":"en","email":"ada@example.org"}`,
        `{"id":1,"given":"Twin","language":"en"}`,
        `{"id":4,"given":"Grace","family":"Hopper","language":"en","email":"grace@example.org"}`,
        `{"id":5,"giv`,
      ].join("\n"),
    )
    expect_output(
      "rollback d steps.json --to 2 --merge",
      ["at version 3 of 4, 1 step remains"],
      exit_code: 1,
      stderr: "migrate: undoing step 3 (forget fax numbers) doesn't fit people.jsonl line 3: an earlier record has the same \"id\"\n",
    )
    expect_output("rollback d steps.json --to 2 --merge --set-aside", [
      "at version 3 of 4, 1 step remains",
      "merged: people.jsonl: 0 added, 1 changed, 0 deleted",
      "left out: people.jsonl line 3",
      "left out: people.jsonl line 5",
      "committed version 2 of 4, 2 steps remain",
      "set aside: d/versions/2/set-aside/kept-2.1",
      "set aside: d/versions/2/set-aside/kept-2.2",
      "set aside: d/versions/2/set-aside/version-3.1",
    ])
  })
}

const merged_people = `{"id":3,"given":"Bo"} {"id":1,"given":"Ava","fax":7}`

// Expects the merge to be done or not begun, with the kept file safe either way.
fn expect_whole_merge(newer: Str) {
  version = selected_version()
  (people_now, shelf) = match version {
    3 => (newer, "kept/2")
    else => (merged_people, "set-aside/kept-2.1")
  }

  expect contents("d/current/people") == lines_of(people_now)
  expect contents(below("d/versions", "{version}/{shelf}/people")) == lines_of(records_at(2).0)
}

test "whatever fails during a merge, the kept file is safe, and a second run finishes"
    with scenarios {
  set_time_limit(120s)
  is_torn = each(false, true)
  newer = if is_torn { "{newer_people} torn" } else { newer_people }
  with_newer_records(newer, () => {
    command = "rollback d s --to 2 --merge --set-aside"
    first = simulate(() => run_command(command))
    expect_whole_merge(newer)

    second = run_command(command)
    scenarios.power_loss()
    expect second.exit_code == 0 and selected_version() == 2
    expect_whole_merge(newer)
    expect_no_leftovers(2)

    output = first.stdout + second.stdout
    expect output.contains("merged: people: 1 added, 1 changed, 1 deleted\n")
    expect output.contains("left out: people line 3\n") == is_torn
    expect names_in("d/versions/2/set-aside")
      == if is_torn { "kept-2.1 version-3.1" } else { "kept-2.1" }
    if is_torn {
      expect contents("d/versions/2/set-aside/version-3.1/people") == lines_of(newer)
    }
  })
}

test "a merge and another command at once act as if one ran after the other" with scenarios {
  set_time_limit(120s)
  merge = "rollback d s --to 2 --merge"
  other = each(merge, "upgrade d s", "status d s")
  with_newer_records(newer_people, () => check_concurrent(merge, other, busy: ["has locked"]))
}

test "a write that ignores the lock is never lost by a merge" with scenarios {
  set_time_limit(120s)
  with_newer_records(newer_people, () => {
    (outcome, written) = pause_at_each_operation(
      "rollback d s --to 2 --merge",
      _ => intrude(:append, "d/current/people"),
    )
    if written is none { return }
    expect outcome.exit_code == if outcome.stderr.contains("another program") { 4 } else { 0 }
    was_rescued = outcome.stderr.contains("See d/versions/3-written-late.1")
    home: Path = if was_rescued { "d/versions/3-written-late.1/files" } else { "d/current" }
    expect contents("{home}/people")?.contains("late") == true
  })
}

test "kept files that were changed or removed aren't merged" with scenarios {
  with_newer_records(newer_people, () => {
    kept: Path = "d/versions/3/kept/2/people"
    if each(true, false) { add_record(kept, "\{}") } else { on_disk(() => io.remove(kept)) }
    command = "rollback d s --to 2 --merge" + each("", " --set-aside")
    expect_refusal(command, 5, "kept/2/people has been changed or removed")
  })
}

test "a merged file has today's permissions, and the kept one its own" with scenarios {
  with_newer_records(newer_people, () => {
    on_disk(() => {
      file_details.chmod("d/current/people", 0o640)
      file_details.chmod("d/versions/3/kept/2", 0o700)
      file_details.chmod("d/versions/3/kept/2/people", 0o600)
    })

    expect run_command("rollback d s --to 2 --merge").exit_code == 0
    expect tree("d/current/").starts_with("people 640 0 ")
    expect tree("d/versions/2/set-aside")
      == "kept-2.1 700 0 \nkept-2.1/people 600 0 {lines_of(records_at(2).0)}"
  })
}

test "a folder that the first release upgraded can be merged" with scenarios {
  with_first_release_folder(first_history, first_changes, `{"id":1,"y":3}`, () => {
    write_file("d/versions/2/kept/1/a", first_kept)
    write_file("s", with_keys(steps_text([first_changes]), 2, `{"a":"id"}`))
    expect run_command("rollback d s --to 1 --merge").exit_code == 0
    expect contents("d/current/a") == lines_of(`{"id":1,"y":3,"x":2}`)
    expect contents("d/versions/1/set-aside/kept-1.1/a") == first_kept
  })
}

test "--init and another command at once act as if one ran after the other" with scenarios {
  set_time_limit(120s)
  launch = "upgrade {each("d", "new")} s --init --to 2"
  other = each(launch, "{launch} --dry-run", "init d", "upgrade d s")
  with_plain_folder(() => check_concurrent(launch, other, busy: ["has locked"]))
}

test "--init never loses a write that ignores the lock, and is silent if that stops the adoption"
    with scenarios {
  set_time_limit(120s)
  intrusion = each(Intrusion.all)
  with_plain_folder(() => {
    (original, adopted) = (below("d", intrusion.file), below("d/current", intrusion.file))
    (outcome, written) = pause_at_each_operation("upgrade d s --init --to 2", _ => {
      // The application has no files left.
      if contents("d/photos/1.png") is none { return false }
      intrude(intrusion, original)
      true
    })

    if written != true { return }
    if outcome.exit_code == 0 {
      expect selected_version() == 2 and contents(adopted)?.contains("late") == true
      expect_no_leftovers(2)
    } else {
      expect outcome.exit_code == 4 and outcome.stdout == ""
      expect contents(original)?.contains("late") == true
    }
  })
}

test "a step that moves a field, moves another by it, and then drops it can be merged"
    with scenarios {
  step = [
    `{"op":"move","file":"people.jsonl","fields":["email"],"key":"id","to_file":"contacts.jsonl"}`,
    `{"op":"move","file":"phones.jsonl","fields":["phone"],"key":"email","to_file":"contacts.jsonl"}`,
    `{"op":"drop","file":"contacts.jsonl","field":"email"}`,
  ]
  known = with_keys(steps_text([step.join(",")]), 2, `{"people.jsonl":"id"}`)
  (ada, phones) = (lines_of(`{"id":1,"email":"a@x"}`), lines_of(`{"email":"b@x","phone":"555"}`))
  with_files([("d/people.jsonl", ada), ("d/phones.jsonl", phones), ("s", known)], () => {
    expect_output("upgrade d s --init", [
      "at version 1 of 2, 1 step remains",
      "committed version 2 of 2, up to date",
    ])
    add_record("d/current/people.jsonl", `{"id":2}`)

    merged = "merged: people.jsonl: 1 added, 0 changed, 0 deleted"
    expect_output("rollback d s --to 1 --merge --dry-run", [
      "at version 2 of 2, up to date",
      "tried undoing step 2 (step 2): loses nothing",
      merged,
    ])
    expect_output("rollback d s --to 1 --merge", [
      "at version 2 of 2, up to date",
      merged,
      "committed version 1 of 2, 1 step remains",
      "set aside: d/versions/1/set-aside/kept-1.1",
    ])
    expect names_in("d/current") == "people.jsonl phones.jsonl"
    expect contents("d/current/people.jsonl") == ada + lines_of(`{"id":2}`)
    expect contents("d/current/phones.jsonl") == phones
  })
}

test "the example's newer version is spared when an older backup is copied over it" with scenarios {
  with_example(() => {
    expect run_command("upgrade d steps.json --init").exit_code == 0
    add_record("d/current/people.jsonl", `{"id":9,"given":"Newer","language":"en"}`)
    newer = tree("d/versions/4")
    write_file("d/versions/1/files/people.jsonl", example_people)
    point_marker_at("versions/1/files")

    expect_output("status d steps.json", [
      "at version 1 of 4, 3 steps remain",
      "remains: step 2 (split names): reversible",
      "remains: step 3 (forget fax numbers): discards information",
      "remains: step 4 (keep contacts apart): reversible if the records allow",
      "spared: d/versions/4",
    ])
    expect_output(
      "upgrade d steps.json --init",
      example_upgrade,
      stderr: "migrate: no run was building or replacing version 4, so it's spared as d/versions/4-spared.1\n",
    )
    expect_output("status d steps.json", [
      "at version 4 of 4, up to date",
      "applied: step 2 (split names): lost nothing",
      "applied: step 3 (forget fax numbers): the previous files are kept",
      "applied: step 4 (keep contacts apart): lost nothing",
      "spared: d/versions/4-spared.1",
    ])
    expect tree("d/versions/4-spared.1") == newer
  })
}

// Does what `cp -aT from to` does.
fn copy_over(from: Path, to: Path) {
  on_disk(() => {
    (source, target) = (io.Folder.open_to_read(from), io.Folder.open_or_create(to))
    for entry in source.walk("", _ => true) {
      match entry.stat.kind {
        :folder => target.make_folders(entry.name)
        :link => {
          target.remove(entry.name)
          link = file_details.link_target_in(source, entry.name).utf8_lossy()
          file_details.make_symlink_below(target, entry.name, link)
        }
        else => target.save(entry.name, source.read(entry.name))
      }
    }
  })
}

const newest = `{"id":9,"note":"newest"}`

// The same as `with_folder`, but a backup of one version has been copied over another, which has
// the newest record. The scene gets a description of that one.
fn with_restored_backup(backup: Int, newer: Int, scene: fn(Text)) {
  with_folder_at(backup, () => {
    copy_over("d", "backup")
    command = if newer > backup { "upgrade" } else { "rollback" }
    expect run_command("{command} d s --to {newer}").exit_code == 0
    add_record("d/current/people", newest)
    copy_over("backup", "d")
    scene(tree("d/versions/{newer}"))
  })
}

test "whichever backup is restored over whichever version, no command removes that version"
    with scenarios {
  set_time_limit(120s)
  (backup, newer, target) = (each(1..=4), each(1..=4), each(1..=4))
  if backup == newer { return }
  with_restored_backup(backup, newer, version => {
    command = "{if target >= backup { "upgrade" } else { "rollback" }} d s --to {target}"
    before = tree("d")
    for look in ["status d s", "init d", "{command} --dry-run"] {
      outcome = run_command(look)
      expect outcome.exit_code == 0 and outcome.stderr == "" and tree("d") == before
    }

    spared = "{newer}-spared.1"
    outcome = run_command(command)
    expect outcome.exit_code == 0 and outcome.stderr.ends_with(" d/versions/{spared}\n")
    expect whole_version() == target
    for later in ["upgrade d s", "rollback d s --to 1"] { expect run_command(later).stderr == "" }

    expect names_in("d/versions") == "1 {spared}" and tree("d/versions/{spared}") == version
  })
}

test "whatever fails after a restore, the newer version is spared just once, and the user is told"
    with scenarios {
  set_time_limit(120s)
  crossing = each(Crossing.all)
  with_restored_backup(crossing.from, crossing.to, version => {
    first = simulate(() => run_command(crossing.command))
    expect run_command("status d s").stdout.count("spared: ") == 1
    second = run_command(crossing.command)
    scenarios.power_loss()

    spared = "{crossing.to}-spared.1"
    expect second.exit_code == 0 and (first.stderr + second.stderr).contains("d/versions/{spared}")
    expect whole_version() == crossing.to and names_in("d/versions") == "{crossing.to} {spared}"
    expect tree("d/versions/{spared}") == version
  })
}

test "wherever a run was killed before a backup is restored, the newest record is spared"
    with scenarios {
  set_time_limit(120s)
  command = each("upgrade d s --to 4", "rollback d s --to 2")
  with_folder(() => {
    copy_over("d", "backup")
    expect run_command("upgrade d s --to 3").exit_code == 0
    on_disk(() => io.save("d/current/notes", newest))
    (_, killed) = pause_at_each_operation(command, runner => sim.kill(runner))
    if killed is none { return }
    expect not run_command("status d s").stdout.contains("spared")
    version = selected_version()
    copy_over("backup", "d")
    expect run_command("upgrade d s --to 1").exit_code == 0
    expect names_in("d/versions") == "1 {version}-spared.1"
    expect contents("d/versions/{version}-spared.1/files/notes") == newest
  })
}

test "a version is spared under the first free name, and status lists them all by name"
    with scenarios {
  with_folder_at(4, () => {
    names = ["10", "2-spared.1", "2-spared.3", "3-written-late.1", "2-spared.bak", "my-spared.1"]
    for name in names[..] + ["2"] { write_file("d/versions/{name}/files/a", name) }
    write_file("d/versions/3-spared.1", "not a folder")

    last_lines = "written late: d/versions/3-written-late.1\n"
      + ["10", "2", "2-spared.1", "2-spared.3"].map(name => "spared: d/versions/{name}\n").join("")
    expect run_command("status d s").stdout.ends_with(last_lines)
    expect run_command(each("upgrade d s", "rollback d s --to 4")).stderr.lines().size == 2
    expect names_in("d/versions")
      == "10-spared.1 2-spared.1 2-spared.2 2-spared.3 2-spared.bak 3-spared.1 3-written-late.1 4 my-spared.1"
    expect contents("d/versions/2-spared.2/files/a") == "2"
  })
}

test "a run that's refused spares nothing yet" with scenarios {
  with_restored_backup(1, 4, _ => {
    add_record("d/current/people", "torn")
    expect_refusal("upgrade d s {each("", "--to 2")}", 1, "doesn't fit people line 3")
  })
}

// The same as `with_folder`, at this version, for an ordinary user who owns all but these files.
fn with_shared_folder(version: Int, theirs: [Str], scene: fn()) {
  with_plain_folder(() => {
    on_disk(() => {
      io.save("d/contacts", "")
      for name in ["d", "d/people", "d/contacts", "d/photos", "d/photos/1.png"] {
        file_details.chown(below(".", name), 1000, 1000)
      }
    })

    main_host().edit_disk(disk => { (disk.user, disk.group) = (1000, 1000) })
    expect run_command("upgrade d s --init --to {version}").exit_code == 0
    main_host().edit_disk(disk => { disk.user = 0 })
    for name in theirs {
      on_disk(() => file_details.chown(below("d/current", name), 54321, 1000))
    }

    on_disk(() => io.sync_tree("d"))  // or a power cut would give them back
    main_host().edit_disk(disk => { disk.user = 1000 })
    scene()
  })
}

fn inode_of(file: Path) -> Int? {
  main_host().run_function(() => io.stat(file)?.inode catch e { panic("{e}") })
}

test "whichever files are another user's, a write to one that's still open has somewhere to land"
    with scenarios {
  set_time_limit(120s)
  (from, to) = (each(1..=4), each(1..=4))
  theirs = each("", "people", "contacts", "people contacts", "photos/1.png").words().list()
  with_shared_folder(from, theirs, () => {
    inodes = theirs.map(name => inode_of(below("d/current", name)))
    outcome = run_command("{if to >= from { "upgrade" } else { "rollback" }} d s --to {to}")
    expect outcome.exit_code == 0 and selected_version() == to

    // Each step replaces people, and the last contacts too. What it writes is this user's own.
    var expected = Set.of(["{to}"])
    for index, name in theirs {
      home = match name {
        "people" if from != to => "{from}-spared.1"
        "contacts" if from < to == 4 => "3-spared.1"
        "contacts" if to < from == 4 => "4-spared.1"
        else => "{to}"
      }

      expect inode_of(below("d/versions", "{home}/files/{name}")) == inodes[index]
      expect outcome.stderr.contains("d/versions/{home}\n") == home.contains("spared")
      expected.add(home)
    }

    expect names_in("d/versions") == expected.keys().sorted().join(" ")
    expect outcome.stderr.lines().size == expected.size - 1
  })
}

test "whatever fails, a version with another user's record file is spared, and the user is told why"
    with scenarios {
  set_time_limit(120s)
  crossing = each(Crossing.all)
  with_shared_folder(crossing.from, ["people"], () => {
    inode = inode_of("d/current/people")
    first = simulate(() => run_command(crossing.command))
    second = run_command(crossing.command)
    scenarios.power_loss()

    spared = "{crossing.from}-spared.1"
    expect second.exit_code == 0 and selected_version() == crossing.to
    expect (first.stderr + second.stderr).contains(
      "can't tell whether people is open for writing, so it's spared as d/versions/{spared}"
    )
    expect inode_of(below("d/versions", "{spared}/files/people")) == inode
    expect names_in("d/versions").words().count() == 2
  })
}

// Runs a command while the application holds its shared lock.
fn run_beside_application(command: Str) -> CommandResult {
  main_host().run_function(() => {
    _lock = io.lock("d/", shared: true) catch e { panic("{e}") }
    run_command(command)
  })
}

// Expects the application's lock to stop this upgrade just if it has something to change.
fn expect_to_wait_only_for_work(command: Str) {
  before = tree("d")
  beside = run_beside_application("{command} --wait 5ms")
  expect tree("d") == before

  alone = run_command(command)
  if tree("d") == before {
    expect beside == alone
  } else {
    expect beside
      == CommandResult { exit_code: 4, stderr: "migrate: another program has locked d\n" }
  }
}

test "wherever a run was killed, an upgrade waits for the application just if it has work to do"
    with scenarios {
  set_time_limit(120s)
  target = each(1, 2)
  with_plain_folder(() => {
    command = "upgrade d s --init --to {target}"
    (_, killed) = pause_at_each_operation(command, runner => sim.kill(runner))
    if killed is not none { expect_to_wait_only_for_work(command) }
  })
}

test "whatever else is in the folder, an upgrade waits for the application just if it has work to do"
    with scenarios {
  version = each(1, 4)
  name = each(
    "readme",
    "people",
    "photos/2.png",
    "current.next",
    "versions/2/files/a",
    "versions/2-seen.json",
    "versions/2-discarded/files/a",
    "versions/2-spared.1/files/a",
    "versions/2-written-late.1/files/a",
  )
  with_folder_at(version, () => {
    write_file("d/{name}", "")
    expect_to_wait_only_for_work("upgrade d s --to {each(version, 4)} {each("", "--init")}")
  })
}

test "an upgrade doesn't wait for the application to refuse a folder that's past its target"
    with scenarios {
  with_folder_at(4, () => {
    expect_to_wait_only_for_work("upgrade d s --to 3")
    write_file("s", steps_text([]))
    expect_to_wait_only_for_work("upgrade d s")
  })
}

test "a rollback waits for the application" with scenarios {
  with_folder_at(4, () => {
    before = tree("d")
    expect run_beside_application("rollback d s --to 3 --wait 5ms").exit_code == 4
    expect tree("d") == before
  })
}
