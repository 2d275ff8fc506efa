// These tests, and those in scenarios/, run the real main on a simulated machine.
import file_details
import io
import json
import server/scenarios { CommandResult, check_all_or_nothing, main_host, run_command, write_file }
import ./helpers { lines_of, steps_text, with_keys }
import ./lives { Event, Folder, Life }
import ./model { Model, Row }
import ./scenarios/fixtures {
  changes, commands_with_steps, default_of_one, example_steps, example_upgrade,
  expect_to_survive_faults, known_steps, newer_people, records_at, steps_of, trial_lines, undropped,
  whole_version, with_example, with_folder, with_folder_at, with_lossy_steps, with_newer_records,
  with_plain_folder,
}
import ./scenarios/machine {
  add_record, below, contents, expect_no_leftovers, expect_output, expect_refusal, names_in,
  on_disk, pause_at_each_operation, point_marker_at, selected_version, sorted_fields, tree,
}

// Runs a test's commands on a machine that has these files.
pub fn with_files(files: [(Str, [u8])], scene: fn()) {
  scenarios.run(main, autostart: false, files: files, scene)
}

test "status lists the steps that remain" with scenarios {
  with_folder(() => {
    expect run_command("status d s") == CommandResult {
      stdout: "at version 1 of 4, 3 steps remain\n"
        + "remains: step 2 (step 2): reversible\n"
        + "remains: step 3 (step 3): discards information\n"
        + "remains: step 4 (step 4): reversible if the records allow\n",
    }
  })
}

test "a newer folder is refused, and even its leftovers stay" with scenarios {
  with_folder(() => {
    write_file("d/versions/5/files/people", "some future format")
    point_marker_at("versions/5/files")
    on_disk(() => file_details.make_hard_link("d/versions/1/files/people", "d/people"))
    expect_refusal(each(commands_with_steps), 3, "d is at version 5, but the steps only go up to 4")

    before = tree("d")
    expect run_command("init d") == CommandResult { stdout: "at version 5\n" }
    expect tree("d") == before
  })
}

test "a marker that's missing or leads nowhere is refused" with scenarios {
  with_folder(() => {
    command = each(commands_with_steps)
    point_marker_at("versions/2/files")
    expect_refusal(command, 5, "no such file or folder")
    expect_refusal("init d", 5, "no such file or folder")
    point_marker_at("versions/1")
    expect_refusal(command, 5, "isn't a link to versions/N/files")
    on_disk(() => io.remove("d/current"))
    is_adopting = command.contains("--init")
    expect_refusal(command, 5, if is_adopting { "is in the way" } else { "has no version marker" })
  })
}

test "a steps file that's wrong or missing is refused" with scenarios {
  with_folder(() => {
    command = each(commands_with_steps)
    write_file("s", steps_text([`{"op":"copy"}`]))
    expect_refusal(command, 2, "steps[0].changes[0].op")
    on_disk(() => io.remove("s"))
    expect_refusal(command, 2, "s: no such file or folder")
  })
}

test "an upgrade tries every step, and then commits each" with scenarios {
  with_folder(() => {
    expect run_command("upgrade d s") == CommandResult {
      stdout: trial_lines
        + "committed version 2 of 4, 2 steps remain\n"
        + "committed version 3 of 4, 1 step remains\n"
        + "committed version 4 of 4, up to date\n",
    }

    expect run_command("upgrade d s") == CommandResult { stdout: "at version 4 of 4, up to date\n" }
    expect whole_version() == 4
    expect_no_leftovers(4)
  })
}

test "an upgrade stops where it's told to" with scenarios {
  with_folder(() => {
    expect run_command("upgrade d s --to 3").exit_code == 0 and whole_version() == 3
    expect run_command("status d s").stdout
      == "at version 3 of 4, 1 step remains\n"
        + "applied: step 2 (step 2): lost nothing\n"
        + "applied: step 3 (step 3): the previous files are kept\n"
        + "remains: step 4 (step 4): reversible if the records allow\n"
    expect_refusal("upgrade d s --to {each(2, 5)}", 2, "--to has to be from 3 to 4")
  })
}

test "an upgrade's dry run changes nothing" with scenarios {
  with_folder(() => {
    before = tree("d")
    expect run_command("upgrade d s --dry-run") == CommandResult { stdout: trial_lines }
    expect tree("d") == before
  })
}

test "records that don't fit the last step stop the first" with scenarios {
  with_folder(() => {
    write_file("d/versions/1/files/people", lines_of(`{"id":1} {"mail":"b@x"}`))
    expect_refusal(
      "upgrade d s",
      1,
      `step 4 (step 4) doesn't fit people line 2: the key "id" is missing`,
    )
  })
}

test "a step that was edited after it was applied is refused" with scenarios {
  with_folder_at(each(3, 4), () => {
    (version, field) = each((2, "given"), (3, "fax"))
    write_file("s", known_steps().replace(field, "pager"))
    expect_refusal(
      each(commands_with_steps),
      2,
      "step {version} isn't the one that was applied to d",
    )
  })
}

test "a step's description can be edited at any time" with scenarios {
  with_folder_at(4, () => {
    write_file("s", known_steps().replace("step 3", "no faxes"))
    expect run_command("rollback d s --to 1").exit_code == 0 and whole_version() == 1
  })
}

test "a history that's damaged, or is another version's, is refused" with scenarios {
  with_folder_at(2, () => {
    earlier = contents("d/versions/2/history.json") else panic("version 2 has a history")
    expect run_command("upgrade d s --to 3").exit_code == 0
    on_disk(() => io.save("d/versions/3/history.json", each(earlier[..], earlier[..20], "")))
    expect_refusal(each(commands_with_steps), 5, "d/versions/3/history.json")
  })
}

test "a history that leaves out the files that a step kept is refused" with scenarios {
  with_lossy_steps(1, () => {
    path: Path = "d/versions/2/history.json"
    saved = json.parse(contents(path) else "").at("receipts").item(0).at("fingerprint").json()
    damaged = `{"receipts":[{"fingerprint":` + saved + each("", `,"kept":[]`) + "}]}"
    on_disk(() => io.save(path, damaged))
    expect_refusal("rollback d s --to 1", 5, "doesn't list the files that step 2 kept")
  })
}

// Users' folders hold hashes like these, so the way that they're worked out can't change. They're
// the SHA-256 of the changes, and of a's lines, as compact JSON with sorted names.
const first_history = """
  \{"receipts": [\{
    "fingerprint": "8222951b896c3bfbe67dd34536ff8b3cae29362f2ff891a29994b5eb547eccec",
    "kept": [
      \{"name": "a",
        "before": "3e2f2b03147a9850eeee0106ec83695b0004370e016a805f10ec06d961558bfa",
        "after": "51bc513113548e062ada62b03efea153cae2abdf46b051c551c3e62a4dfb88cf"},
      \{"name": "b", "before": null, "after": null}]}]}
  """

const first_changes = `{"op":"drop","file":"a","field":"x"},{"op":"drop","file":"b","field":"x"}`
const first_kept = `{"x": 2, "id": 1}`

// Runs a test's commands on a folder that the first release took through one step, with this
// history. Its file a has these records.
fn with_first_release_folder(history: Str, step: Str, records: Str, scene: fn()) {
  known = steps_text([step])
  files: [(Str, [u8])] = [
    ("d/versions/2/history.json", history),
    ("d/versions/2/files/a", records),
    ("s", known),
  ]
  with_files(files, () => {
    point_marker_at("versions/2/files")
    scene()
  })
}

test "a folder that the first release upgraded can be rolled back" with scenarios {
  with_first_release_folder(first_history, first_changes, `{"id":1}`, () => {
    write_file("d/versions/2/kept/1/a", first_kept)
    expect run_command("rollback d s --to 1").exit_code == 0
    expect names_in("d/current") == "a" and contents("d/current/a") == first_kept
  })
}

test "a step can't name a folder or a link" with scenarios {
  with_folder(() => {
    on_disk(() => file_details.make_symlink("people", "d/versions/1/files/alias"))
    name = each("photos", "alias")
    write_file("s", steps_text([changes[1].replace("people", name)]))
    expect_refusal("upgrade d s", 5, "d/versions/1/files/{name}: ")
  })
}

test "files keep their permissions, and moved or kept records stay as private" with scenarios {
  with_folder(() => {
    on_disk(() => {
      file_details.chmod("d/current/people", 0o600)
      file_details.chown("d/current/people", 1000, 1000)
      file_details.chmod("d/current/photos", 0o555)
      file_details.chmod("d/versions/1/files", 0o750)
    })

    expect run_command("upgrade d s").exit_code == 0
    listing = tree("d/versions/4")
    for start in [
      "files 750",
      "files/people 600 1000",
      "files/contacts 600 1000",
      "files/photos 555",
      "kept 750",
      "kept/2/people 600 1000",
      "history.json 644",
    ] {
      expect listing.lines().any(line => line.starts_with(start))
    }

    expect_no_leftovers(4)
  })
}

test "whoever may read the folder may read its history, and only its owner may change it"
    with scenarios {
  with_folder(() => {
    (mode, expected) = each((0o1777, "644"), (0o3770, "640"), (0o700, "600"))
    on_disk(() => file_details.chmod("d", mode))
    expect run_command("upgrade d s --to 2").exit_code == 0
    expect tree("d/versions/2").contains("history.json {expected}")
  })
}

test "whatever fails during an upgrade, a whole version is selected, and a second run finishes"
    with scenarios {
  set_time_limit(120s)
  with_folder(() => expect_to_survive_faults("upgrade d s", 4))
}

test "a step is all or nothing, even if the run that recovers fails too" with scenarios {
  set_time_limit(120s)
  with_folder_at(2, () => {
    check_all_or_nothing("upgrade d s --to 3", reads: ["upgrade d s --dry-run"])
  })
}

test "a rollback gives back each earlier version, which can be upgraded again" with scenarios {
  with_folder_at(4, () => {
    target = each(1..=4)
    expect run_command("rollback d s --to {target}").exit_code == 0 and whole_version() == target
    expect_no_leftovers(target)
    expect_refusal("rollback d s --to {target + 1}", 2, "--to has to be from 1 to {target}")
    expect run_command("upgrade d s").exit_code == 0 and whole_version() == 4
  })
}

test "a rollback's dry run changes nothing" with scenarios {
  with_folder_at(4, () => {
    before = tree("d")
    expect run_command("rollback d s --to 2 --dry-run") == CommandResult {
      stdout: "at version 4 of 4, up to date\n"
        + "tried undoing step 4 (step 4): loses nothing\n"
        + "tried undoing step 3 (step 3): loses nothing\n",
    }

    expect tree("d") == before
  })
}

test "what was written since is carried back through a step that lost nothing" with scenarios {
  with_folder_at(4, () => {
    add_record("d/current/contacts", `{"id":2,"mail":"c@x","ok":false}`)
    expect run_command("rollback d s --to 3").exit_code == 0
    expect contents("d/current/people")?.ends_with(`{"id":2,"given":"Cher","mail":"c@x"}` + "\n")
      == true
  })
}

test "a default is undone alike, however the application has spelled it since" with scenarios {
  with_folder(() => {
    original = lines_of(each(`{"id":1,"x":1.0} {"id":2}`, `{"id":1} {"id":2}`))
    write_file("d/versions/1/files/a", original)
    write_file("s", steps_text([default_of_one]))
    expect run_command("upgrade d s").exit_code == 0

    saved = lines_of(`{"id":1,"x":N} {"id":2,"x":N}`).replace("N", each("1", "1.0"))
    on_disk(() => io.save("d/current/a", saved))
    expect run_command("rollback d s --to 1").exit_code == 0
    expect sorted_fields(contents("d/current/a") else "") == sorted_fields(original)
  })
}

test "a default that the first release filled in is still undone by its spelling" with scenarios {
  fingerprint = "9432d883a7fbd33a7e9d3f6ff862886cec65124020c549172d7d0a5ee50139ed"
  saved = `{"receipts":[{"fingerprint":"HASH"}]}`.replace("HASH", fingerprint)
  with_first_release_folder(saved, default_of_one, lines_of(`{"x":1.0} {"x":1}`), () => {
    expect run_command("rollback d s --to 1").exit_code == 0
    expect contents("d/current/a") == lines_of(`{"x":1.0} {}`)
  })
}

test "files that a step doesn't name keep what was written since" with scenarios {
  with_folder_at(4, () => {
    on_disk(() => io.save("d/current/photos/1.png", "retouched"))
    expect run_command("rollback d s --to 1").exit_code == 0
    expect contents("d/current/photos/1.png") == "retouched"
  })
}

test "a rollback that would lose what was written since is refused" with scenarios {
  with_folder_at(4, () => {
    add_record("d/current/people", `{"id":3,"given":"Bo"}`)
    expect_refusal(
      "rollback d s --to 1",
      1,
      "(step 3) would lose what was written since, in people",
    )
    add_record("d/current/contacts", `{"id":3,"mail":"b@x","ok":true}`)
    expect_refusal(
      "rollback d s --to 3",
      1,
      "would lose what was written since, in contacts line 2",
    )
  })
}

test "kept files that were changed or removed aren't restored" with scenarios {
  with_folder_at(4, () => {
    kept: Path = "d/versions/4/kept/2/people"
    if each(true, false) { add_record(kept, "\{}") } else { on_disk(() => io.remove(kept)) }
    expect_refusal("rollback d s --to 1", 5, "kept/2/people has been changed or removed")
  })
}

test "whatever fails during a rollback, a whole version is selected, and a second run finishes"
    with scenarios {
  set_time_limit(120s)
  with_folder_at(4, () => expect_to_survive_faults("rollback d s --to 1", 1))
}

// That rollback has more faults than a simulation tries, so each of its steps gets one of its own.
test "undoing any one step survives every fault" with scenarios {
  set_time_limit(120s)
  target = each(1..=3)
  with_folder_at(target + 1, () => {
    expect_to_survive_faults("rollback d s --to {target}", target)
  })
}

test "--set-aside goes back anyway, and keeps the newer files through every later run"
    with scenarios {
  with_folder_at(4, () => {
    var newer = List<Text?>()
    for line in [`{"id":3,"given":"Bo"}`, `{"id":4,"given":"Di"}`] {
      add_record("d/current/people", line)
      expect run_command("rollback d s --to 3").exit_code == 0
      newer.push(contents("d/current/people"))
      expect run_command("rollback d s --to 1 --set-aside").exit_code == 0 and whole_version() == 1
      expect run_command("upgrade d s").exit_code == 0
    }

    expect contents("d/versions/4/set-aside/version-3.1/people") == newer[0]
    expect contents("d/versions/4/set-aside/version-3.2/people") == newer[1]
    expect run_command("status d s").stdout
      .ends_with("set aside: d/versions/4/set-aside/version-3.2\n")
  })
}

test "--set-aside carries back what it can through a step that lost nothing" with scenarios {
  with_folder_at(4, () => {
    add_record("d/current/contacts", `{"id":2,"mail":"c@x","ok":true}`)
    newer = contents("d/current/contacts")
    expect run_command("rollback d s --to 3 --set-aside").stdout
      .ends_with("set aside: d/versions/3/set-aside/version-4.1\n")
    expect contents("d/current/people")?.contains("c@x") == true
    expect contents("d/versions/3/set-aside/version-4.1/contacts") == newer
  })
}

test "whatever fails, a damaged file is either still selected or set aside" with scenarios {
  set_time_limit(120s)
  with_folder_at(3, () => {
    on_disk(() => io.save("d/current/people", "damaged"))
    simulate(() => { _ = run_command("rollback d s --to 2 --set-aside") })
    expect run_command("rollback d s --to 2 --set-aside").exit_code == 0 and whole_version() == 2
    expect names_in("d/versions/2/set-aside") == "version-3.1"
    expect contents("d/versions/2/set-aside/version-3.1/people") == "damaged"
  })
}

test "a private folder's files are never exposed while a version is built" with scenarios {
  set_time_limit(120s)
  with_folder(() => {
    on_disk(() => file_details.chmod("d/current/photos", 0o700))
    (outcome, listing) = pause_at_each_operation("upgrade d s --to 2", _ => tree("d/versions"))
    expect outcome.exit_code == 0
    for line in (listing else "").lines() {
      if line.contains("/photos ") { expect line.contains("/photos 700 ") }
    }
  })
}

// Expects the files of `version`, and the kept files of just the versions before it.
fn expect_undropped(version: Int, count: Int) {
  for file in ["a", "b"] {
    expect contents("d/current/{file}") == undropped(file, version, count)
    for earlier in 1..=count {
      expect contents("d/versions/{version}/kept/{earlier}/{file}")
        == if earlier < version { some(undropped(file, earlier, count)) } else { none }
    }
  }
}

test "a write to any file that a step kept stops its rollback, or is set aside" with scenarios {
  with_lossy_steps(1, () => {
    name = each("a", "b")
    file: Path = "d/current/{name}"
    if each(true, false) { add_record(file, `{"new":1}`) } else { on_disk(() => io.remove(file)) }
    newer = (contents("d/current/a"), contents("d/current/b"))
    expect_refusal("rollback d s --to 1", 1, "would lose what was written since, in {name}.")

    expect run_command("rollback d s --to 1 --set-aside").exit_code == 0
    expect_undropped(1, 1)
    aside: Path = "d/versions/1/set-aside/version-2.1"
    expect (contents("{aside}/a"), contents("{aside}/b")) == newer
  })
}

test "a write through a record file's other name changes nothing that's kept or set aside"
    with scenarios {
  with_folder_at(2, () => {
    on_disk(() => file_details.make_hard_link("d/current/people", "d/current/older"))
    expect run_command("upgrade d s --to 3").exit_code == 0
    add_record("d/current/older", `{"id":3}`)

    add_record("d/current/people", `{"id":4}`)
    newer = contents("d/current/people")
    on_disk(() => file_details.make_hard_link("d/current/people", "d/current/newer"))
    expect run_command("rollback d s --to 2 --set-aside").exit_code == 0 and whole_version() == 2
    add_record("d/current/newer", `{"id":5}`)
    expect contents("d/versions/2/set-aside/version-3.1/people") == newer
  })
}

test "undoing a step leaves the files that earlier steps kept" with scenarios {
  with_lossy_steps(12, () => {
    for version in reverse 1..13 {
      expect run_command("rollback d s --to {version}").exit_code == 0
      expect_undropped(version, 12)
    }
  })
}

test "whatever fails while kept files are restored, an earlier step's are safe" with scenarios {
  set_time_limit(120s)
  with_lossy_steps(2, () => {
    simulate(() => { _ = run_command("rollback d s --to 2") })
    expect run_command("rollback d s --to 2").exit_code == 0
    scenarios.power_loss()
    expect_undropped(2, 2)
  })
}

test "a restored file has the permissions of the one that it replaces, or else its own"
    with scenarios {
  with_lossy_steps(1, () => {
    on_disk(() => {
      file_details.chmod("d/current/a", 0o600)
      file_details.chmod("d/versions/2/kept/1/b", 0o640)
      io.remove("d/current/b")
    })

    expect run_command("rollback d s --to 1 --set-aside").exit_code == 0
    expect tree("d/current/") == "a 600 0 {undropped("a", 1, 1)}\nb 640 0 {undropped("b", 1, 1)}"
  })
}

// Takes a real folder through a drawn life, and compares it with the model's after each event.
fn expect_life(life: Life) {
  known = steps_of(life)
  with_files([("d/note", ""), ("s", known)], () => {
    for file, rows in life.start { write_file("d/{file}", model.text_of(rows)) }
    expect run_command("init d").exit_code == 0

    var expected = Folder { files: life.start, keys: life.keys }
    for event in life.events {
      outcomes = expected.live_through(event, life.steps)
      act(event, expected, outcomes)
      expect_folder(expected)
    }
  })
}

fn act(event: Event, after: Folder, outcomes: [lives.Outcome]) {
  match event {
    :write(write) => save_rows(write.file(), after.files, model.text_of)
    :respell(file) => save_rows(file, after.files, respelled)
    :note(text) => on_disk(() => io.save("d/current/note", text))
    :upgrade(to, is_dry_run) => expect_command("upgrade d s --to {to}", is_dry_run, outcomes, after)
    :rollback(to, is_dry_run, may_set_aside, may_merge) => {
      var command = "rollback d s --to {to}"
      if may_set_aside { command.add(" --set-aside") }
      if may_merge { command.add(" --merge") }
      expect_command(command, is_dry_run, outcomes, after)
    }
  }
}

// The file is written in place, which would show if it still shared its bytes with a kept one.
fn save_rows(file: model.File, files: Model, spell: fn([Row]) -> Text) {
  path: Path = "d/current/{file.name}"
  rows = files.get(file) else return on_disk(() => io.remove(path))
  text = spell(rows)
  on_disk(() => {
    opened = io.open_to_write(path)
    opened.resize(0)
    opened.add(text)
  })
}

fn respelled(rows: [Row]) -> Text {
  reversed =
    rows.map(row => Map.of_pairs(row.map((name, value) => (copy name, copy value)).reversed()))
  model.text_of(reversed).replace(":1", ":1.0").replace(":", " : ").replace("\n", "\r\n\n")
}

fn expect_command(command: Str, is_dry_run: Bool, outcomes: [lives.Outcome], after: Folder) {
  line = if is_dry_run { "{command} --dry-run" } else { copy command }
  match outcomes {
    [:misfit] => expect_refusal(line, 1, "doesn't fit")
    [:would_lose] => expect_refusal(line, 1, "would lose what was written since")
    [:unmerged] => expect_refusal(line, 1, "migrate: undoing step")
    [:no_key] => expect_refusal(line, 2, "without a key")
    [:bad_key] => expect_refusal(line, 1, "of its original result")
    else => {
      before = tree("d")
      outcome = run_command(line)
      expect outcome.exit_code == 0 and outcome.stdout.count("committed") == outcomes.size
      if is_dry_run { expect tree("d") == before }
      expect_left_out(outcome.stdout, after)
      expect_merged(outcome.stdout, is_dry_run, after)
      warnings = after.missing.map(((step, file)) => {
        "migrate: step {step} (step {step}) names {file}, which doesn't exist\n"
      })

      expect outcome.stderr == warnings.join("")
    }
  }
}

fn expect_merged(stdout: Str, is_dry_run: Bool, after: Folder) {
  expect stdout.count("merged: ") == after.merged.values().sum(tallies => tallies.size)
  lines = stdout.lines().filter(line => not line.starts_with("left out: "))
  for version, tallies in after.merged {
    landmark = if is_dry_run {
      "tried undoing step {version + 1} "
    } else {
      "committed version {version} "
    }

    at = lines.find_where(line => line.starts_with(landmark)) else panic("no line says {landmark}")
    start = if is_dry_run { at + 1 } else { at - tallies.size }
    expect lines[start..start + tallies.size].join("\n") == tallies.join("\n")
  }
}

// Expects each commit to come just after the numbers that its left-out rows have in their copies.
fn expect_left_out(stdout: Str, after: Folder) {
  expect stdout.count("left out: ") == after.left_out.size
  for version, rows in after.left_out.group_by(row => row.version) {
    lines = rows.map(row => {
      path: Path = "d/versions/{after.version}/set-aside/{row.label}/{row.file.name}"
      var numbers = List<Int>()
      for index, line in (contents(path) else "").lines() {
        if not line.is_blank() { numbers.push(index + 1) }
      }

      "left out: {row.file} line {numbers[row.position]}\n"
    })

    expect stdout.contains(lines.join("") + "committed version {version} ")
  }
}

fn expect_folder(expected: Folder) {
  root: Path = "d/versions/{expected.version}"
  expect_no_leftovers(expected.version)
  expect contents("d/current/note") == expected.note

  var wanted = Map<Text, List<Row>>()
  for file, rows in expected.files { wanted["files/{file}"] = rows }
  for version, kept in expected.kept {
    for file, rows in kept.before { wanted["kept/{version}/{file}"] = rows }
  }

  for label, files in expected.set_aside {
    for file, rows in files { wanted["set-aside/{label}/{file}"] = rows }
  }

  expect main_host().run_function(() => records_below(root) catch e { panic("{e}") }) == wanted
}

fn records_below(root: Path) -> Map<Text, List<Row>> {
  folder = io.Folder.open_to_read(root)
  entries = folder.walk("", _ => true).filter(entry => {
    entry.stat.kind == :file and entry.name is not "history.json" | "files/note"
  })

  Map.of(entries, entry => (copy entry.name, model.rows_in(folder.read(entry.name).utf8_lossy())))
}

test "each fixed life leaves the files that the model says" with scenarios {
  set_time_limit(120s)
  run_as_written()  // The next test is also run with damaged files.
  expect_life(lives.draw(u64(each(0..lives.fixed_lives))))
}

test "any drawn life leaves the files that the model says" (seed: u64) with scenarios {
  set_time_limit(120s)
  expect_life(lives.draw(seed))
}

test "each fixed life with merges leaves the files that the model says" with scenarios {
  set_time_limit(120s)
  run_as_written()
  expect_life(lives.draw_merging(u64(each(0..lives.fixed_lives))))
}

test "any drawn life with merges leaves the files that the model says" (seed: u64) with scenarios {
  set_time_limit(120s)
  expect_life(lives.draw_merging(seed))
}

test "each fixed life whose moves use each other's fields leaves the files that the model says"
    with scenarios {
  set_time_limit(120s)
  run_as_written()
  expect_life(lives.draw_entangled(u64(each(0..3 * lives.fixed_lives))))
}

test "any drawn life whose moves use each other's fields leaves the files that the model says" (
  seed: u64,
) with scenarios {
  set_time_limit(120s)
  expect_life(lives.draw_entangled(seed))
}

test "whatever fails, an ordinary user's read-only folders are carried and cleared away"
    with scenarios {
  set_time_limit(120s)
  with_plain_folder(() => {
    on_disk(() => {
      for name in ["d", "d/people", "d/photos", "d/photos/1.png"] {
        file_details.chown(below(".", name), 1000, 1000)
      }

      file_details.chmod("d/photos", 0o555)
    })

    main_host().edit_disk(disk => { (disk.user, disk.group) = (1000, 1000) })
    expect run_command("init d").exit_code == 0 and run_command("upgrade d s --to 2").exit_code == 0
    on_disk(() => file_details.chmod("d/versions/2/files", 0o555))
    expect_to_survive_faults("upgrade d s --to 3", 3)
    expect tree("d/versions/3").contains("files/photos 555 1000")
  })
}

test "--set-aside leaves out a torn line, which stops anything else" with scenarios {
  with_folder_at(4, () => {
    torn = (contents("d/current/people") else "") + `{"id":4,"giv`
    on_disk(() => io.save("d/current/people", torn))
    expect_refusal("rollback d s --to 2", 1, "doesn't fit people line 3")

    tried = "at version 4 of 4, up to date\n"
      + "tried undoing step 4 (step 4): can't carry people line 3 back, so it sets the newer files aside\n"
      + "tried undoing step 3 (step 3): loses nothing\n"
    expect run_command("rollback d s --to 2 --set-aside --dry-run")
      == CommandResult { stdout: tried }
    expect run_command("rollback d s --to 2 --set-aside") == CommandResult {
      stdout: tried
        + "left out: people line 3\n"
        + "committed version 3 of 4, 1 step remains\n"
        + "committed version 2 of 4, 2 steps remain\n"
        + "set aside: d/versions/2/set-aside/version-4.1\n",
    }

    expect whole_version() == 2 and contents("d/versions/2/set-aside/version-4.1/people") == torn
    add_record("d/current/people", `{"id":4,"giv`)
    expect_refusal("upgrade d s", 1, "doesn't fit people line 3")
  })
}

test "whatever fails, a line is only left out once it's set aside and the user is told"
    with scenarios {
  set_time_limit(120s)
  with_folder_at(2, () => {
    add_record("d/current/people", "torn")
    newer = contents("d/current/people")
    first = simulate(() => run_command("rollback d s --to 1 --set-aside"))
    second = run_command("rollback d s --to 1 --set-aside")
    expect (first.stdout + second.stdout).contains("left out: people line 3\n")
    expect second.stdout.ends_with("set aside: d/versions/1/set-aside/version-2.1\n")
    expect whole_version() == 1 and contents("d/versions/1/set-aside/version-2.1/people") == newer
  })
}

// Makes the file people private, and adds an empty file contacts that everyone may read.
fn open_contacts() {
  on_disk(() => {
    io.save("d/current/contacts", "")
    file_details.chmod("d/current/contacts", 0o644)
    file_details.chmod("d/current/people", 0o600)
  })
}

test "a move from a private file to a public one is refused" with scenarios {
  with_folder_at(each(1, 3), () => {
    open_contacts()
    expect_refusal("upgrade d s {each("", "--dry-run")}", 1, "from people to contacts")
  })
}

test "a move that carries nothing goes ahead, and so does a rollback" with scenarios {
  with_folder_at(4, () => {
    on_disk(() => file_details.chmod("d/current/{each("people", "contacts")}", 0o600))
    expect run_command("rollback d s --to 3").exit_code == 0 and whole_version() == 3
    on_disk(() => io.save("d/current/people", `{"id":1}`))
    open_contacts()
    expect run_command("upgrade d s").exit_code == 0
  })
}

test "a value is followed through a file that the run makes, and into a record that's there"
    with scenarios {
  with_folder(() => {
    open_contacts()
    add_record("d/current/contacts", `{"id":1}`)
    hop = `{"op":"move","file":"people","fields":["mail"],"key":"id","to_file":"between"}`
    onward = changes[2].replace("people", "between")
    write_file("s", each(steps_text([hop, onward]), steps_text(["{hop},{onward}"])))
    expect_refusal("upgrade d s", 1, "from between to contacts")
  })
}

test "a step that names a missing file warns once, and goes ahead" with scenarios {
  with_folder(() => {
    typos = changes.map(list => list.replace("people", "poeple"))
    write_file("s", steps_text([[typos[0], changes[1], typos[1]].join(","), ""]))
    outcome = run_command("upgrade d s {each("", "--to 2", "--dry-run")}")
    expect outcome.exit_code == 0
    expect outcome.stderr == "migrate: step 2 (step 2) names poeple, which doesn't exist\n"
  })
}

test "the example goes through a crash, a late write and a misspelled step" with scenarios {
  with_example(() => {
    expect_output("init d", ["at version 1"])
    expect_output("upgrade d steps.json", example_upgrade)

    write_file(
      "d/versions/4/files/people.jsonl",
      [
        `{"id":1,"given":"Ada","family":"Lovelace","language":"en"}`,
        `{"id":2,"language":"fr","given":"Émilie","family":"du Châtelet"}`,
        `{"id":3,"given":"Hypatia","language":"en"}`,
        `{"id":4,"giv`,
      ].join("\n"),
    )
    expect_output(
      "rollback d steps.json --to 1",
      ["at version 4 of 4, up to date"],
      exit_code: 1,
      stderr: "migrate: undoing step 4 (keep contacts apart) doesn't fit people.jsonl line 4: must be JSON, but ends too soon\n",
    )
    expect_output("rollback d steps.json --to 1 --set-aside", [
      "at version 4 of 4, up to date",
      "tried undoing step 4 (keep contacts apart): can't carry people.jsonl line 4 back, so it sets the newer files aside",
      "tried undoing step 3 (forget fax numbers): loses nothing",
      "tried undoing step 2 (split names): loses nothing",
      "left out: people.jsonl line 4",
      "committed version 3 of 4, 1 step remains",
      "committed version 2 of 4, 2 steps remain",
      "committed version 1 of 4, 3 steps remain",
      "set aside: d/versions/1/set-aside/version-4.1",
    ])

    write_file("d/versions/2-written-late.1/files/people.jsonl", `{"id":9,"given":"Late"}`)
    expect_output("status d steps.json", [
      "at version 1 of 4, 3 steps remain",
      "remains: step 2 (split names): reversible",
      "remains: step 3 (forget fax numbers): discards information",
      "remains: step 4 (keep contacts apart): reversible if the records allow",
      "set aside: d/versions/1/set-aside/version-4.1",
      "written late: d/versions/2-written-late.1",
    ])

    write_file(
      "typo.json",
      `{"steps":[{"version":2,"about":"rename mail","changes":[{"op":"rename","file":"poeple.jsonl","field":"mail","to":"email"}]}]}`,
    )
    expect_output(
      "upgrade d typo.json --dry-run",
      [
        "at version 1 of 2, 1 step remains",
        "tried step 2 (rename mail) on 0 records: loses nothing",
      ],
      stderr: "migrate: step 2 (rename mail) names poeple.jsonl, which doesn't exist\n",
    )
    expect_output("upgrade d steps.json --to 2", [
      "at version 1 of 4, 3 steps remain",
      "committed version 2 of 4, 2 steps remain",
    ])

    write_file(
      "d/versions/2/files/people.jsonl",
      [
        `{"id":1,"fax":"555 0101","email":"ada@example.org","given":"Ada","family":"Lovelace"}`,
        `{"id":4,"given":"A","name":"B"}`,
        "",
        `{"id":2,"language":"fr","email":"emilie@example.org","given":"Émilie","family":"du Châtelet"}`,
        `{"id":5,"given":7}`,
        `{"id":3,"given":"Hypatia"}`,
        "",
      ].join("\n"),
    )
    expect_output("rollback d steps.json --to 1 --set-aside", [
      "at version 2 of 4, 2 steps remain",
      "left out: people.jsonl line 2",
      "left out: people.jsonl line 5",
      "committed version 1 of 4, 3 steps remain",
      "set aside: d/versions/1/set-aside/version-2.1",
      "set aside: d/versions/1/set-aside/version-4.1",
    ])
  })
}

test "the example's newer records are merged with its fax numbers" with scenarios {
  with_example(() => {
    write_file("keyless.json", example_steps.replace(`"keys": {"people.jsonl": "id"},`, ""))
    expect_output("init d", ["at version 1"])
    expect run_command("upgrade d keyless.json").exit_code == 0
    kept = contents("d/versions/4/kept/2/people.jsonl")
    write_file(
      "d/versions/4/files/people.jsonl",
      [
        `{"id":3,"given":"Hypatia","language":"en"}`,
        `{"id":1,"given":"Ada","family":"King","language":"en"}`,
        `{"id":4,"given":"Grace","family":"Hopper","language":"en"}`,
        "",
      ].join("\n"),
    )
    write_file(
      "d/versions/4/files/contacts.jsonl",
      [
        `{"person":1,"email":"ada@example.org","verified":false}`,
        `{"person":4,"email":"grace@example.org","verified":false}`,
        "",
      ].join("\n"),
    )

    tried = [
      "at version 4 of 4, up to date",
      "tried undoing step 4 (keep contacts apart): loses nothing",
      "tried undoing step 3 (forget fax numbers): loses nothing",
      "tried undoing step 2 (split names): loses nothing",
    ]
    merged = "merged: people.jsonl: 1 added, 1 changed, 1 deleted"
    expect_output(
      "rollback d keyless.json --to 1 --merge",
      tried[..2],
      exit_code: 2,
      stderr: "migrate: step 3 (forget fax numbers) can't be merged without a key for people.jsonl. Give one in its \"keys\"\n",
    )
    expect_output("rollback d steps.json --to 1 --merge --dry-run", tried[..3] + [merged, tried[3]])
    expect_output(
      "rollback d steps.json --to 1 --merge",
      tried[..] + [
        "committed version 3 of 4, 1 step remains",
        merged,
        "committed version 2 of 4, 2 steps remain",
        "committed version 1 of 4, 3 steps remain",
        "set aside: d/versions/1/set-aside/kept-2.1",
      ],
    )
    expect names_in("d/current") == "people.jsonl"
    expect contents("d/versions/1/set-aside/kept-2.1/people.jsonl") == kept
    expect contents("d/current/people.jsonl")
      == [
        `{"id":3,"name":"Hypatia"}`,
        `{"id":1,"name":"Ada King","mail":"ada@example.org","fax":"555 0101"}`,
        `{"id":4,"name":"Grace Hopper","mail":"grace@example.org"}`,
        "",
      ].join("\n")

    expect_output("upgrade d steps.json --to 3", [
      "at version 1 of 4, 3 steps remain",
      "tried step 2 (split names) on 3 records: loses nothing",
      "tried step 3 (forget fax numbers) on 3 records: can't be undone at people.jsonl line 2, so it keeps the previous files",
      "committed version 2 of 4, 2 steps remain",
      "committed version 3 of 4, 1 step remains",
    ])
    write_file(
      "d/versions/3/files/people.jsonl",
      [
        `{"id":3,"given":"Hypatia","language":"el"}`,
        `{"id":1,"given":"Ada","family":"King","language":"en","email":"ada@example.org"}`,
        `{"id":1,"given":"Twin","language":"en"}`,
        `{"id":4,"given":"Grace","family":"Hopper","language":"en","email":"grace@example.org"}`,
        `{"id":5,"giv`,
      ].join("\n"),
    )
    expect_output(
      "rollback d steps.json --to 2 --merge",
      ["at version 3 of 4, 1 step remains"],
      exit_code: 1,
      stderr: "migrate: undoing step 3 (forget fax numbers) doesn't fit people.jsonl line 3: an earlier record has the same \"id\"\n",
    )
    expect_output("rollback d steps.json --to 2 --merge --set-aside", [
      "at version 3 of 4, 1 step remains",
      "merged: people.jsonl: 0 added, 1 changed, 0 deleted",
      "left out: people.jsonl line 3",
      "left out: people.jsonl line 5",
      "committed version 2 of 4, 2 steps remain",
      "set aside: d/versions/2/set-aside/kept-2.1",
      "set aside: d/versions/2/set-aside/kept-2.2",
      "set aside: d/versions/2/set-aside/version-3.1",
    ])
  })
}

const merged_people = `{"id":3,"given":"Bo"} {"id":1,"given":"Ava","fax":7}`

// Expects the merge to be done or not begun, with the kept file safe either way.
fn expect_whole_merge(newer: Str) {
  version = selected_version()
  (people_now, shelf) = match version {
    3 => (newer, "kept/2")
    else => (merged_people, "set-aside/kept-2.1")
  }

  expect contents("d/current/people") == lines_of(people_now)
  expect contents(below("d/versions", "{version}/{shelf}/people")) == lines_of(records_at(2).0)
}

test "whatever fails during a merge, the kept file is safe, and a second run finishes"
    with scenarios {
  set_time_limit(120s)
  is_torn = each(false, true)
  newer = if is_torn { "{newer_people} torn" } else { newer_people }
  with_newer_records(newer, () => {
    command = "rollback d s --to 2 --merge --set-aside"
    first = simulate(() => run_command(command))
    expect_whole_merge(newer)

    second = run_command(command)
    scenarios.power_loss()
    expect second.exit_code == 0 and selected_version() == 2
    expect_whole_merge(newer)
    expect_no_leftovers(2)

    output = first.stdout + second.stdout
    expect output.contains("merged: people: 1 added, 1 changed, 1 deleted\n")
    expect output.contains("left out: people line 3\n") == is_torn
    expect names_in("d/versions/2/set-aside")
      == if is_torn { "kept-2.1 version-3.1" } else { "kept-2.1" }
    if is_torn {
      expect contents("d/versions/2/set-aside/version-3.1/people") == lines_of(newer)
    }
  })
}

test "kept files that were changed or removed aren't merged" with scenarios {
  with_newer_records(newer_people, () => {
    kept: Path = "d/versions/3/kept/2/people"
    if each(true, false) { add_record(kept, "\{}") } else { on_disk(() => io.remove(kept)) }
    command = "rollback d s --to 2 --merge" + each("", " --set-aside")
    expect_refusal(command, 5, "kept/2/people has been changed or removed")
  })
}

test "a merged file has today's permissions, and the kept one its own" with scenarios {
  with_newer_records(newer_people, () => {
    on_disk(() => {
      file_details.chmod("d/current/people", 0o640)
      file_details.chmod("d/versions/3/kept/2", 0o700)
      file_details.chmod("d/versions/3/kept/2/people", 0o600)
    })

    expect run_command("rollback d s --to 2 --merge").exit_code == 0
    expect tree("d/current/").starts_with("people 640 0 ")
    expect tree("d/versions/2/set-aside")
      == "kept-2.1 700 0 \nkept-2.1/people 600 0 {lines_of(records_at(2).0)}"
  })
}

test "a folder that the first release upgraded can be merged" with scenarios {
  with_first_release_folder(first_history, first_changes, `{"id":1,"y":3}`, () => {
    write_file("d/versions/2/kept/1/a", first_kept)
    write_file("s", with_keys(steps_text([first_changes]), 2, `{"a":"id"}`))
    expect run_command("rollback d s --to 1 --merge").exit_code == 0
    expect contents("d/current/a") == lines_of(`{"id":1,"y":3,"x":2}`)
    expect contents("d/versions/1/set-aside/kept-1.1/a") == first_kept
  })
}

test "a step that moves a field, moves another by it, and then drops it can be merged"
    with scenarios {
  step = [
    `{"op":"move","file":"people.jsonl","fields":["email"],"key":"id","to_file":"contacts.jsonl"}`,
    `{"op":"move","file":"phones.jsonl","fields":["phone"],"key":"email","to_file":"contacts.jsonl"}`,
    `{"op":"drop","file":"contacts.jsonl","field":"email"}`,
  ]
  known = with_keys(steps_text([step.join(",")]), 2, `{"people.jsonl":"id"}`)
  (ada, phones) = (lines_of(`{"id":1,"email":"a@x"}`), lines_of(`{"email":"b@x","phone":"555"}`))
  with_files([("d/people.jsonl", ada), ("d/phones.jsonl", phones), ("s", known)], () => {
    expect_output("upgrade d s --init", [
      "at version 1 of 2, 1 step remains",
      "committed version 2 of 2, up to date",
    ])
    add_record("d/current/people.jsonl", `{"id":2}`)

    merged = "merged: people.jsonl: 1 added, 0 changed, 0 deleted"
    expect_output("rollback d s --to 1 --merge --dry-run", [
      "at version 2 of 2, up to date",
      "tried undoing step 2 (step 2): loses nothing",
      merged,
    ])
    expect_output("rollback d s --to 1 --merge", [
      "at version 2 of 2, up to date",
      merged,
      "committed version 1 of 2, 1 step remains",
      "set aside: d/versions/1/set-aside/kept-1.1",
    ])
    expect names_in("d/current") == "people.jsonl phones.jsonl"
    expect contents("d/current/people.jsonl") == ada + lines_of(`{"id":2}`)
    expect contents("d/current/phones.jsonl") == phones
  })
}
