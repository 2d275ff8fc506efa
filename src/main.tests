// These tests, and those in scenarios/, run the real main on a simulated machine.
import file_details
import io
import json
import server/scenarios { CommandResult, check_all_or_nothing, main_host, run_command, write_file }
import ./helpers { lines_of, steps_text }
import ./lives { Event, Folder, Life }
import ./model { Model, Row }
import ./scenarios/fixtures {
  changes, commands_with_steps, example_upgrade, expect_to_survive_faults, known_steps,
  newer_people, records_at, steps_of, trial_lines, undropped, whole_version, with_example,
  with_folder, with_folder_at, with_lossy_steps, with_newer_records, with_plain_folder,
}
import ./scenarios/machine {
  add_record, below, contents, expect_no_leftovers, expect_output, expect_refusal, on_disk,
  pause_at_each_operation, point_marker_at, tree,
}

// Runs a test's commands on a machine that has these files.
pub fn with_files(files: [(Str, [u8])], scene: fn()) {
  scenarios.run(main, autostart: false, files: files, scene)
}

test "status lists the steps that remain" with scenarios {
  with_folder(() => {
    expect run_command("status d s") == CommandResult {
      stdout: "at version 1 of 4, 3 steps remain\n"
        + "remains: step 2 (step 2): reversible\n"
        + "remains: step 3 (step 3): discards information\n"
        + "remains: step 4 (step 4): reversible if the records allow\n",
    }
  })
}

test "a newer folder is refused, and even its leftovers stay" with scenarios {
  with_folder(() => {
    write_file("d/versions/5/files/people", "some future format")
    point_marker_at("versions/5/files")
    on_disk(() => file_details.make_hard_link("d/versions/1/files/people", "d/people"))
    expect_refusal(each(commands_with_steps), 3, "d is at version 5, but the steps only go up to 4")

    before = tree("d")
    expect run_command("init d") == CommandResult { stdout: "at version 5\n" }
    expect tree("d") == before
  })
}

test "a marker that's missing or leads nowhere is refused" with scenarios {
  with_folder(() => {
    command = each(commands_with_steps)
    point_marker_at("versions/2/files")
    expect_refusal(command, 5, "no such file or folder")
    expect_refusal("init d", 5, "no such file or folder")
    point_marker_at("versions/1")
    expect_refusal(command, 5, "isn't a link to versions/N/files")
    on_disk(() => io.remove("d/current"))
    is_adopting = command.contains("--init")
    expect_refusal(command, 5, if is_adopting { "is in the way" } else { "has no version marker" })
  })
}

test "a steps file that's wrong or missing is refused" with scenarios {
  with_folder(() => {
    command = each(commands_with_steps)
    write_file("s", steps_text([`{"op":"copy"}`]))
    expect_refusal(command, 2, "steps[0].changes[0].op")
    on_disk(() => io.remove("s"))
    expect_refusal(command, 2, "s: no such file or folder")
  })
}

test "an upgrade tries every step, and then commits each" with scenarios {
  with_folder(() => {
    expect run_command("upgrade d s") == CommandResult {
      stdout: trial_lines
        + "committed version 2 of 4, 2 steps remain\n"
        + "committed version 3 of 4, 1 step remains\n"
        + "committed version 4 of 4, up to date\n",
    }

    expect run_command("upgrade d s") == CommandResult { stdout: "at version 4 of 4, up to date\n" }
    expect whole_version() == 4
    expect_no_leftovers(4)
  })
}

test "an upgrade stops where it's told to" with scenarios {
  with_folder(() => {
    expect run_command("upgrade d s --to 3").exit_code == 0 and whole_version() == 3
    expect run_command("status d s").stdout
      == "at version 3 of 4, 1 step remains\n"
        + "applied: step 2 (step 2): lost nothing\n"
        + "applied: step 3 (step 3): the previous files are kept\n"
        + "remains: step 4 (step 4): reversible if the records allow\n"
    expect_refusal("upgrade d s --to {each(2, 5)}", 2, "--to has to be from 3 to 4")
  })
}

test "an upgrade's dry run changes nothing" with scenarios {
  with_folder(() => {
    before = tree("d")
    expect run_command("upgrade d s --dry-run") == CommandResult { stdout: trial_lines }
    expect tree("d") == before
  })
}

test "records that don't fit the last step stop the first" with scenarios {
  with_folder(() => {
    write_file("d/versions/1/files/people", lines_of(`{"id":1} {"mail":"b@x"}`))
    expect_refusal(
      "upgrade d s",
      1,
      `step 4 (step 4) doesn't fit people line 2: the key "id" is missing`,
    )
  })
}

test "a step that was edited after it was applied is refused" with scenarios {
  with_folder_at(each(3, 4), () => {
    (version, field) = each((2, "given"), (3, "fax"))
    write_file("s", known_steps().replace(field, "pager"))
    expect_refusal(
      each(commands_with_steps),
      2,
      "step {version} isn't the one that was applied to d",
    )
  })
}

test "a step's description can be edited at any time" with scenarios {
  with_folder_at(4, () => {
    write_file("s", known_steps().replace("step 3", "no faxes"))
    expect run_command("rollback d s --to 1").exit_code == 0 and whole_version() == 1
  })
}

test "a history that's damaged, or is another version's, is refused" with scenarios {
  with_folder_at(2, () => {
    earlier = contents("d/versions/2/history.json") else panic("version 2 has a history")
    expect run_command("upgrade d s --to 3").exit_code == 0
    on_disk(() => io.save("d/versions/3/history.json", each(earlier[..], earlier[..20], "")))
    expect_refusal(each(commands_with_steps), 5, "d/versions/3/history.json")
  })
}

test "a history that leaves out the files that a step kept is refused" with scenarios {
  with_lossy_steps(1, () => {
    path: Path = "d/versions/2/history.json"
    saved = json.parse(contents(path) else "").at("receipts").item(0).at("fingerprint").json()
    damaged = `{"receipts":[{"fingerprint":` + saved + each("", `,"kept":[]`) + "}]}"
    on_disk(() => io.save(path, damaged))
    expect_refusal("rollback d s --to 1", 5, "doesn't list the files that step 2 kept")
  })
}

test "a step can't name a folder or a link" with scenarios {
  with_folder(() => {
    on_disk(() => file_details.make_symlink("people", "d/versions/1/files/alias"))
    name = each("photos", "alias")
    write_file("s", steps_text([changes[1].replace("people", name)]))
    expect_refusal("upgrade d s", 5, "d/versions/1/files/{name}: ")
  })
}

test "files keep their permissions, and moved or kept records stay as private" with scenarios {
  with_folder(() => {
    on_disk(() => {
      file_details.chmod("d/current/people", 0o600)
      file_details.chown("d/current/people", 1000, 1000)
      file_details.chmod("d/current/photos", 0o555)
      file_details.chmod("d/versions/1/files", 0o750)
    })

    expect run_command("upgrade d s").exit_code == 0
    listing = tree("d/versions/4")
    for start in [
      "files 750",
      "files/people 600 1000",
      "files/contacts 600 1000",
      "files/photos 555",
      "kept 750",
      "kept/2/people 600 1000",
      "history.json 644",
    ] {
      expect listing.lines().any(line => line.starts_with(start))
    }

    expect_no_leftovers(4)
  })
}

test "whoever may read the folder may read its history, and only its owner may change it"
    with scenarios {
  with_folder(() => {
    (mode, expected) = each((0o1777, "644"), (0o3770, "640"), (0o700, "600"))
    on_disk(() => file_details.chmod("d", mode))
    expect run_command("upgrade d s --to 2").exit_code == 0
    expect tree("d/versions/2").contains("history.json {expected}")
  })
}

test "whatever fails during an upgrade, a whole version is selected, and a second run finishes"
    with scenarios {
  set_time_limit(120s)
  with_folder(() => expect_to_survive_faults("upgrade d s", 4))
}

test "a step is all or nothing, even if the run that recovers fails too" with scenarios {
  set_time_limit(120s)
  with_folder_at(2, () => {
    check_all_or_nothing("upgrade d s --to 3", reads: ["upgrade d s --dry-run"])
  })
}

test "a private folder's files are never exposed while a version is built" with scenarios {
  set_time_limit(120s)
  with_folder(() => {
    on_disk(() => file_details.chmod("d/current/photos", 0o700))
    (outcome, listing) = pause_at_each_operation("upgrade d s --to 2", _ => tree("d/versions"))
    expect outcome.exit_code == 0
    for line in (listing else "").lines() {
      if line.contains("/photos ") { expect line.contains("/photos 700 ") }
    }
  })
}

test "a restored file has the permissions of the one that it replaces, or else its own"
    with scenarios {
  with_lossy_steps(1, () => {
    on_disk(() => {
      file_details.chmod("d/current/a", 0o600)
      file_details.chmod("d/versions/2/kept/1/b", 0o640)
      io.remove("d/current/b")
    })

    expect run_command("rollback d s --to 1 --set-aside").exit_code == 0
    expect tree("d/current/") == "a 600 0 {undropped("a", 1, 1)}\nb 640 0 {undropped("b", 1, 1)}"
  })
}

// Takes a real folder through a drawn life, and compares it with the model's after each event.
fn expect_life(life: Life) {
  known = steps_of(life)
  with_files([("d/note", ""), ("s", known)], () => {
    for file, rows in life.start { write_file("d/{file}", model.text_of(rows)) }
    expect run_command("init d").exit_code == 0

    var expected = Folder { files: life.start, keys: life.keys }
    for event in life.events {
      outcomes = expected.live_through(event, life.steps)
      act(event, expected, outcomes)
      expect_folder(expected)
    }
  })
}

fn act(event: Event, after: Folder, outcomes: [lives.Outcome]) {
  match event {
    :write(write) => save_rows(write.file(), after.files, model.text_of)
    :respell(file) => save_rows(file, after.files, respelled)
    :note(text) => on_disk(() => io.save("d/current/note", text))
    :upgrade(to, is_dry_run) => expect_command("upgrade d s --to {to}", is_dry_run, outcomes, after)
    :rollback(to, is_dry_run, may_set_aside, may_merge) => {
      var command = "rollback d s --to {to}"
      if may_set_aside { command.add(" --set-aside") }
      if may_merge { command.add(" --merge") }
      expect_command(command, is_dry_run, outcomes, after)
    }
  }
}

// The file is written in place, which would show if it still shared its bytes with a kept one.
fn save_rows(file: model.File, files: Model, spell: fn([Row]) -> Text) {
  path: Path = "d/current/{file.name}"
  rows = files.get(file) else return on_disk(() => io.remove(path))
  text = spell(rows)
  on_disk(() => {
    opened = io.open_to_write(path)
    opened.resize(0)
    opened.add(text)
  })
}

fn respelled(rows: [Row]) -> Text {
  reversed =
    rows.map(row => Map.of_pairs(row.map((name, value) => (copy name, copy value)).reversed()))
  model.text_of(reversed).replace(":1", ":1.0").replace(":", " : ").replace("\n", "\r\n\n")
}

fn expect_command(command: Str, is_dry_run: Bool, outcomes: [lives.Outcome], after: Folder) {
  line = if is_dry_run { "{command} --dry-run" } else { copy command }
  match outcomes {
    [:misfit] => expect_refusal(line, 1, "doesn't fit")
    [:would_lose] => expect_refusal(line, 1, "would lose what was written since")
    [:unmerged] => expect_refusal(line, 1, "migrate: undoing step")
    [:no_key] => expect_refusal(line, 2, "without a key")
    [:bad_key] => expect_refusal(line, 1, "of its original result")
    else => {
      before = tree("d")
      outcome = run_command(line)
      expect outcome.exit_code == 0 and outcome.stdout.count("committed") == outcomes.size
      if is_dry_run { expect tree("d") == before }
      expect_left_out(outcome.stdout, after)
      expect_merged(outcome.stdout, is_dry_run, after)
      warnings = after.missing.map(((step, file)) => {
        "migrate: step {step} (step {step}) names {file}, which doesn't exist\n"
      })

      expect outcome.stderr == warnings.join("")
    }
  }
}

fn expect_merged(stdout: Str, is_dry_run: Bool, after: Folder) {
  expect stdout.count("merged: ") == after.merged.values().sum(tallies => tallies.size)
  lines = stdout.lines().filter(line => not line.starts_with("left out: "))
  for version, tallies in after.merged {
    landmark = if is_dry_run {
      "tried undoing step {version + 1} "
    } else {
      "committed version {version} "
    }

    at = lines.find_where(line => line.starts_with(landmark)) else panic("no line says {landmark}")
    start = if is_dry_run { at + 1 } else { at - tallies.size }
    expect lines[start..start + tallies.size].join("\n") == tallies.join("\n")
  }
}

// Expects each commit to come just after the numbers that its left-out rows have in their copies.
fn expect_left_out(stdout: Str, after: Folder) {
  expect stdout.count("left out: ") == after.left_out.size
  for version, rows in after.left_out.group_by(row => row.version) {
    lines = rows.map(row => {
      path: Path = "d/versions/{after.version}/set-aside/{row.label}/{row.file.name}"
      var numbers = List<Int>()
      for index, line in (contents(path) else "").lines() {
        if not line.is_blank() { numbers.push(index + 1) }
      }

      "left out: {row.file} line {numbers[row.position]}\n"
    })

    expect stdout.contains(lines.join("") + "committed version {version} ")
  }
}

fn expect_folder(expected: Folder) {
  root: Path = "d/versions/{expected.version}"
  expect_no_leftovers(expected.version)
  expect contents("d/current/note") == expected.note

  var wanted = Map<Text, List<Row>>()
  for file, rows in expected.files { wanted["files/{file}"] = rows }
  for version, kept in expected.kept {
    for file, rows in kept.before { wanted["kept/{version}/{file}"] = rows }
  }

  for label, files in expected.set_aside {
    for file, rows in files { wanted["set-aside/{label}/{file}"] = rows }
  }

  expect main_host().run_function(() => records_below(root) catch e { panic("{e}") }) == wanted
}

fn records_below(root: Path) -> Map<Text, List<Row>> {
  folder = io.Folder.open_to_read(root)
  entries = folder.walk("", _ => true).filter(entry => {
    entry.stat.kind == :file and entry.name is not "history.json" | "files/note"
  })

  Map.of(entries, entry => (copy entry.name, model.rows_in(folder.read(entry.name).utf8_lossy())))
}

test "each fixed life leaves the files that the model says" with scenarios {
  set_time_limit(120s)
  run_as_written()  // The next test is also run with damaged files.
  expect_life(lives.draw(u64(each(0..lives.fixed_lives))))
}

test "any drawn life leaves the files that the model says" (seed: u64) with scenarios {
  set_time_limit(120s)
  expect_life(lives.draw(seed))
}

test "each fixed life with merges leaves the files that the model says" with scenarios {
  set_time_limit(120s)
  run_as_written()
  expect_life(lives.draw_merging(u64(each(0..lives.fixed_lives))))
}

test "any drawn life with merges leaves the files that the model says" (seed: u64) with scenarios {
  set_time_limit(120s)
  expect_life(lives.draw_merging(seed))
}

test "each fixed life whose moves use each other's fields leaves the files that the model says"
    with scenarios {
  set_time_limit(120s)
  run_as_written()
  expect_life(lives.draw_entangled(u64(each(0..3 * lives.fixed_lives))))
}

test "any drawn life whose moves use each other's fields leaves the files that the model says" (
  seed: u64,
) with scenarios {
  set_time_limit(120s)
  expect_life(lives.draw_entangled(seed))
}

test "whatever fails, an ordinary user's read-only folders are carried and cleared away"
    with scenarios {
  set_time_limit(120s)
  with_plain_folder(() => {
    on_disk(() => {
      for name in ["d", "d/people", "d/photos", "d/photos/1.png"] {
        file_details.chown(below(".", name), 1000, 1000)
      }

      file_details.chmod("d/photos", 0o555)
    })

    main_host().edit_disk(disk => { (disk.user, disk.group) = (1000, 1000) })
    expect run_command("init d").exit_code == 0 and run_command("upgrade d s --to 2").exit_code == 0
    on_disk(() => file_details.chmod("d/versions/2/files", 0o555))
    expect_to_survive_faults("upgrade d s --to 3", 3)
    expect tree("d/versions/3").contains("files/photos 555 1000")
  })
}

// Makes the file people private, and adds an empty file contacts that everyone may read.
fn open_contacts() {
  on_disk(() => {
    io.save("d/current/contacts", "")
    file_details.chmod("d/current/contacts", 0o644)
    file_details.chmod("d/current/people", 0o600)
  })
}

test "a move from a private file to a public one is refused" with scenarios {
  with_folder_at(each(1, 3), () => {
    open_contacts()
    expect_refusal("upgrade d s {each("", "--dry-run")}", 1, "from people to contacts")
  })
}

test "a move that carries nothing goes ahead, and so does a rollback" with scenarios {
  with_folder_at(4, () => {
    on_disk(() => file_details.chmod("d/current/{each("people", "contacts")}", 0o600))
    expect run_command("rollback d s --to 3").exit_code == 0 and whole_version() == 3
    on_disk(() => io.save("d/current/people", `{"id":1}`))
    open_contacts()
    expect run_command("upgrade d s").exit_code == 0
  })
}

test "a value is followed through a file that the run makes, and into a record that's there"
    with scenarios {
  with_folder(() => {
    open_contacts()
    add_record("d/current/contacts", `{"id":1}`)
    hop = `{"op":"move","file":"people","fields":["mail"],"key":"id","to_file":"between"}`
    onward = changes[2].replace("people", "between")
    write_file("s", each(steps_text([hop, onward]), steps_text(["{hop},{onward}"])))
    expect_refusal("upgrade d s", 1, "from between to contacts")
  })
}

test "a step that names a missing file warns once, and goes ahead" with scenarios {
  with_folder(() => {
    typos = changes.map(list => list.replace("people", "poeple"))
    write_file("s", steps_text([[typos[0], changes[1], typos[1]].join(","), ""]))
    outcome = run_command("upgrade d s {each("", "--to 2", "--dry-run")}")
    expect outcome.exit_code == 0
    expect outcome.stderr == "migrate: step 2 (step 2) names poeple, which doesn't exist\n"
  })
}

test "the example goes through a crash, a late write and a misspelled step" with scenarios {
  with_example(() => {
    expect_output("init d", ["at version 1"])
    expect_output("upgrade d steps.json", example_upgrade)

    write_file(
      "d/versions/4/files/people.jsonl",
      [
        `{"id":1,"given":"Ada","family":"Lovelace","language":"en"}`,
        `{"id":2,"language":"fr","given":"Émilie","family":"du Châtelet"}`,
        `{"id":3,"given":"Hypatia","language":"en"}`,
        `{"id":4,"giv`,
      ].join("\n"),
    )
    expect_output(
      "rollback d steps.json --to 1",
      ["at version 4 of 4, up to date"],
      exit_code: 1,
      stderr: "migrate: undoing step 4 (keep contacts apart) doesn't fit people.jsonl line 4: must be JSON, but ends too soon\n",
    )
    expect_output("rollback d steps.json --to 1 --set-aside", [
      "at version 4 of 4, up to date",
      "tried undoing step 4 (keep contacts apart): can't carry people.jsonl line 4 back, so it sets the newer files aside",
      "tried undoing step 3 (forget fax numbers): loses nothing",
      "tried undoing step 2 (split names): loses nothing",
      "left out: people.jsonl line 4",
      "committed version 3 of 4, 1 step remains",
      "committed version 2 of 4, 2 steps remain",
      "committed version 1 of 4, 3 steps remain",
      "set aside: d/versions/1/set-aside/version-4.1",
    ])

    write_file("d/versions/2-written-late.1/files/people.jsonl", `{"id":9,"given":"Late"}`)
    expect_output("status d steps.json", [
      "at version 1 of 4, 3 steps remain",
      "remains: step 2 (split names): reversible",
      "remains: step 3 (forget fax numbers): discards information",
      "remains: step 4 (keep contacts apart): reversible if the records allow",
      "set aside: d/versions/1/set-aside/version-4.1",
      "written late: d/versions/2-written-late.1",
    ])

    write_file(
      "typo.json",
      `{"steps":[{"version":2,"about":"rename mail","changes":[{"op":"rename","file":"poeple.jsonl","field":"mail","to":"email"}]}]}`,
    )
    expect_output(
      "upgrade d typo.json --dry-run",
      [
        "at version 1 of 2, 1 step remains",
        "tried step 2 (rename mail) on 0 records: loses nothing",
      ],
      stderr: "migrate: step 2 (rename mail) names poeple.jsonl, which doesn't exist\n",
    )
    expect_output("upgrade d steps.json --to 2", [
      "at version 1 of 4, 3 steps remain",
      "committed version 2 of 4, 2 steps remain",
    ])

    write_file(
      "d/versions/2/files/people.jsonl",
      [
        `{"id":1,"fax":"555 0101","email":"ada@example.org","given":"Ada","family":"Lovelace"}`,
        `{"id":4,"given":"A","name":"B"}`,
        "",
        `{"id":2,"language":"fr","email":"emilie@example.org","given":"Émilie","family":"du Châtelet"}`,
        `{"id":5,"given":7}`,
        `{"id":3,"given":"Hypatia"}`,
        "",
      ].join("\n"),
    )
    expect_output("rollback d steps.json --to 1 --set-aside", [
      "at version 2 of 4, 2 steps remain",
      "left out: people.jsonl line 2",
      "left out: people.jsonl line 5",
      "committed version 1 of 4, 3 steps remain",
      "set aside: d/versions/1/set-aside/version-2.1",
      "set aside: d/versions/1/set-aside/version-4.1",
    ])
  })
}

test "a merged file has today's permissions, and the kept one its own" with scenarios {
  with_newer_records(newer_people, () => {
    on_disk(() => {
      file_details.chmod("d/current/people", 0o640)
      file_details.chmod("d/versions/3/kept/2", 0o700)
      file_details.chmod("d/versions/3/kept/2/people", 0o600)
    })

    expect run_command("rollback d s --to 2 --merge").exit_code == 0
    expect tree("d/current/").starts_with("people 640 0 ")
    expect tree("d/versions/2/set-aside")
      == "kept-2.1 700 0 \nkept-2.1/people 600 0 {lines_of(records_at(2).0)}"
  })
}
