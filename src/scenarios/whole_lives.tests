// Takes a real folder through each life that lives.tests draws, and compares it with the model.
import io
import server/scenarios { main_host, run_command, write_file }
import /src/lives { Event, Folder, Life }
import /src/main { with_files }
import /src/model { Model, Row }
import ./fixtures { steps_of }
import ./machine { contents, expect_no_leftovers, expect_refusal, on_disk, tree }

fn respelled(rows: [Row]) -> Text {
  reversed =
    rows.map(row => Map.of_pairs(row.map((name, value) => (copy name, copy value)).reversed()))
  model.text_of(reversed).replace(":1", ":1.0").replace(":", " : ").replace("\n", "\r\n\n")
}

// The file is written in place, which would show if it still shared its bytes with a kept one.
fn save_rows(file: model.File, files: Model, spell: fn([Row]) -> Text) {
  path: Path = "d/current/{file.name}"
  rows = files.get(file) else return on_disk(() => io.remove(path))
  text = spell(rows)
  on_disk(() => {
    opened = io.open_to_write(path)
    opened.resize(0)
    opened.add(text)
  })
}

fn expect_merged(stdout: Str, is_dry_run: Bool, after: Folder) {
  expect stdout.count("merged: ") == after.merged.values().sum(tallies => tallies.size)
  lines = stdout.lines().filter(line => not line.starts_with("left out: "))
  for version, tallies in after.merged {
    landmark = if is_dry_run {
      "tried undoing step {version + 1} "
    } else {
      "committed version {version} "
    }

    at = lines.find_where(line => line.starts_with(landmark)) else panic("no line says {landmark}")
    start = if is_dry_run { at + 1 } else { at - tallies.size }
    expect lines[start..start + tallies.size].join("\n") == tallies.join("\n")
  }
}

// Expects each commit to come just after the numbers that its left-out rows have in their copies.
fn expect_left_out(stdout: Str, after: Folder) {
  expect stdout.count("left out: ") == after.left_out.size
  for version, rows in after.left_out.group_by(row => row.version) {
    lines = rows.map(row => {
      path: Path = "d/versions/{after.version}/set-aside/{row.label}/{row.file.name}"
      var numbers = List<Int>()
      for index, line in (contents(path) else "").lines() {
        if not line.is_blank() { numbers.push(index + 1) }
      }

      "left out: {row.file} line {numbers[row.position]}\n"
    })

    expect stdout.contains(lines.join("") + "committed version {version} ")
  }
}

fn expect_command(command: Str, is_dry_run: Bool, outcomes: [lives.Outcome], after: Folder) {
  line = if is_dry_run { "{command} --dry-run" } else { copy command }
  match outcomes {
    [:misfit] => expect_refusal(line, 1, "doesn't fit")
    [:would_lose] => expect_refusal(line, 1, "would lose what was written since")
    [:unmerged] => expect_refusal(line, 1, "migrate: undoing step")
    [:no_key] => expect_refusal(line, 2, "without a key")
    [:bad_key] => expect_refusal(line, 1, "of its original result")
    else => {
      before = tree("d")
      outcome = run_command(line)
      expect outcome.exit_code == 0 and outcome.stdout.count("committed") == outcomes.size
      if is_dry_run { expect tree("d") == before }
      expect_left_out(outcome.stdout, after)
      expect_merged(outcome.stdout, is_dry_run, after)
      warnings = after.missing.map(((step, file)) => {
        "migrate: step {step} (step {step}) names {file}, which doesn't exist\n"
      })

      expect outcome.stderr == warnings.join("")
    }
  }
}

fn act(event: Event, after: Folder, outcomes: [lives.Outcome]) {
  match event {
    :write(write) => save_rows(write.file(), after.files, model.text_of)
    :respell(file) => save_rows(file, after.files, respelled)
    :note(text) => on_disk(() => io.save("d/current/note", text))
    :upgrade(to, is_dry_run) => expect_command("upgrade d s --to {to}", is_dry_run, outcomes, after)
    :rollback(to, is_dry_run, may_set_aside, may_merge) => {
      var command = "rollback d s --to {to}"
      if may_set_aside { command.add(" --set-aside") }
      if may_merge { command.add(" --merge") }
      expect_command(command, is_dry_run, outcomes, after)
    }
  }
}

fn records_below(root: Path) -> Map<Text, List<Row>> {
  folder = io.Folder.open_to_read(root)
  entries = folder.walk("", _ => true).filter(entry => {
    entry.stat.kind == :file and entry.name is not "history.json" | "files/note"
  })

  Map.of(entries, entry => (copy entry.name, model.rows_in(folder.read(entry.name).utf8_lossy())))
}

fn expect_folder(expected: Folder) {
  root: Path = "d/versions/{expected.version}"
  expect_no_leftovers(expected.version)
  expect contents("d/current/note") == expected.note

  var wanted = Map<Text, List<Row>>()
  for file, rows in expected.files { wanted["files/{file}"] = rows }
  for version, kept in expected.kept {
    for file, rows in kept.before { wanted["kept/{version}/{file}"] = rows }
  }

  for label, files in expected.set_aside {
    for file, rows in files { wanted["set-aside/{label}/{file}"] = rows }
  }

  expect main_host().run_function(() => records_below(root) catch e { panic("{e}") }) == wanted
}

// Takes a real folder through a drawn life, and compares it with the model's after each event.
fn expect_life(life: Life) {
  known = steps_of(life)
  with_files([("d/note", ""), ("s", known)], () => {
    for file, rows in life.start { write_file("d/{file}", model.text_of(rows)) }
    expect run_command("init d").exit_code == 0

    var expected = Folder { files: life.start, keys: life.keys }
    for event in life.events {
      outcomes = expected.live_through(event, life.steps)
      act(event, expected, outcomes)
      expect_folder(expected)
    }
  })
}

test "each fixed life leaves the files that the model says" with scenarios {
  set_time_limit(120s)
  run_as_written()  // The next test is also run with damaged files.
  expect_life(lives.draw(u64(each(0..lives.fixed_lives))))
}

test "any drawn life leaves the files that the model says" (seed: u64) with scenarios {
  set_time_limit(120s)
  expect_life(lives.draw(seed))
}

test "each fixed life with merges leaves the files that the model says" with scenarios {
  set_time_limit(120s)
  run_as_written()
  expect_life(lives.draw_merging(u64(each(0..lives.fixed_lives))))
}

test "any drawn life with merges leaves the files that the model says" (seed: u64) with scenarios {
  set_time_limit(120s)
  expect_life(lives.draw_merging(seed))
}

test "each fixed life whose moves use each other's fields leaves the files that the model says"
    with scenarios {
  set_time_limit(120s)
  run_as_written()
  expect_life(lives.draw_entangled(u64(each(0..3 * lives.fixed_lives))))
}

test "any drawn life whose moves use each other's fields leaves the files that the model says" (
  seed: u64,
) with scenarios {
  set_time_limit(120s)
  expect_life(lives.draw_entangled(seed))
}
