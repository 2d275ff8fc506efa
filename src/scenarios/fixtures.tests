// The folders that the scenario tests start from, and what they should hold later.
import io
import server/scenarios { run_command }
import /src/helpers { lines_of, steps_text, with_keys }
import /src/lives { Life }
import /src/main { with_files }
import ./machine { contents, expect_no_leftovers, on_disk, selected_version, sorted_fields }

pub const people = `{"id":1,"name":"Ada-King","mail":"a@x","fax":7} {"id":2,"name":"Cher"}`

// Step 3 discards a fax number, and the others lose nothing.
pub const changes: List<Text> = [
  `{"op":"split","file":"people","field":"name","separator":"-","into":["given","family"]}`,
  `{"op":"drop","file":"people","field":"fax"}`,
  `{"op":"move","file":"people","fields":["mail"],"key":"id","to_file":"contacts"},`
    + `{"op":"add","file":"contacts","field":"ok","value":false}`,
]

// The files `people` and `contacts` at each version.
pub table records_at(version: Int) -> (Str, Str?) {
  1    => (people, none)
  2    => (`{"id":1,"given":"Ada","mail":"a@x","fax":7,"family":"King"} {"id":2,"given":"Cher"}`, none)
  3    => (`{"id":1,"given":"Ada","mail":"a@x","family":"King"} {"id":2,"given":"Cher"}`, none)
  else => (`{"id":1,"given":"Ada","family":"King"} {"id":2,"given":"Cher"}`, some(`{"id":1,"mail":"a@x","ok":false}`))
}

pub fn known_steps() -> Text { steps_text(changes.map(list => list[..])) }

// Runs a test's commands on a machine that has a plain folder, d, and the steps file s.
pub fn with_plain_folder(scene: fn()) {
  (lines, known) = (lines_of(people), known_steps())
  with_files([("d/people", lines), ("d/photos/1.png", "picture"), ("s", known)], scene)
}

// The same, after `init`.
pub fn with_folder(scene: fn()) {
  with_plain_folder(() => {
    expect run_command("init d").exit_code == 0
    scene()
  })
}

// The same, after an upgrade to this version.
pub fn with_folder_at(version: Int, scene: fn()) {
  with_folder(() => {
    expect run_command("upgrade d s --to {version}").exit_code == 0
    scene()
  })
}

// Expects the files to be those of the version that the marker names, and returns that version.
pub fn whole_version() -> Int {
  version = selected_version()
  (expected_people, expected_contacts) = records_at(version)
  expect sorted_fields(contents("d/current/people") else "")
    == sorted_fields(lines_of(expected_people))
  expect contents("d/current/contacts") == expected_contacts.map(words => lines_of(words))
  expect contents("d/current/photos/1.png") == "picture"

  kept = contents("d/versions/{version}/kept/2/people")
  expect kept == if version >= 3 { some(lines_of(records_at(2).0)) } else { none }
  version
}

// The commands that need a steps file.
pub const commands_with_steps: List<Text> = [
  "status d s",
  "upgrade d s",
  "upgrade d s --dry-run",
  "upgrade d s --init",
  "upgrade d s --init --dry-run",
  "rollback d s --to 1",
]

pub const trial_lines = "at version 1 of 4, 3 steps remain\n"
  + "tried step 2 (step 2) on 2 records: loses nothing\n"
  + "tried step 3 (step 3) on 2 records: can't be undone at people line 1, so it keeps the previous files\n"
  + "tried step 4 (step 4) on 2 records: loses nothing\n"

// One commit in each direction.
pub table Crossing | command: Str          | from: Int | to: Int {
  up               | "upgrade d s --to 2"  | 1         | 2
  down             | "rollback d s --to 1" | 2         | 1
}

pub fn Crossing.prepare(self) {
  expect run_command("upgrade d s --to {@from}").exit_code == 0
}

// Runs a command that ends at `target`, with a kill, a power cut or a disk fault at each of its
// file operations in turn.
pub fn expect_to_survive_faults(command: Str, target: Int) {
  first = simulate(() => run_command(command))
  version = whole_version()
  if first.exit_code == 0 { expect version == target }
  status = run_command("status d s")
  expect status.exit_code == 0 and status.stdout.starts_with("at version {version} of 4")
  expect status.stdout.count("remains: ") == 4 - version

  // The simulation may cut the power here too. That undoes a switch of the marker if the run was
  // killed before it could sync or report it, and so selects the previous whole version again.
  resumed = whole_version()
  expect resumed == version or not first.stdout.contains("committed version {version}")
  second = run_command(command)
  expect second.exit_code == 0 and second.stdout.starts_with("at version {resumed} of 4")
  scenarios.power_loss()
  expect whole_version() == target
  expect_no_leftovers(target)
}

// What the application has written at version 3.
pub const newer_people = `{"id":3,"given":"Bo"} {"id":1,"given":"Ava"}`

// The same as `with_folder`, at version 3. That step has a key, and people has these records.
pub fn with_newer_records(records: Str, scene: fn()) {
  with_folder_at(3, () => {
    known = with_keys(known_steps(), 3, `{"people":"id"}`)
    on_disk(() => {
      io.save("s", known)
      io.save("d/current/people", lines_of(records))
    })

    scene()
  })
}

// What the file a or b holds at a version, of `count` steps that each drop one of its fields.
pub fn undropped(file: Str, version: Int, count: Int) -> Text {
  var line = "\{\"in\":\"{file}\""
  for later in version + 1..=count + 1 { line.add(",\"f{later}\":{later}") }
  line + "}\n"
}

// Runs a test's commands on a folder with the files a and b, after `count` steps that each drop a
// field from both. So every step keeps two files.
pub fn with_lossy_steps(count: Int, scene: fn()) {
  drops = List.filled_by(count, index => {
    drop = `{"op":"drop","file":"FILE","field":"f` + "{index + 2}\"}"
    drop.replace("FILE", "a") + "," + drop.replace("FILE", "b")
  })

  known = steps_text(drops.map(list => list[..]))
  (a, b) = (undropped("a", 1, count), undropped("b", 1, count))
  with_files([("d/a", a), ("d/b", b), ("s", known)], () => {
    expect run_command("init d").exit_code == 0 and run_command("upgrade d s").exit_code == 0
    scene()
  })
}

pub const default_of_one = `{"op":"default","file":"a","field":"x","value":1}`

pub const example_people: [u8] = embed "../../example/data/people.jsonl"
pub const example_steps: [u8] = embed "../../example/steps.json"

pub const example_upgrade: [Str] = [
  "at version 1 of 4, 3 steps remain",
  "tried step 2 (split names) on 3 records: loses nothing",
  "tried step 3 (forget fax numbers) on 3 records: can't be undone at people.jsonl line 1, so it keeps the previous files",
  "tried step 4 (keep contacts apart) on 3 records: loses nothing",
  "committed version 2 of 4, 2 steps remain",
  "committed version 3 of 4, 1 step remains",
  "committed version 4 of 4, up to date",
]

// Runs a test's commands on the example's plain folder, d, and its steps.json.
pub fn with_example(scene: fn()) {
  with_files([("d/people.jsonl", example_people), ("steps.json", example_steps)], scene)
}

// Returns the steps file of a drawn life.
pub fn steps_of(life: Life) -> Text {
  lists = life.steps.map(step => step.map(change => change.text()).join(","))
  var known = steps_text(lists.map(list => list[..]))
  for index, keys in life.keys {
    members = keys.map((file, key) => "\"{file}\":\"{key}\"")
    known = with_keys(known, index + 2, "\{{members.join(",")}}")
  }

  known
}
