// `upgrade --init`, the one command that an application's launcher runs.
import file_details
import io
import server/scenarios { CommandResult, run_command, write_file }
import /src/helpers { lines_of, steps_text }
import /src/lives
import /src/main { with_files }
import /src/model
import ./fixtures {
  changes, example_upgrade, people, steps_of, trial_lines, whole_version, with_example,
  with_plain_folder,
}
import ./machine {
  contents, expect_no_leftovers, expect_output, expect_refusal, expect_refusal_after, names_in,
  on_disk, sorted_fields, tree,
}

test "--init brings the example up to date, and then leaves it alone" with scenarios {
  with_example(() => {
    write_file("d/notes.txt", "not a record file\n")
    expect_output("upgrade d steps.json --init", example_upgrade)
    expect_no_leftovers(4)
    expect names_in("d/current") == "contacts.jsonl notes.txt people.jsonl"
    expect contents("d/current/notes.txt") == "not a record file\n"

    before = tree("d")
    expect_output("upgrade d steps.json --init", ["at version 4 of 4, up to date"])
    expect tree("d") == before
    expect_output("rollback d steps.json --to 1", [
      "at version 4 of 4, up to date",
      "tried undoing step 4 (keep contacts apart): loses nothing",
      "tried undoing step 3 (forget fax numbers): loses nothing",
      "tried undoing step 2 (split names): loses nothing",
      "committed version 3 of 4, 1 step remains",
      "committed version 2 of 4, 2 steps remain",
      "committed version 1 of 4, 3 steps remain",
    ])
  })
}

test "a plain folder needs --init, which with --to 1 only adopts it" with scenarios {
  records = `{"id":7,"name":"Mary Somerville","mail":"mary@example.org","language":"gd"}`
    + "\n"
    + `{"id":8,"name":"Sophie Germain"}`
    + "\n"
  with_example(() => {
    write_file("d/people.jsonl", records)
    expect_output(
      "upgrade d steps.json",
      [],
      exit_code: 5,
      stderr: "migrate: d has no version marker, so run init on it first, or upgrade it with --init\n",
    )
    expect_refusal(
      each("status d steps.json", "rollback d steps.json --to 1") + " --init",
      2,
      "--init",
    )
    expect_output("upgrade d steps.json --init --to 1", ["at version 1 of 4, 3 steps remain"])
    expect_no_leftovers(1)
    expect_output("upgrade d steps.json --to 3", [
      "at version 1 of 4, 3 steps remain",
      "tried step 2 (split names) on 2 records: loses nothing",
      "tried step 3 (forget fax numbers) on 2 records: loses nothing",
      "committed version 2 of 4, 2 steps remain",
      "committed version 3 of 4, 1 step remains",
    ])
  })
}

test "--init makes a missing folder, and warns of the files that it lacks" with scenarios {
  with_example(() => {
    expect_output(
      "upgrade new steps.json --init",
      [
        "at version 1 of 4, 3 steps remain",
        "tried step 2 (split names) on 0 records: loses nothing",
        "tried step 3 (forget fax numbers) on 0 records: loses nothing",
        "tried step 4 (keep contacts apart) on 0 records: loses nothing",
        "committed version 2 of 4, 2 steps remain",
        "committed version 3 of 4, 1 step remains",
        "committed version 4 of 4, up to date",
      ],
      stderr: "migrate: step 2 (split names) names people.jsonl, which doesn't exist\n"
        + "migrate: step 3 (forget fax numbers) names people.jsonl, which doesn't exist\n"
        + "migrate: step 4 (keep contacts apart) names people.jsonl, which doesn't exist\n"
        + "migrate: step 4 (keep contacts apart) names contacts.jsonl, which doesn't exist\n",
    )
    expect names_in("new") == "current versions" and names_in("new/current") == ""
  })
}

test "--init refuses what init refuses, in the same words" with scenarios {
  with_plain_folder(() => {
    match each(0..5) {
      0 => write_file("d/versions/draft.txt", "the application's own\n")
      1 => write_file("d/current", "mine")
      2 => write_file("d/current.next", "mine")
      3 => on_disk(() => file_details.make_symlink("../../shared", "d/photos/more"))
      else => {
        expect run_command("upgrade d s --init --to {each(1, 4)}").exit_code == 0
        on_disk(() => io.remove("d/current"))
      }
    }

    before = tree("d")
    refusal = run_command("init d")
    expect refusal.exit_code == 5 and refusal.stdout == ""
    expect run_command("upgrade d s --init {each("", "--dry-run", "--to 9")}") == refusal
    expect tree("d") == before
  })
}

test "a folder isn't adopted by a run that its records don't fit, or a wrong request"
    with scenarios {
  with_plain_folder(() => {
    expect_refusal("upgrade d s --init --to 5", 2, "--to has to be from 1 to 4")
    expect_refusal("upgrade d lost --init", 2, "lost: no such file or folder")
    write_file("d/people", lines_of(`{"id":1} {"mail":"b@x"}`))
    expect_refusal("upgrade d s --init", 1, "step 4 (step 4) doesn't fit people line 2")
    write_file("d/people", "torn")
    expect_refusal("upgrade d s --init --to 2", 1, "step 2 (step 2) doesn't fit people line 1")
  })
}

test "a dry run with --init adopts nothing" with scenarios {
  with_plain_folder(() => {
    before = tree("d")
    expect run_command("upgrade d s --init --dry-run") == CommandResult { stdout: trial_lines }
    expect tree("d") == before
  })
}

test "a dry run with --init makes no missing folder, and prints what it would for an empty one"
    with scenarios {
  with_plain_folder(() => {
    options = "--dry-run " + each("", "--to 1", "--to 2", "--to 5")
    before = names_in(".")
    outcome = run_command("upgrade e/f s --init {options}")
    expect names_in(".") == before
    expect run_command("init e/f").exit_code == 0
    expect outcome == run_command("upgrade e/f s {options}")
  })
}

test "--init doesn't take a file or a broken link for a missing folder" with scenarios {
  with_plain_folder(() => {
    on_disk(() => file_details.make_symlink("nowhere", "broken"))
    folder = each("broken", "d/people", "d/people/below")
    refusal = run_command("init {folder}")
    expect refusal.exit_code == 5
    expect run_command("upgrade {folder} s --init {each("", "--dry-run")}") == refusal
  })
}

// Makes e a second plain folder like d, and then changes both alike.
fn set_up_twins(change: fn(Path) fails io.Error) {
  write_file("e/people", lines_of(people))
  write_file("e/photos/1.png", "picture")
  folders: List<Path> = ["d", "e"]
  for folder in folders { on_disk(() => change(folder)) }
}

// Expects `upgrade d s --init` to act as `init` and then `upgrade` do on e, which has the same
// files. If that upgrade changes nothing, nor does this. Returns the exit code.
fn expect_like_two_commands(options: Str) -> Int {
  before = tree("d")
  expect run_command("init e").exit_code == 0
  expected = run_command("upgrade e s {options}")
  expect run_command("upgrade d s --init {options}") == expected

  is_done = expected.exit_code == 0 and not options.contains("--dry-run")
  expect tree("d") == if is_done { tree("e") } else { before }
  expected.exit_code
}

test "--init acts as init and then upgrade do, on drawn steps and records" (
  seed: u64,
  writes: List<model.Write>,
  is_dry_run: Bool,
  stop: u8,
) with scenarios {
  set_time_limit(120s)
  life = lives.draw(seed)
  var start = copy life.start
  for write in writes { write.apply(edit start) }

  known = steps_of(life)
  with_files([("d/note", ""), ("e/note", ""), ("s", known)], () => {
    for file, rows in start {
      for folder in ["d", "e"] { write_file("{folder}/{file}", model.text_of(rows)) }
    }

    target = life.steps.size + 1 - Int(stop) % (life.steps.size + 1)
    _ = expect_like_two_commands("--to {target} {if is_dry_run { "--dry-run" } else { "" }}")
  })
}

test "--init acts as init and then upgrade do, whether or not permissions let a move go ahead"
    with scenarios {
  (mode, exit_code) = each((0o600, 0), (0o644, 1))
  with_plain_folder(() => {
    set_up_twins(folder => {
      io.save("{folder}/contacts", "")
      file_details.chmod("{folder}/contacts", mode)
      file_details.chmod("{folder}/people", 0o640)
      file_details.chown("{folder}/photos", 1000, 1000)
      file_details.chmod("{folder}/photos", 0o2550)
      file_details.chmod(folder, 0o750)
    })

    expect expect_like_two_commands(each("", "--dry-run")) == exit_code
  })
}

test "what an interrupted adoption left is no record file, and no second link to one"
    with scenarios {
  with_plain_folder(() => {
    drops = ["people", "versions", "current.next"].map(name => changes[1].replace("people", name))
    write_file("s", steps_text([drops.join(",")]))
    set_up_twins(folder => {
      io.make_folders("{folder}/versions/1/files")
      file_details.make_hard_link("{folder}/people", "{folder}/versions/1/files/people")
      file_details.make_symlink("versions/1/files", "{folder}/current.next")
      file_details.chmod(folder, 0o1777)
    })

    expect expect_like_two_commands(each("", "--dry-run")) == 0
  })
}

test "whatever fails during --init, one whole copy is there, and the same command finishes"
    with scenarios {
  set_time_limit(120s)
  with_plain_folder(() => {
    first = simulate(() => run_command("upgrade d s --init --to 2"))
    if contents("d/current/people") is none {
      expect contents("d/people") == lines_of(people) and contents("d/photos/1.png") == "picture"
      expect first.exit_code != 0
    } else {
      expect whole_version() == 2 or first.exit_code != 0
    }

    expect run_command("upgrade d s --init --to 2").exit_code == 0
    scenarios.power_loss()
    expect whole_version() == 2
    expect_no_leftovers(2)
  })
}

test "whatever fails while --init makes a folder, the same command finishes" with scenarios {
  set_time_limit(120s)
  with_plain_folder(() => {
    simulate(() => { _ = run_command("upgrade new s --init --to 2") })
    expect run_command("upgrade new s --init --to 2").exit_code == 0
    scenarios.power_loss()
    expect names_in("new") == "current versions" and names_in("new/versions") == "2"
    expect names_in("new/current") == ""
  })
}

const site_steps = `{"steps": [{"version": 2, "about": "split places", "changes": [`
  + `{"op": "split", "file": "sites.jsonl", "field": "place", "separator": ", ", `
  + `"into": ["street", "town", "country"]}]}`
  + `, {"version": 3, "about": "count visits", "changes": [`
  + `{"op": "add", "file": "sites.jsonl", "field": "visits", "value": 0}, `
  + `{"op": "default", "file": "sites.jsonl", "field": "floors", "value": 1}]}]}`

// Returns a file of four sites, of which this is the last.
fn sites_ending_with(last: Str) -> Text {
  lines = [
    `{"id":1,"place":"1 High St, Leeds, England, UK"}`,
    `{"id":2,"place":"Mill Lane","floors":2}`,
    `{"id":3,"place":null}`,
    last,
  ]

  lines.join("\n") + "\n"
}

test "a folder of sites is only changed by the one upgrade that fits it" with scenarios {
  misfit = sites_ending_with(`{"id":4,"visits":7}`)
  with_files([("d/sites.jsonl", misfit), ("steps.json", site_steps)], () => {
    tried = [
      "at version 1 of 3, 2 steps remain",
      "tried step 2 (split places) on 4 records: loses nothing",
      "tried step 3 (count visits) on 4 records: can't be undone at sites.jsonl line 4, so it keeps the previous files",
    ]
    expect_refusal_after(tried[..2], "upgrade d steps.json --init", 1, "sites.jsonl line 4")

    write_file("d/sites.jsonl", sites_ending_with(`{"id":4,"floors":1.0}`))
    before = tree("d")
    expect_output("upgrade d steps.json --init --dry-run", tried)
    expect tree("d") == before
    expect_refusal_after([], "status d steps.json", 5, "marker")

    expect_output(
      "upgrade d steps.json --init",
      tried[..]
        + ["committed version 2 of 3, 1 step remains", "committed version 3 of 3, up to date"],
    )
    first =
      `{"id":1,"street":"1 High St","town":"Leeds","country":"England, UK","visits":0,"floors":1}`
    expect sorted_fields(contents("d/current/sites.jsonl") else "")[..1] == sorted_fields(first)

    write_file("older.json", site_steps.cut_text(`, {"version": 3`).0 + "]}")
    expect_refusal_after([], "upgrade d older.json --init", 3, "version 3")
    write_file("edited.json", site_steps.replace(`"separator": ", "`, `"separator": ","`))
    expect_refusal_after([], "rollback d edited.json --to 1", 2, "step 2")
    write_file("d/versions/3/kept/2/sites.jsonl", lines_of(`{"id":1}`))
    expect_refusal_after(
      ["at version 3 of 3, up to date"],
      "rollback d steps.json --to 1 --merge",
      5,
      "kept/2/sites.jsonl",
    )
  })
}

test "a dry run warns that a missing folder has no sites, and doesn't make it" with scenarios {
  with_files([("steps.json", site_steps)], () => {
    before = names_in(".")
    expect_output(
      "upgrade new steps.json --init --dry-run --to 2",
      [
        "at version 1 of 3, 2 steps remain",
        "tried step 2 (split places) on 0 records: loses nothing",
      ],
      stderr: "migrate: step 2 (split places) names sites.jsonl, which doesn't exist\n",
    )
    expect names_in(".") == before
  })
}
