// `rollback --merge`.
import io
import server/scenarios { run_command, write_file }
import /src/helpers { lines_of, steps_text, with_keys }
import /src/main { with_files }
import ./fixtures { example_steps, newer_people, records_at, with_example, with_newer_records }
import ./machine {
  add_record, below, contents, expect_no_leftovers, expect_output, expect_refusal, names_in,
  on_disk, selected_version,
}

test "the example's newer records are merged with its fax numbers" with scenarios {
  with_example(() => {
    write_file("keyless.json", example_steps.replace(`"keys": {"people.jsonl": "id"},`, ""))
    expect_output("init d", ["at version 1"])
    expect run_command("upgrade d keyless.json").exit_code == 0
    kept = contents("d/versions/4/kept/2/people.jsonl")
    write_file(
      "d/versions/4/files/people.jsonl",
      [
        `{"id":3,"given":"Hypatia","language":"en"}`,
        `{"id":1,"given":"Ada","family":"King","language":"en"}`,
        `{"id":4,"given":"Grace","family":"Hopper","language":"en"}`,
        "",
      ].join("\n"),
    )
    write_file(
      "d/versions/4/files/contacts.jsonl",
      [
        `{"person":1,"email":"ada@example.org","verified":false}`,
        `{"person":4,"email":"grace@example.org","verified":false}`,
        "",
      ].join("\n"),
    )

    tried = [
      "at version 4 of 4, up to date",
      "tried undoing step 4 (keep contacts apart): loses nothing",
      "tried undoing step 3 (forget fax numbers): loses nothing",
      "tried undoing step 2 (split names): loses nothing",
    ]
    merged = "merged: people.jsonl: 1 added, 1 changed, 1 deleted"
    expect_output(
      "rollback d keyless.json --to 1 --merge",
      tried[..2],
      exit_code: 2,
      stderr: "migrate: step 3 (forget fax numbers) can't be merged without a key for people.jsonl. Give one in its \"keys\"\n",
    )
    expect_output("rollback d steps.json --to 1 --merge --dry-run", tried[..3] + [merged, tried[3]])
    expect_output(
      "rollback d steps.json --to 1 --merge",
      tried[..] + [
        "committed version 3 of 4, 1 step remains",
        merged,
        "committed version 2 of 4, 2 steps remain",
        "committed version 1 of 4, 3 steps remain",
        "set aside: d/versions/1/set-aside/kept-2.1",
      ],
    )
    expect names_in("d/current") == "people.jsonl"
    expect contents("d/versions/1/set-aside/kept-2.1/people.jsonl") == kept
    expect contents("d/current/people.jsonl")
      == [
        `{"id":3,"name":"Hypatia"}`,
        `{"id":1,"name":"Ada King","mail":"ada@example.org","fax":"555 0101"}`,
        `{"id":4,"name":"Grace Hopper","mail":"grace@example.org"}`,
        "",
      ].join("\n")

    expect_output("upgrade d steps.json --to 3", [
      "at version 1 of 4, 3 steps remain",
      "tried step 2 (split names) on 3 records: loses nothing",
      "tried step 3 (forget fax numbers) on 3 records: can't be undone at people.jsonl line 2, so it keeps the previous files",
      "committed version 2 of 4, 2 steps remain",
      "committed version 3 of 4, 1 step remains",
    ])
    write_file(
      "d/versions/3/files/people.jsonl",
      [
        `{"id":3,"given":"Hypatia","language":"el"}`,
        `{"id":1,"given":"Ada","family":"King","language":"en","email":"ada@example.org"}`,
        `{"id":1,"given":"Twin","language":"en"}`,
        `{"id":4,"given":"Grace","family":"Hopper","language":"en","email":"grace@example.org"}`,
        `{"id":5,"giv`,
      ].join("\n"),
    )
    expect_output(
      "rollback d steps.json --to 2 --merge",
      ["at version 3 of 4, 1 step remains"],
      exit_code: 1,
      stderr: "migrate: undoing step 3 (forget fax numbers) doesn't fit people.jsonl line 3: an earlier record has the same \"id\"\n",
    )
    expect_output("rollback d steps.json --to 2 --merge --set-aside", [
      "at version 3 of 4, 1 step remains",
      "merged: people.jsonl: 0 added, 1 changed, 0 deleted",
      "left out: people.jsonl line 3",
      "left out: people.jsonl line 5",
      "committed version 2 of 4, 2 steps remain",
      "set aside: d/versions/2/set-aside/kept-2.1",
      "set aside: d/versions/2/set-aside/kept-2.2",
      "set aside: d/versions/2/set-aside/version-3.1",
    ])
  })
}

test "a step that moves a field, moves another by it, and then drops it can be merged"
    with scenarios {
  step = [
    `{"op":"move","file":"people.jsonl","fields":["email"],"key":"id","to_file":"contacts.jsonl"}`,
    `{"op":"move","file":"phones.jsonl","fields":["phone"],"key":"email","to_file":"contacts.jsonl"}`,
    `{"op":"drop","file":"contacts.jsonl","field":"email"}`,
  ]
  known = with_keys(steps_text([step.join(",")]), 2, `{"people.jsonl":"id"}`)
  (ada, phones) = (lines_of(`{"id":1,"email":"a@x"}`), lines_of(`{"email":"b@x","phone":"555"}`))
  with_files([("d/people.jsonl", ada), ("d/phones.jsonl", phones), ("s", known)], () => {
    expect_output("upgrade d s --init", [
      "at version 1 of 2, 1 step remains",
      "committed version 2 of 2, up to date",
    ])
    add_record("d/current/people.jsonl", `{"id":2}`)

    merged = "merged: people.jsonl: 1 added, 0 changed, 0 deleted"
    expect_output("rollback d s --to 1 --merge --dry-run", [
      "at version 2 of 2, up to date",
      "tried undoing step 2 (step 2): loses nothing",
      merged,
    ])
    expect_output("rollback d s --to 1 --merge", [
      "at version 2 of 2, up to date",
      merged,
      "committed version 1 of 2, 1 step remains",
      "set aside: d/versions/1/set-aside/kept-1.1",
    ])
    expect names_in("d/current") == "people.jsonl phones.jsonl"
    expect contents("d/current/people.jsonl") == ada + lines_of(`{"id":2}`)
    expect contents("d/current/phones.jsonl") == phones
  })
}

test "kept files that were changed or removed aren't merged" with scenarios {
  with_newer_records(newer_people, () => {
    kept: Path = "d/versions/3/kept/2/people"
    if each(true, false) { add_record(kept, "\{}") } else { on_disk(() => io.remove(kept)) }
    command = "rollback d s --to 2 --merge" + each("", " --set-aside")
    expect_refusal(command, 5, "kept/2/people has been changed or removed")
  })
}

// What a merge makes of `newer_people`.
const merged_people = `{"id":3,"given":"Bo"} {"id":1,"given":"Ava","fax":7}`

// Expects the merge to be done or not begun, with the kept file safe either way.
fn expect_whole_merge(newer: Str) {
  version = selected_version()
  (people_now, shelf) = match version {
    3 => (newer, "kept/2")
    else => (merged_people, "set-aside/kept-2.1")
  }

  expect contents("d/current/people") == lines_of(people_now)
  expect contents(below("d/versions", "{version}/{shelf}/people")) == lines_of(records_at(2).0)
}

test "whatever fails during a merge, the kept file is safe, and a second run finishes"
    with scenarios {
  set_time_limit(120s)
  is_torn = each(false, true)
  newer = if is_torn { "{newer_people} torn" } else { newer_people }
  with_newer_records(newer, () => {
    command = "rollback d s --to 2 --merge --set-aside"
    first = simulate(() => run_command(command))
    expect_whole_merge(newer)

    second = run_command(command)
    scenarios.power_loss()
    expect second.exit_code == 0 and selected_version() == 2
    expect_whole_merge(newer)
    expect_no_leftovers(2)

    output = first.stdout + second.stdout
    expect output.contains("merged: people: 1 added, 1 changed, 1 deleted\n")
    expect output.contains("left out: people line 3\n") == is_torn
    expect names_in("d/versions/2/set-aside")
      == if is_torn { "kept-2.1 version-3.1" } else { "kept-2.1" }
    if is_torn {
      expect contents("d/versions/2/set-aside/version-3.1/people") == lines_of(newer)
    }
  })
}
