// These tests, and those in scenarios/, run the real main on a simulated machine.
import server/scenarios { write_file }
import ./scenarios/fixtures { example_upgrade, with_example }
import ./scenarios/machine { expect_output }

// Runs a test's commands on a machine that has these files.
pub fn with_files(files: [(Str, [u8])], scene: fn()) {
  scenarios.run(main, autostart: false, files: files, scene)
}

test "the example goes through a crash, a late write and a misspelled step" with scenarios {
  with_example(() => {
    expect_output("init d", ["at version 1"])
    expect_output("upgrade d steps.json", example_upgrade)

    write_file(
      "d/versions/4/files/people.jsonl",
      [
        `{"id":1,"given":"Ada","family":"Lovelace","language":"en"}`,
        `{"id":2,"language":"fr","given":"Émilie","family":"du Châtelet"}`,
        `{"id":3,"given":"Hypatia","language":"en"}`,
        `{"id":4,"giv`,
      ].join("\n"),
    )
    expect_output(
      "rollback d steps.json --to 1",
      ["at version 4 of 4, up to date"],
      exit_code: 1,
      stderr: "migrate: undoing step 4 (keep contacts apart) doesn't fit people.jsonl line 4: must be JSON, but ends too soon\n",
    )
    expect_output("rollback d steps.json --to 1 --set-aside", [
      "at version 4 of 4, up to date",
      "tried undoing step 4 (keep contacts apart): can't carry people.jsonl line 4 back, so it sets the newer files aside",
      "tried undoing step 3 (forget fax numbers): loses nothing",
      "tried undoing step 2 (split names): loses nothing",
      "left out: people.jsonl line 4",
      "committed version 3 of 4, 1 step remains",
      "committed version 2 of 4, 2 steps remain",
      "committed version 1 of 4, 3 steps remain",
      "set aside: d/versions/1/set-aside/version-4.1",
    ])

    write_file("d/versions/2-written-late.1/files/people.jsonl", `{"id":9,"given":"Late"}`)
    expect_output("status d steps.json", [
      "at version 1 of 4, 3 steps remain",
      "remains: step 2 (split names): reversible",
      "remains: step 3 (forget fax numbers): discards information",
      "remains: step 4 (keep contacts apart): reversible if the records allow",
      "set aside: d/versions/1/set-aside/version-4.1",
      "written late: d/versions/2-written-late.1",
    ])

    write_file(
      "typo.json",
      `{"steps":[{"version":2,"about":"rename mail","changes":[{"op":"rename","file":"poeple.jsonl","field":"mail","to":"email"}]}]}`,
    )
    expect_output(
      "upgrade d typo.json --dry-run",
      [
        "at version 1 of 2, 1 step remains",
        "tried step 2 (rename mail) on 0 records: loses nothing",
      ],
      stderr: "migrate: step 2 (rename mail) names poeple.jsonl, which doesn't exist\n",
    )
    expect_output("upgrade d steps.json --to 2", [
      "at version 1 of 4, 3 steps remain",
      "committed version 2 of 4, 2 steps remain",
    ])

    write_file(
      "d/versions/2/files/people.jsonl",
      [
        `{"id":1,"fax":"555 0101","email":"ada@example.org","given":"Ada","family":"Lovelace"}`,
        `{"id":4,"given":"A","name":"B"}`,
        "",
        `{"id":2,"language":"fr","email":"emilie@example.org","given":"Émilie","family":"du Châtelet"}`,
        `{"id":5,"given":7}`,
        `{"id":3,"given":"Hypatia"}`,
        "",
      ].join("\n"),
    )
    expect_output("rollback d steps.json --to 1 --set-aside", [
      "at version 2 of 4, 2 steps remain",
      "left out: people.jsonl line 2",
      "left out: people.jsonl line 5",
      "committed version 1 of 4, 3 steps remain",
      "set aside: d/versions/1/set-aside/version-2.1",
      "set aside: d/versions/1/set-aside/version-4.1",
    ])
  })
}
