// Folders that the first release upgraded, which have to go on working.
import server/scenarios { run_command, write_file }
import /src/helpers { lines_of, steps_text, with_keys }
import /src/main { with_files }
import ./fixtures { default_of_one }
import ./machine { contents, names_in, point_marker_at }

// Users' folders hold hashes like these, so the way that they're worked out can't change. They're
// the SHA-256 of the changes, and of a's lines, as compact JSON with sorted names.
const first_history = """
  \{"receipts": [\{
    "fingerprint": "8222951b896c3bfbe67dd34536ff8b3cae29362f2ff891a29994b5eb547eccec",
    "kept": [
      \{"name": "a",
        "before": "3e2f2b03147a9850eeee0106ec83695b0004370e016a805f10ec06d961558bfa",
        "after": "51bc513113548e062ada62b03efea153cae2abdf46b051c551c3e62a4dfb88cf"},
      \{"name": "b", "before": null, "after": null}]}]}
  """

const first_changes = `{"op":"drop","file":"a","field":"x"},{"op":"drop","file":"b","field":"x"}`
const first_kept = `{"x": 2, "id": 1}`

// Runs a test's commands on a folder that the first release took through one step, with this
// history. Its file a has these records.
fn with_first_release_folder(history: Str, step: Str, records: Str, scene: fn()) {
  known = steps_text([step])
  files: [(Str, [u8])] = [
    ("d/versions/2/history.json", history),
    ("d/versions/2/files/a", records),
    ("s", known),
  ]
  with_files(files, () => {
    point_marker_at("versions/2/files")
    scene()
  })
}

test "a folder that the first release upgraded can be rolled back" with scenarios {
  with_first_release_folder(first_history, first_changes, `{"id":1}`, () => {
    write_file("d/versions/2/kept/1/a", first_kept)
    expect run_command("rollback d s --to 1").exit_code == 0
    expect names_in("d/current") == "a" and contents("d/current/a") == first_kept
  })
}

test "a folder that the first release upgraded can be merged" with scenarios {
  with_first_release_folder(first_history, first_changes, `{"id":1,"y":3}`, () => {
    write_file("d/versions/2/kept/1/a", first_kept)
    write_file("s", with_keys(steps_text([first_changes]), 2, `{"a":"id"}`))
    expect run_command("rollback d s --to 1 --merge").exit_code == 0
    expect contents("d/current/a") == lines_of(`{"id":1,"y":3,"x":2}`)
    expect contents("d/versions/1/set-aside/kept-1.1/a") == first_kept
  })
}

test "a default that the first release filled in is still undone by its spelling" with scenarios {
  fingerprint = "9432d883a7fbd33a7e9d3f6ff862886cec65124020c549172d7d0a5ee50139ed"
  saved = `{"receipts":[{"fingerprint":"HASH"}]}`.replace("HASH", fingerprint)
  with_first_release_folder(saved, default_of_one, lines_of(`{"x":1.0} {"x":1}`), () => {
    expect run_command("rollback d s --to 1").exit_code == 0
    expect contents("d/current/a") == lines_of(`{"x":1.0} {}`)
  })
}
