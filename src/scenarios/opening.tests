// What a command refuses as soon as it has read the steps file, the marker and the history.
import file_details
import io
import json
import server/scenarios { CommandResult, run_command, write_file }
import /src/helpers { steps_text }
import ./fixtures {
  commands_with_steps, known_steps, whole_version, with_folder, with_folder_at, with_lossy_steps,
}
import ./machine { contents, expect_refusal, on_disk, point_marker_at, tree }

test "a steps file that's wrong or missing is refused" with scenarios {
  with_folder(() => {
    command = each(commands_with_steps)
    write_file("s", steps_text([`{"op":"copy"}`]))
    expect_refusal(command, 2, "steps[0].changes[0].op")
    on_disk(() => io.remove("s"))
    expect_refusal(command, 2, "s: no such file or folder")
  })
}

test "a marker that's missing or leads nowhere is refused" with scenarios {
  with_folder(() => {
    command = each(commands_with_steps)
    point_marker_at("versions/2/files")
    expect_refusal(command, 5, "no such file or folder")
    expect_refusal("init d", 5, "no such file or folder")
    point_marker_at("versions/1")
    expect_refusal(command, 5, "isn't a link to versions/N/files")
    on_disk(() => io.remove("d/current"))
    is_adopting = command.contains("--init")
    expect_refusal(command, 5, if is_adopting { "is in the way" } else { "has no version marker" })
  })
}

test "a newer folder is refused, and even its leftovers stay" with scenarios {
  with_folder(() => {
    write_file("d/versions/5/files/people", "some future format")
    point_marker_at("versions/5/files")
    on_disk(() => file_details.make_hard_link("d/versions/1/files/people", "d/people"))
    expect_refusal(each(commands_with_steps), 3, "d is at version 5, but the steps only go up to 4")

    before = tree("d")
    expect run_command("init d") == CommandResult { stdout: "at version 5\n" }
    expect tree("d") == before
  })
}

test "a step that was edited after it was applied is refused" with scenarios {
  with_folder_at(each(3, 4), () => {
    (version, field) = each((2, "given"), (3, "fax"))
    write_file("s", known_steps().replace(field, "pager"))
    expect_refusal(
      each(commands_with_steps),
      2,
      "step {version} isn't the one that was applied to d",
    )
  })
}

test "a step's description can be edited at any time" with scenarios {
  with_folder_at(4, () => {
    write_file("s", known_steps().replace("step 3", "no faxes"))
    expect run_command("rollback d s --to 1").exit_code == 0 and whole_version() == 1
  })
}

test "a history that's damaged, or is another version's, is refused" with scenarios {
  with_folder_at(2, () => {
    earlier = contents("d/versions/2/history.json") else panic("version 2 has a history")
    expect run_command("upgrade d s --to 3").exit_code == 0
    on_disk(() => io.save("d/versions/3/history.json", each(earlier[..], earlier[..20], "")))
    expect_refusal(each(commands_with_steps), 5, "d/versions/3/history.json")
  })
}

test "a history that leaves out the files that a step kept is refused" with scenarios {
  with_lossy_steps(1, () => {
    path: Path = "d/versions/2/history.json"
    saved = json.parse(contents(path) else "").at("receipts").item(0).at("fingerprint").json()
    damaged = `{"receipts":[{"fingerprint":` + saved + each("", `,"kept":[]`) + "}]}"
    on_disk(() => io.save(path, damaged))
    expect_refusal("rollback d s --to 1", 5, "doesn't list the files that step 2 kept")
  })
}
