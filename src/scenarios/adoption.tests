// `init`, and the folders that may and may not be adopted.
import file_details
import io
import server/scenarios { CommandResult, main_host, run_command, write_file }
import /src/helpers { lines_of }
import ./fixtures {
  commands_with_steps, people, whole_version, with_folder, with_folder_at, with_plain_folder,
}
import ./machine {
  add_record, contents, expect_no_leftovers, expect_refusal, names_in, on_disk, tree,
}

test "init makes a folder's files version 1, and can be repeated" with scenarios {
  with_plain_folder(() => {
    on_disk(() => {
      file_details.chmod("d/people", 0o640)
      file_details.chmod("d/photos", 0o2750)
      file_details.make_symlink("../people", "d/photos/index")
    })

    before = tree("d")
    for _ in 0..2 {
      expect run_command("init d") == CommandResult { stdout: "at version 1\n" }
      expect names_in("d") == "current versions" and tree("d/current/") == before
    }
  })
}

test "init adopts a read-only folder, and a later one that can't be read is left alone"
    with scenarios {
  with_plain_folder(() => {
    on_disk(() => file_details.chmod("d/photos", 0o555))
    expect run_command("init d").exit_code == 0 and names_in("d") == "current versions"
    on_disk(() => file_details.make_folder("d/private", 0))
    expect run_command("upgrade d s").exit_code == 0 and names_in("d") == "current private versions"
  })
}

test "init makes a missing folder" with scenarios {
  with_plain_folder(() => {
    expect run_command("init e/f").exit_code == 0
    expect names_in("e/f/current") == ""
  })
}

test "init refuses a folder that has something else under one of its names" with scenarios {
  with_plain_folder(() => {
    write_file(each("d/current", "d/current.next", "d/versions/1/files/people"), "mine")
    expect_refusal("init d", 5, "migrate: d/")
  })
}

test "init doesn't take another version's files for its own leftovers" with scenarios {
  with_plain_folder(() => {
    write_file("d/versions/1/files/people", "mine")
    write_file("d/versions/2/files/people", "mine too")
    on_disk(() => file_details.make_symlink("versions/1/files", "d/current.next"))
    expect_refusal("init d", 5, "is in the way")
  })
}

test "init refuses a link that would lead elsewhere afterward" with scenarios {
  with_plain_folder(() => {
    on_disk(() => file_details.make_symlink("../../shared", "d/photos/more"))
    expect_refusal("init d", 5, "make it absolute")
  })
}

test "whatever fails during init, one whole copy is there, and a second run finishes"
    with scenarios {
  with_plain_folder(() => {
    before = tree("d")
    simulate(() => { _ = run_command("init d") })
    folder: Path = if contents("d/current/people") is none { "d" } else { "d/current" }
    expect contents("{folder}/people") == lines_of(people)
    expect contents("{folder}/photos/1.png") == "picture"

    expect run_command("init d").exit_code == 0
    scenarios.power_loss()
    expect tree("d/current/") == before
    expect_no_leftovers(1)
  })
}

test "an upgrade finishes what a killed init left" with scenarios {
  with_folder(() => {
    on_disk(() => file_details.make_hard_link("d/current/people", "d/people"))
    write_file("d/readme", "mine")
    expect run_command("upgrade d s").exit_code == 0
    expect names_in("d") == "current readme versions"
  })
}

test "a version's files aren't taken for a plain folder, by any command or name" with scenarios {
  with_folder_at(4, () => {
    on_disk(() => file_details.make_symlink("d/current", "shortcut"))
    folder =
      each("d/current", "d/current/", "d/versions/4/files", "d/current/photos/..", "shortcut")
    for command in commands_with_steps + ["init d"] {
      expect_refusal(
        command.replace(" d", " {folder}"),
        2,
        "name the folder that has current in it",
      )
    }
  })
}

test "adopting a data folder's versions, or a version, is refused" with scenarios {
  with_folder_at(4, () => {
    command = each(
      "upgrade d/current/.. s --init",
      "upgrade d/versions s --init",
      "init d/versions",
      "init d/versions/4",
    )
    expect_refusal(command, 2, "name the folder that has current in it")
    expect whole_version() == 4
  })
}

// The same as `with_folder`, at version 3, with each kind of folder that `versions` can have. The
// application has a data folder of its own, inner, and folders that only have such names.
fn with_crowded_folder(scene: fn()) {
  with_plain_folder(() => {
    for name in ["mine/versions/4/a", "mine/current", "inner/versions/1/files/photos/a"] {
      write_file("d/{name}", "")
    }

    on_disk(() => file_details.make_symlink("versions/1/files", "d/inner/current"))
    expect run_command("upgrade d s --init").exit_code == 0
    add_record("d/current/people", "torn")
    expect run_command("rollback d s --to 3 --set-aside").exit_code == 0
    for name in ["2", "3-written-late.1"] { write_file("d/versions/{name}/files/photos/a", "") }
    scene()
  })
}

// The folders below its `current` that are the application's.
const own_folders: List<Text> = [
  "inner", "inner/versions/1/files/photos", "mine", "mine/versions", "mine/versions/4", "photos",
]

const adopting_commands: List<Text> = [
  "init @",
  "upgrade @ s --init",
  "upgrade @ s --init --dry-run",
]

// Returns one of the ways to name this folder.
fn spelled(folder: Str, way: Int) -> Text {
  on_disk(() => {
    io.remove("link")
    file_details.make_symlink_below(io.Folder.open_to_edit("."), "link", folder)
  })

  last = folder.cut_last('/').1 else folder
  [
    "@",
    "./@/.",
    "/here/@/",
    "link",
    "link/../{last}",
    "d/current/../../../../@",
    "lost/../@",
  ][way].replace("@", folder)
}

test "no folder of a data folder's own is adopted, or has one made in it, by any name"
    with scenarios {
  set_time_limit(120s)
  (command, way) = (each(adopting_commands), each(0..7))
  with_crowded_folder(() => {
    var folders = main_host().run_function(() => {
      entries = io.walk("d", _ => true) catch e { panic("{e}") }
      entries.filter(entry => entry.stat.kind == :folder).map(entry => "d/{entry.name}")
    })

    folders.retain(folder => not own_folders.any(own => folder == "d/versions/3/files/{own}"))
    expect folders.size == 16
    before = tree("d")
    for folder in folders {
      name = spelled(folder, way)
      is_selected = folder.ends_with("/3/files") or folder.ends_with("/inner/versions/1/files")
      for path in if is_selected { [name][..] } else { [copy name, "{name}/9/files/new"][..] } {
        outcome = run_command(command.replace("@", path))
        expect outcome.exit_code == 2 and outcome.stdout == "" and tree("d") == before
      }
    }

    expect not names_in(".").contains("lost")
  })
}

test "the versions of a folder whose adoption was interrupted aren't adopted" with scenarios {
  with_plain_folder(() => {
    write_file("d/versions/1/files/people", "")
    on_disk(() => file_details.make_symlink("versions/1/files", "d/current.next"))
    command = each(adopting_commands).replace("@", each("d/versions", "d/versions/1"))
    expect_refusal(command, 2, "name the folder")
  })
}

test "the application's folders can be adopted, and so can those that only have such names"
    with scenarios {
  (command, way) = (each(adopting_commands), each(0..6))
  folder = each("photos", "mine/versions", "mine/versions/4", "inner/versions/1/files/photos", "")
  with_crowded_folder(() => {
    name = spelled("d/versions/3/files/{folder}".trim_suffix("/"), way)
    path = if folder.is_empty() { "{name}/new/versions" } else { name }
    outcome = run_command(command.replace("@", path))
    expect outcome.exit_code == 0 and outcome.stdout.starts_with("at version 1")
    expect run_command("status d s").exit_code == 0
  })
}
