// Who may read the files, before, during and after a run.
import file_details
import io
import server/scenarios { main_host, run_command, write_file }
import /src/helpers { lines_of, steps_text }
import ./fixtures {
  changes, expect_to_survive_faults, newer_people, records_at, undropped, whole_version,
  with_folder, with_folder_at, with_lossy_steps, with_newer_records, with_plain_folder,
}
import ./machine {
  add_record, below, expect_no_leftovers, expect_refusal, on_disk, pause_at_each_operation, tree,
}

test "files keep their permissions, and moved or kept records stay as private" with scenarios {
  with_folder(() => {
    on_disk(() => {
      file_details.chmod("d/current/people", 0o600)
      file_details.chown("d/current/people", 1000, 1000)
      file_details.chmod("d/current/photos", 0o555)
      file_details.chmod("d/versions/1/files", 0o750)
    })

    expect run_command("upgrade d s").exit_code == 0
    listing = tree("d/versions/4")
    for start in [
      "files 750",
      "files/people 600 1000",
      "files/contacts 600 1000",
      "files/photos 555",
      "kept 750",
      "kept/2/people 600 1000",
      "history.json 644",
    ] {
      expect listing.lines().any(line => line.starts_with(start))
    }

    expect_no_leftovers(4)
  })
}

test "whoever may read the folder may read its history, and only its owner may change it"
    with scenarios {
  with_folder(() => {
    (mode, expected) = each((0o1777, "644"), (0o3770, "640"), (0o700, "600"))
    on_disk(() => file_details.chmod("d", mode))
    expect run_command("upgrade d s --to 2").exit_code == 0
    expect tree("d/versions/2").contains("history.json {expected}")
  })
}

test "a private folder's files are never exposed while a version is built" with scenarios {
  set_time_limit(120s)
  with_folder(() => {
    on_disk(() => file_details.chmod("d/current/photos", 0o700))
    (outcome, listing) = pause_at_each_operation("upgrade d s --to 2", _ => tree("d/versions"))
    expect outcome.exit_code == 0
    for line in (listing else "").lines() {
      if line.contains("/photos ") { expect line.contains("/photos 700 ") }
    }
  })
}

test "whatever fails, an ordinary user's read-only folders are carried and cleared away"
    with scenarios {
  set_time_limit(120s)
  with_plain_folder(() => {
    on_disk(() => {
      for name in ["d", "d/people", "d/photos", "d/photos/1.png"] {
        file_details.chown(below(".", name), 1000, 1000)
      }

      file_details.chmod("d/photos", 0o555)
    })

    main_host().edit_disk(disk => { (disk.user, disk.group) = (1000, 1000) })
    expect run_command("init d").exit_code == 0 and run_command("upgrade d s --to 2").exit_code == 0
    on_disk(() => file_details.chmod("d/versions/2/files", 0o555))
    expect_to_survive_faults("upgrade d s --to 3", 3)
    expect tree("d/versions/3").contains("files/photos 555 1000")
  })
}

test "a restored file has the permissions of the one that it replaces, or else its own"
    with scenarios {
  with_lossy_steps(1, () => {
    on_disk(() => {
      file_details.chmod("d/current/a", 0o600)
      file_details.chmod("d/versions/2/kept/1/b", 0o640)
      io.remove("d/current/b")
    })

    expect run_command("rollback d s --to 1 --set-aside").exit_code == 0
    expect tree("d/current/") == "a 600 0 {undropped("a", 1, 1)}\nb 640 0 {undropped("b", 1, 1)}"
  })
}

test "a merged file has today's permissions, and the kept one its own" with scenarios {
  with_newer_records(newer_people, () => {
    on_disk(() => {
      file_details.chmod("d/current/people", 0o640)
      file_details.chmod("d/versions/3/kept/2", 0o700)
      file_details.chmod("d/versions/3/kept/2/people", 0o600)
    })

    expect run_command("rollback d s --to 2 --merge").exit_code == 0
    expect tree("d/current/").starts_with("people 640 0 ")
    expect tree("d/versions/2/set-aside")
      == "kept-2.1 700 0 \nkept-2.1/people 600 0 {lines_of(records_at(2).0)}"
  })
}

// Makes the file people private, and adds an empty file contacts that everyone may read.
fn open_contacts() {
  on_disk(() => {
    io.save("d/current/contacts", "")
    file_details.chmod("d/current/contacts", 0o644)
    file_details.chmod("d/current/people", 0o600)
  })
}

test "a move from a private file to a public one is refused" with scenarios {
  with_folder_at(each(1, 3), () => {
    open_contacts()
    expect_refusal("upgrade d s {each("", "--dry-run")}", 1, "from people to contacts")
  })
}

test "a move that carries nothing goes ahead, and so does a rollback" with scenarios {
  with_folder_at(4, () => {
    on_disk(() => file_details.chmod("d/current/{each("people", "contacts")}", 0o600))
    expect run_command("rollback d s --to 3").exit_code == 0 and whole_version() == 3
    on_disk(() => io.save("d/current/people", `{"id":1}`))
    open_contacts()
    expect run_command("upgrade d s").exit_code == 0
  })
}

test "a value is followed through a file that the run makes, and into a record that's there"
    with scenarios {
  with_folder(() => {
    open_contacts()
    add_record("d/current/contacts", `{"id":1}`)
    hop = `{"op":"move","file":"people","fields":["mail"],"key":"id","to_file":"between"}`
    onward = changes[2].replace("people", "between")
    write_file("s", each(steps_text([hop, onward]), steps_text(["{hop},{onward}"])))
    expect_refusal("upgrade d s", 1, "from between to contacts")
  })
}
