// What a sweep removes, and the versions that it has to spare.
import file_details
import io
import sim
import server/scenarios { main_host, run_command, write_file }
import ./fixtures {
  Crossing, example_people, example_upgrade, whole_version, with_example, with_folder,
  with_folder_at, with_plain_folder,
}
import ./machine {
  add_record, below, contents, expect_no_leftovers, expect_output, expect_refusal, names_in,
  on_disk, pause_at_each_operation, point_marker_at, selected_version, tree,
}

test "status says that a run was interrupted" with scenarios {
  with_folder(() => {
    name = each("2", "2-discarded")
    write_file("d/versions/{name}/files/people", `{"torn`)
    if name == "2" {
      on_disk(() => file_details.make_symlink("versions/2/files", "d/current.next"))
    }

    expect run_command("status d s").stdout.contains("an interrupted run left files behind")
    expect run_command("upgrade d s").exit_code == 0 and whole_version() == 4
    expect_no_leftovers(4)
    expect not run_command("status d s").stdout.contains("interrupted")
  })
}

test "cleaning up spares a file or a folder that only looks like a leftover" with scenarios {
  with_folder(() => {
    mine = ["d/people", "d/photos/1.png", "d/versions/01/people", "d/versions/1-written-late.1/a"]
    for name in mine { write_file(name, "mine") }
    expect not run_command("status d s").stdout.contains("interrupted")
    expect run_command(each("init d", "upgrade d s")).exit_code == 0
    expect mine.all(name => contents(below(".", name)) == "mine")
    expect not run_command("status d s").stdout.contains("interrupted")
  })
}

test "the example's newer version is spared when an older backup is copied over it" with scenarios {
  with_example(() => {
    expect run_command("upgrade d steps.json --init").exit_code == 0
    add_record("d/current/people.jsonl", `{"id":9,"given":"Newer","language":"en"}`)
    newer = tree("d/versions/4")
    write_file("d/versions/1/files/people.jsonl", example_people)
    point_marker_at("versions/1/files")

    expect_output("status d steps.json", [
      "at version 1 of 4, 3 steps remain",
      "remains: step 2 (split names): reversible",
      "remains: step 3 (forget fax numbers): discards information",
      "remains: step 4 (keep contacts apart): reversible if the records allow",
      "spared: d/versions/4",
    ])
    expect_output(
      "upgrade d steps.json --init",
      example_upgrade,
      stderr: "migrate: no run was building or replacing version 4, so it's spared as d/versions/4-spared.1\n",
    )
    expect_output("status d steps.json", [
      "at version 4 of 4, up to date",
      "applied: step 2 (split names): lost nothing",
      "applied: step 3 (forget fax numbers): the previous files are kept",
      "applied: step 4 (keep contacts apart): lost nothing",
      "spared: d/versions/4-spared.1",
    ])
    expect tree("d/versions/4-spared.1") == newer
  })
}

// Does what `cp -aT from to` does.
fn copy_over(from: Path, to: Path) {
  on_disk(() => {
    (source, target) = (io.Folder.open_to_read(from), io.Folder.open_or_create(to))
    for entry in source.walk("", _ => true) {
      match entry.stat.kind {
        :folder => target.make_folders(entry.name)
        :link => {
          target.remove(entry.name)
          link = file_details.link_target_in(source, entry.name).utf8_lossy()
          file_details.make_symlink_below(target, entry.name, link)
        }
        else => target.save(entry.name, source.read(entry.name))
      }
    }
  })
}

const newest = `{"id":9,"note":"newest"}`

// The same as `with_folder`, but a backup of one version has been copied over another, which has
// the newest record. The scene gets a description of that one.
fn with_restored_backup(backup: Int, newer: Int, scene: fn(Text)) {
  with_folder_at(backup, () => {
    copy_over("d", "backup")
    command = if newer > backup { "upgrade" } else { "rollback" }
    expect run_command("{command} d s --to {newer}").exit_code == 0
    add_record("d/current/people", newest)
    copy_over("backup", "d")
    scene(tree("d/versions/{newer}"))
  })
}

test "whichever backup is restored over whichever version, no command removes that version"
    with scenarios {
  set_time_limit(120s)
  (backup, newer, target) = (each(1..=4), each(1..=4), each(1..=4))
  if backup == newer { return }
  with_restored_backup(backup, newer, version => {
    command = "{if target >= backup { "upgrade" } else { "rollback" }} d s --to {target}"
    before = tree("d")
    for look in ["status d s", "init d", "{command} --dry-run"] {
      outcome = run_command(look)
      expect outcome.exit_code == 0 and outcome.stderr == "" and tree("d") == before
    }

    spared = "{newer}-spared.1"
    outcome = run_command(command)
    expect outcome.exit_code == 0 and outcome.stderr.ends_with(" d/versions/{spared}\n")
    expect whole_version() == target
    for later in ["upgrade d s", "rollback d s --to 1"] { expect run_command(later).stderr == "" }

    expect names_in("d/versions") == "1 {spared}" and tree("d/versions/{spared}") == version
  })
}

test "whatever fails after a restore, the newer version is spared just once, and the user is told"
    with scenarios {
  set_time_limit(120s)
  crossing = each(Crossing.all)
  with_restored_backup(crossing.from, crossing.to, version => {
    first = simulate(() => run_command(crossing.command))
    expect run_command("status d s").stdout.count("spared: ") == 1
    second = run_command(crossing.command)
    scenarios.power_loss()

    spared = "{crossing.to}-spared.1"
    expect second.exit_code == 0 and (first.stderr + second.stderr).contains("d/versions/{spared}")
    expect whole_version() == crossing.to and names_in("d/versions") == "{crossing.to} {spared}"
    expect tree("d/versions/{spared}") == version
  })
}

test "wherever a run was killed before a backup is restored, the newest record is spared"
    with scenarios {
  set_time_limit(120s)
  command = each("upgrade d s --to 4", "rollback d s --to 2")
  with_folder(() => {
    copy_over("d", "backup")
    expect run_command("upgrade d s --to 3").exit_code == 0
    on_disk(() => io.save("d/current/notes", newest))
    (_, killed) = pause_at_each_operation(command, runner => sim.kill(runner))
    if killed is none { return }
    expect not run_command("status d s").stdout.contains("spared")
    version = selected_version()
    copy_over("backup", "d")
    expect run_command("upgrade d s --to 1").exit_code == 0
    expect names_in("d/versions") == "1 {version}-spared.1"
    expect contents("d/versions/{version}-spared.1/files/notes") == newest
  })
}

test "a version is spared under the first free name, and status lists them all by name"
    with scenarios {
  with_folder_at(4, () => {
    names = ["10", "2-spared.1", "2-spared.3", "3-written-late.1", "2-spared.bak", "my-spared.1"]
    for name in names[..] + ["2"] { write_file("d/versions/{name}/files/a", name) }
    write_file("d/versions/3-spared.1", "not a folder")

    last_lines = "written late: d/versions/3-written-late.1\n"
      + ["10", "2", "2-spared.1", "2-spared.3"].map(name => "spared: d/versions/{name}\n").join("")
    expect run_command("status d s").stdout.ends_with(last_lines)
    expect run_command(each("upgrade d s", "rollback d s --to 4")).stderr.lines().size == 2
    expect names_in("d/versions")
      == "10-spared.1 2-spared.1 2-spared.2 2-spared.3 2-spared.bak 3-spared.1 3-written-late.1 4 my-spared.1"
    expect contents("d/versions/2-spared.2/files/a") == "2"
  })
}

test "a run that's refused spares nothing yet" with scenarios {
  with_restored_backup(1, 4, _ => {
    add_record("d/current/people", "torn")
    expect_refusal("upgrade d s {each("", "--to 2")}", 1, "doesn't fit people line 3")
  })
}

// The same as `with_folder`, at this version, for an ordinary user who owns all but these files.
fn with_shared_folder(version: Int, theirs: [Str], scene: fn()) {
  with_plain_folder(() => {
    on_disk(() => {
      io.save("d/contacts", "")
      for name in ["d", "d/people", "d/contacts", "d/photos", "d/photos/1.png"] {
        file_details.chown(below(".", name), 1000, 1000)
      }
    })

    main_host().edit_disk(disk => { (disk.user, disk.group) = (1000, 1000) })
    expect run_command("upgrade d s --init --to {version}").exit_code == 0
    main_host().edit_disk(disk => { disk.user = 0 })
    for name in theirs {
      on_disk(() => file_details.chown(below("d/current", name), 54321, 1000))
    }

    on_disk(() => io.sync_tree("d"))  // or a power cut would give them back
    main_host().edit_disk(disk => { disk.user = 1000 })
    scene()
  })
}

fn inode_of(file: Path) -> Int? {
  main_host().run_function(() => io.stat(file)?.inode catch e { panic("{e}") })
}

test "whichever files are another user's, a write to one that's still open has somewhere to land"
    with scenarios {
  set_time_limit(120s)
  (from, to) = (each(1..=4), each(1..=4))
  theirs = each("", "people", "contacts", "people contacts", "photos/1.png").words().list()
  with_shared_folder(from, theirs, () => {
    inodes = theirs.map(name => inode_of(below("d/current", name)))
    outcome = run_command("{if to >= from { "upgrade" } else { "rollback" }} d s --to {to}")
    expect outcome.exit_code == 0 and selected_version() == to

    // Each step replaces people, and the last contacts too. What it writes is this user's own.
    var expected = Set.of(["{to}"])
    for index, name in theirs {
      home = match name {
        "people" if from != to => "{from}-spared.1"
        "contacts" if from < to == 4 => "3-spared.1"
        "contacts" if to < from == 4 => "4-spared.1"
        else => "{to}"
      }

      expect inode_of(below("d/versions", "{home}/files/{name}")) == inodes[index]
      expect outcome.stderr.contains("d/versions/{home}\n") == home.contains("spared")
      expected.add(home)
    }

    expect names_in("d/versions") == expected.keys().sorted().join(" ")
    expect outcome.stderr.lines().size == expected.size - 1
  })
}

test "whatever fails, a version with another user's record file is spared, and the user is told why"
    with scenarios {
  set_time_limit(120s)
  crossing = each(Crossing.all)
  with_shared_folder(crossing.from, ["people"], () => {
    inode = inode_of("d/current/people")
    first = simulate(() => run_command(crossing.command))
    second = run_command(crossing.command)
    scenarios.power_loss()

    spared = "{crossing.from}-spared.1"
    expect second.exit_code == 0 and selected_version() == crossing.to
    expect (first.stderr + second.stderr).contains(
      "can't tell whether people is open for writing, so it's spared as d/versions/{spared}"
    )
    expect inode_of(below("d/versions", "{spared}/files/people")) == inode
    expect names_in("d/versions").words().count() == 2
  })
}
