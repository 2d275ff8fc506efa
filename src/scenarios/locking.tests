// Two commands at once, and a command beside an application that holds the lock.
import io
import sim
import server/scenarios { CommandResult, check_concurrent, main_host, run_command, write_file }
import /src/helpers { steps_text }
import ./fixtures { newer_people, with_folder_at, with_newer_records, with_plain_folder }
import ./machine { pause_at_each_operation, tree }

table Concurrent | arguments: Str {
  init           | "init d"
  status         | "status d s"
  upgrade        | "upgrade d s"
  rollback       | "rollback d s --to 2"
}

test "two commands at once act as if one ran after the other" with scenarios {
  set_time_limit(120s)
  (first, second) = (each(Concurrent.all), each(Concurrent.all))
  with_folder_at(3, () => {
    check_concurrent(first.arguments, second.arguments, busy: ["has locked"])
  })
}

test "a merge and another command at once act as if one ran after the other" with scenarios {
  set_time_limit(120s)
  merge = "rollback d s --to 2 --merge"
  other = each(merge, "upgrade d s", "status d s")
  with_newer_records(newer_people, () => check_concurrent(merge, other, busy: ["has locked"]))
}

test "--init and another command at once act as if one ran after the other" with scenarios {
  set_time_limit(120s)
  launch = "upgrade {each("d", "new")} s --init --to 2"
  other = each(launch, "{launch} --dry-run", "init d", "upgrade d s")
  with_plain_folder(() => check_concurrent(launch, other, busy: ["has locked"]))
}

// Runs a command while the application holds its shared lock.
fn run_beside_application(command: Str) -> CommandResult {
  main_host().run_function(() => {
    _lock = io.lock("d/", shared: true) catch e { panic("{e}") }
    run_command(command)
  })
}

// Expects the application's lock to stop this upgrade just if it has something to change.
fn expect_to_wait_only_for_work(command: Str) {
  before = tree("d")
  beside = run_beside_application("{command} --wait 5ms")
  expect tree("d") == before

  alone = run_command(command)
  if tree("d") == before {
    expect beside == alone
  } else {
    expect beside
      == CommandResult { exit_code: 4, stderr: "migrate: another program has locked d\n" }
  }
}

test "wherever a run was killed, an upgrade waits for the application just if it has work to do"
    with scenarios {
  set_time_limit(120s)
  target = each(1, 2)
  with_plain_folder(() => {
    command = "upgrade d s --init --to {target}"
    (_, killed) = pause_at_each_operation(command, runner => sim.kill(runner))
    if killed is not none { expect_to_wait_only_for_work(command) }
  })
}

test "whatever else is in the folder, an upgrade waits for the application just if it has work to do"
    with scenarios {
  version = each(1, 4)
  name = each(
    "readme",
    "people",
    "photos/2.png",
    "current.next",
    "versions/2/files/a",
    "versions/2-seen.json",
    "versions/2-discarded/files/a",
    "versions/2-spared.1/files/a",
    "versions/2-written-late.1/files/a",
  )
  with_folder_at(version, () => {
    write_file("d/{name}", "")
    expect_to_wait_only_for_work("upgrade d s --to {each(version, 4)} {each("", "--init")}")
  })
}

test "an upgrade doesn't wait for the application to refuse a folder that's past its target"
    with scenarios {
  with_folder_at(4, () => {
    expect_to_wait_only_for_work("upgrade d s --to 3")
    write_file("s", steps_text([]))
    expect_to_wait_only_for_work("upgrade d s")
  })
}

test "a rollback waits for the application" with scenarios {
  with_folder_at(4, () => {
    before = tree("d")
    expect run_beside_application("rollback d s --to 3 --wait 5ms").exit_code == 4
    expect tree("d") == before
  })
}
