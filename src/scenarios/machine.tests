// Helpers that look at the simulated machine's disk, change it, and run commands on it.
import file_details
import io
import json
import sim
import server/scenarios { CommandResult, main_host, run_command }

fn describe_tree(path: Path) -> Text {
  folder = io.Folder.open_to_read(path)
  lines = folder.walk("", _ => true).map(entry => {
    details = file_details.metadata_in(folder, entry.name) else panic("it was just listed")
    contents = match entry.stat.kind {
      :file => folder.read(entry.name)
      :link => file_details.link_target_in(folder, entry.name)
      else => []
    }

    "{entry.name} {details.mode.to_radix(8, 3)} {details.user} {contents.utf8_lossy()}"
  })

  lines.join("\n")
}

// Describes all that's below a folder: names, modes, owners, contents and where links lead.
pub fn tree(folder: Path) -> Text {
  main_host().run_function(() => describe_tree(folder) catch e { "{e}" })
}

pub fn on_disk(f: fn() fails io.Error) {
  main_host().run_function(() => f() catch e { panic("the test's own change failed: {e}") })
}

pub fn below(folder: Path, name: Str) -> Path {
  folder.inside(name) else panic("{name} is a plain path")
}

// Reads a file as the application would, following the marker.
pub fn contents(file: Path) -> Text? {
  main_host().run_function(() => some(io.read_text(file)) catch e {
    expect e.reason == :missing
    none
  })
}

pub fn names_in(folder: Path) -> Text {
  main_host().run_function(() => io.list_names(folder).join(" ") catch e { "{e}" })
}

pub fn add_record(file: Path, line: Str) { on_disk(() => io.append_lines(file, "{line}\n")) }

// Returns each record with its fields sorted, since one that's moved back goes at the end of its
// record.
pub fn sorted_fields(text: Str) -> List<Text> {
  text.lines().map(line => json.normalize(line) catch e { panic("{line} isn't JSON: {e}") })
}

pub fn selected_version() -> Int {
  target = main_host().run_function(() => file_details.link_target("d/current") catch _ { [] })
  target.split('/').get(1)?.to_int() else panic("there's no marker")
}

pub fn point_marker_at(target: Path) {
  on_disk(() => {
    io.remove("d/current")
    file_details.make_symlink(target, "d/current")
  })
}

pub fn expect_no_leftovers(version: Int) {
  expect names_in("d") == "current versions" and names_in("d/versions") == "{version}"
}

pub fn expect_output(command: Str, lines: [Str], exit_code: Int = 0, stderr: Str = "") {
  stdout = lines.map(line => "{line}\n").join("")
  expect run_command(command) == CommandResult { exit_code, stdout, stderr }
}

// Expects a command to exit with this code and these words, and to leave the folder as it was.
pub fn expect_refusal(command: Str, exit_code: Int, words: Str) {
  before = tree("d")
  outcome = run_command(command)
  expect outcome.exit_code == exit_code and outcome.stderr.contains(words)
  expect tree("d") == before
}

// The same as `expect_refusal`, for a command that also has to print just these lines.
pub fn expect_refusal_after(lines: [Str], command: Str, exit_code: Int, words: Str) {
  before = tree("d")
  outcome = run_command(command)
  expect outcome.exit_code == exit_code and outcome.stderr.contains(words)
  expect outcome.stdout == lines.map(line => "{line}\n").join("") and tree("d") == before
}

// Pauses a command just before one of its file operations, for `meanwhile`, which can kill the
// runner that it's given. Its result is none if the command had ended by then.
pub fn pause_at<T>(
  operation: Int,
  command: Str,
  meanwhile: concurrent fn(Int) -> T,
) -> (CommandResult, T?) {
  sim.pause_at_file_operation(
    operation,
    1m,
    () => run_command(command),
    runner => meanwhile(runner),
  )
}

// The same, in one run of the test for each of the command's file operations, and one with no
// pause.
pub fn pause_at_each_operation<T>(
  command: Str,
  meanwhile: concurrent fn(Int) -> T,
) -> (CommandResult, T?) {
  counted = sim.in_own_run(() => {
    earlier = sim.file_operations()
    _ = run_command(command)
    "{sim.file_operations() - earlier}".into_bytes()
  })

  count = counted.to_int() else panic("it's a number")
  operation = each(1..=count + 1)
  (outcome, result) = pause_at(operation, command, runner => meanwhile(runner))
  expect (result is none) == (operation > count)  // So no operation was left out.
  (outcome, result)
}
