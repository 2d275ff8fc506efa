// What each command does, and what it prints.
import io
import ./adoption
import ./data_folder
import ./marker
import ./steps { Step, Version }

pub fn init(path: Path, wait: Duration) {
  top = io.Folder.open_or_create(path)
  _lock = data_folder.lock(top, :change, wait)
  if not top.exists(marker.current) { adoption.adopt(top) }
  version = marker.read(top, marker.current) else fail top.error(marker.current, :missing)
  if version == 1 {
    top.sync()  // A run that was killed may have left the marker unsynced.
    adoption.remove_originals(top)
  }

  Console.print("at version {version}")
}

pub fn status(path: Path, known: [Step], wait: Duration) {
  claim never uses files except [files.read, data_folder.open]

  folder = data_folder.open(path, known, :look, wait)
  Console.print("at {position(folder.version, known)}")
  for step in known[folder.version - 1..] {
    Console.print("remains: {title(step)}: {step.outlook().description}")
  }

  if folder.was_interrupted() {
    Console.print(
      "an interrupted run left files behind, which the next upgrade or rollback removes"
    )
  }
}

fn title(step: Step) -> Text { "step {step.version} ({step.about})" }

fn position(version: Version, known: [Step]) -> Text {
  latest = steps.latest(known)
  remaining = match latest - version {
    0 => "up to date"
    1 => "1 step remains"
    else => "{latest - version} steps remain"
  }

  "version {version} of {latest}, {remaining}"
}
