// What each command does, and what it prints.
import io
import ./adoption
import ./marker
import ./refusals { Refusal }

pub fn init(path: Path, wait: Duration) {
  top = io.Folder.open_or_create(path)
  _lock = top.lock(wait) catch io.Error { reason: :busy, .. } {
    fail Refusal(:busy, "another program has locked {top.name}")
  }

  if not top.exists(marker.current) { adoption.adopt(top) }
  version = marker.read(top, marker.current) else fail top.error(marker.current, :missing)
  if version == 1 {
    top.sync()  // A run that was killed may have left the marker unsynced.
    adoption.remove_originals(top)
  }

  Console.print("at version {version}")
}
