// A data folder that has a marker, and is locked for as long as it's open.
import io
import ./marker
import ./refusals { Refusal }
import ./steps { Step, Version }

pub type Access = look | change

pub type DataFolder { top: io.Folder, _lock: io.Lock, pub readonly version: Version }

// The kernel releases the lock however the program ends, so it's never left stale.
pub fn lock(top: io.Folder, access: Access, wait: Duration) -> io.Lock {
  top.lock(wait, shared: access == :look) catch io.Error { reason: :busy, .. } {
    fail Refusal(:busy, "another program has locked {top.name}")
  }
}

pub fn open(path: Path, known: [Step], access: Access, wait: Duration) -> DataFolder {
  // A folder that's newer than every known step can't be opened, and trying doesn't change it.
  claim if succeeds {
    marker.read(link: marker.current) returned some(result.version)
  }

  claim if succeeds { result.version <= known.size + 1 }
  claim never uses files except [files.read, io.Folder.open_to_edit, io.Folder.lock]

  top = if access == :look { io.Folder.open_to_read(path) } else { io.Folder.open_to_edit(path) }
  held = lock(top, access, wait)
  version = marker.read(top, marker.current)
    else fail Refusal(:folder, "{top.name} has no version marker, so run init on it first")
  latest = steps.latest(known)
  if version > latest {
    fail Refusal(:newer, "{top.name} is at version {version}, but the steps only go up to {latest}")
  }

  _ = top.subfolder(marker.files_of(version))  // This fails if the marker leads nowhere.
  DataFolder { top, _lock: held, version }
}

fn DataFolder.unselected_versions(self) -> List<Version> {
  @top.list_names(marker.versions).filter_map(name => {
    version = try Version.of(try name.to_int())
    if name == "{version}" and version != @version { version } else { none }
  })
}

pub fn DataFolder.was_interrupted(self) -> Bool {
  @top.exists(marker.pending) or not @unselected_versions().is_empty()
}
