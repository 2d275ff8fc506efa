// A data folder, which is locked for as long as it's open. Beside the application's files, each
// version has its history and the files that were kept for a rollback, so the one rename of the
// marker commits them all.
part data_folder/commits, data_folder/foresight, data_folder/reading

import file_details
import io
import json
import unix { Metadata }
import ./acls
import ./adoption
import ./drafts { Draft }
import ./forecasts { Forecast }
import ./history { History, KeptFile }
import ./insides
import ./late_writes { Sighting }
import ./leftovers
import ./locks { Access }
import ./marker
import ./old_versions
import ./readers { Readers }
import ./record_files { Files, RecordFile }
import ./refusals { Refusal }
import ./steps { Step, Version }
import ./users

const history_file = "history.json"
const kept_shelf = "kept"        // The files from before each step that lost something.
const aside_shelf = "set-aside"  // What a rollback couldn't carry back, and what it merged with.

pub type DataFolder {
  path: Path,
  top: io.Folder,
  _lock: io.Lock,
  pub readonly is_exclusive: Bool,  // if not, the application may be running
  pub readonly version: Version,
  pub readonly history: History,

  // It has no marker yet. It reads as the version 1 that `adopt` would make of it.
  pub readonly is_plain: Bool = false,
}

pub fn open(
  path: Path,
  known: [Step],
  access: Access,
  wait: Duration,
  may_be_plain: Bool = false,
) -> DataFolder {
  // A folder that's newer than every known step can't be opened, and trying doesn't change it.
  claim if succeeds {
    if result.is_plain {
      may_be_plain and result.version == 1 and marker.read(link: marker.current) returned none
    } else {
      marker.read(link: marker.current) returned some(result.version)
    }
  }

  claim if succeeds { result.version <= known.size + 1 }
  claim never uses files except [files.read, io.Folder.open_to_edit, io.Folder.lock]

  // It only counts as exclusive if it has the lock that keeps the application out. Otherwise it's
  // only to be looked at, or has no step to go through.
  claim if succeeds and result.is_exclusive { io.Folder.lock(shared: false) returned _ }
  claim if succeeds {
    match access {
      :look => not result.is_exclusive
      :change => result.is_exclusive
      :reach(target) => result.is_exclusive or (result.version >= target and not result.is_plain)
    }
  }

  // A rollback trusts the history. So each applied step has its own receipt, which lists all the
  // step's files, or else there are none on its shelf.
  claim if succeeds {
    result.history.receipts.size == result.version - 1
      and every index, receipt in result.history.receipts {
        receipt.fingerprint == known[index].fingerprint and match receipt.kept {
          some(list) => list.map(kept => kept.name) == known[index].file_names()
          none => io.Folder.exists(_, kept_folder(result.version, index + 1)) returned false
        }
      }
  }

  top = if access == :look { io.Folder.open_to_read(path) } else { io.Folder.open_to_edit(path) }
  (held, is_exclusive) = match access {
    :reach(target) => locks.lock_to_reach(top, target, wait)
    else => (locks.lock(top, access, wait), access == :change)
  }

  found = marker.read(top, marker.current)
  if access is :reach(target) and not is_exclusive and (found else 0) < target {
    fail refusals.interference()
  }

  version = found else {
    if may_be_plain {
      _ = adoption.inspect(top, path)
      return DataFolder {
        path,
        top,
        _lock: held,
        is_exclusive,
        version: 1,
        history: History {},
        is_plain: true,
      }
    }

    insides.refuse_files_of_a_version(path)
    advice = "run init on it first, or upgrade it with --init"
    fail Refusal(:folder, "{top.name} has no version marker, so {advice}")
  }

  latest = steps.latest(known)
  if version > latest {
    fail Refusal(:newer, "{top.name} is at version {version}, but the steps only go up to {latest}")
  }

  _ = top.subfolder(marker.files_of(version))  // This fails if the marker leads nowhere.
  applied = read_history(top, version)
  for index, receipt in applied.receipts {
    if receipt.fingerprint != known[index].fingerprint {
      fail Refusal(:request, "step {index + 2} isn't the one that was applied to {top.name}")
    }

    is_complete = match receipt.kept {
      some(list) => list.map(kept => kept.name) == known[index].file_names()
      none => not top.exists(kept_folder(version, index + 1))
    }

    if not is_complete {
      fail Refusal(
        :folder,
        "{top.name}'s history doesn't list the files that step {index + 2} kept",
      )
    }
  }

  DataFolder { path, top, _lock: held, is_exclusive, version, history: applied }
}

// Does what `init` does, without letting go of the lock.
pub fn DataFolder.adopt(edit self) {
  require @is_plain
  proved require @is_exclusive

  if adoption.ensure_marker(@top, @path) != 1 { fail refusals.interference() }

  @is_plain = false
}

// Returns where a version has the files that were kept from an earlier one.
fn kept_folder(version: Version, earlier: Int) -> Text {
  "{marker.root_of(version)}/{kept_shelf}/{earlier}"
}

fn read_history(top: io.Folder, version: Version) -> History {
  claim if succeeds { result.receipts.size == version - 1 }

  if version == 1 { return History {} }
  path = "{marker.root_of(version)}/{history_file}"
  saved = json.decode_saved<History>(top.read(path)) catch json.Error(e) {
    fail Refusal(:folder, "{top.name_of(path)}: {e}")
  }

  if saved.receipts.size != version - 1 {
    fail Refusal(:folder, "{top.name_of(path)} isn't the history of version {version}")
  }

  saved
}

// Returns the path in the data folder of a path in the selected version.
fn DataFolder.locate(self, path: Str) -> Text { "{marker.root_of(@version)}/{path}" }

// Fails if the commit that selected this version was interrupted, and so missed a late write.
pub fn DataFolder.finish_last_look(self) {
  proved require @is_exclusive

  old_versions.look_back(@top, @version)
}

pub fn DataFolder.sync(self) { marker.sync(@top) }

pub fn DataFolder.sweep(self) {
  require not @is_plain  // Without a marker, version 1 may be unfinished.
  proved require @is_exclusive

  // What's cleared away is what this version leaves over, and so never the version itself.
  claim before leftovers.sweep(_, selected) { selected == @version }
  claim never uses files except [leftovers.sweep]

  leftovers.sweep(@top, @version)
}

pub fn DataFolder.was_interrupted(self) -> Bool { leftovers.show_interruption(@top, @version) }

// Returns the paths of the folders that rollbacks have set files aside in.
pub fn DataFolder.set_aside_folders(self) -> List<Text> {
  shelf = @locate(aside_shelf)
  labels = @top.list_names(shelf) catch io.Error { reason: :missing, .. } { [] }
  labels.map(label => @top.name_of("{shelf}/{label}"))
}

pub fn DataFolder.written_late_folders(self) -> List<Text> {
  old_versions.written_late_roots(@top).map(path => @top.name_of(path))
}

pub fn DataFolder.spared_folders(self) -> List<Text> {
  leftovers.spared_roots(@top, @version).map(path => @top.name_of(path))
}
