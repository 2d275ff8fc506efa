// Looks for what an application that ignores the lock writes to a version that's being replaced.
// What the commit saw is on the disk until its last look, so the run after a kill can make that
// look. old_versions.stet acts on what's found.
import codec
import file_details
import io
import json { Json }
import sha256 { Sha256 }
import ./marker
import ./refusals
import ./steps { Version }

// What a commit saw of the version that it replaces.
pub data Sighting {
  inode: Int,            // of the version's folder, to find it again once it's renamed
  replaced: List<Text>,  // the record files that the next version doesn't share
  digest: Text,
}

Sighting is Json { is_saved = true }

const sighting_suffix = "-seen.json"

pub fn sighting_path(version: Version) -> Text { marker.root_of(version) + sighting_suffix }

// A write in place to a file that isn't replaced doesn't count, since both versions share it. Nor
// does a device's number, which can change when the machine restarts.
fn digest_of(entries: [io.Entry], replaced: [Text]) -> Text {
  var hash = Sha256.new()
  for entry in entries {
    hash.add("{entry.name}\0{entry.stat.inode}")
    if entry.name.strip_prefix("files/") is some(name) and replaced.has(name) {
      hash.add(" {entry.stat.size} {entry.stat.modified}")
    }

    hash.add("\0")
  }

  codec.hex(hash.digest())
}

// `entries` is all that the version held, from before the replaced files were read.
pub fn save_sighting(
  top: io.Folder,
  version: Version,
  entries: [io.Entry],
  replaced: [Text],
) -> Sighting {
  claim if succeeds {
    io.File.sync returned _ and io.Folder.sync(_, marker.versions) returned _
  }

  inode = file_details.metadata_of(top.subfolder(marker.root_of(version))).inode
  sighting = Sighting { inode, replaced: copy replaced, digest: digest_of(entries, replaced) }
  file = top.create_new(sighting_path(version), replacing: none, mode: 0o600)
  file_details.set_metadata(file, mode: 0o644)  // Another of the folder's users may resume the run.
  file.add(json.encode(sighting) + "\n")
  file.sync()
  top.sync(marker.versions)
  sighting
}

// Describes a sign of an application that would lose what it writes to this version.
pub fn Sighting.find_other_writer(self, top: io.Folder, version: Version) -> Text? {
  for name in @replaced {
    if top.is_open_for_writing("{marker.files_of(version)}/{name}") == true {
      return "another program has {name} open for writing"
    }
  }

  now = digest_of(top.walk(marker.root_of(version), _ => true), @replaced)
  if now == @digest { none } else { refusals.changed_meanwhile }
}

// Returns none if it's damaged.
pub fn read_sighting(top: io.Folder, version: Version) -> Sighting? {
  saved = top.read(sighting_path(version))
  some(json.decode_saved<Sighting>(saved)) catch _ { none }
}

pub fn damage(version: Version) -> Text {
  "what was seen of version {version} is damaged, so a late write can't be ruled out"
}

// Says why a write could still come to a version whose last look found none. The kernel won't tell
// an ordinary user whether another's file is open.
pub fn find_doubt(top: io.Folder, version: Version) -> Text? {
  sighting = read_sighting(top, version) else return damage(version)
  for name in sighting.replaced {
    if top.is_open_for_writing("{marker.files_of(version)}/{name}") != false {
      return "version {version} is replaced, but this run can't tell whether {name} is open for writing"
    }
  }

  none
}

// Returns each version that has a sighting among these names.
pub fn sighted(names: [Text]) -> List<Version> { marker.numbered(names, sighting_suffix) }

// This has to come after a replaced version is renamed, or nothing would show that it was replaced.
pub fn forget_sightings(top: io.Folder) {
  for version in sighted(marker.names_in_versions(top)) { top.remove(sighting_path(version)) }
}
