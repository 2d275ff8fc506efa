// What becomes of a version that the marker no longer selects. It's renamed in one of three ways:
//
//   N-written-late.K  The last look at it found a write that the next version doesn't have.
//   N-spared.K        It may have records that no other version has, now or after a later write.
//   N-discarded       Neither is so.
//
// Only a discarded version is then removed. Under its bare number, what a kill left of it would
// pass for a version that no run was replacing.
import io
import ./late_writes
import ./marker
import ./output
import ./refusals { Reported }
import ./removals
import ./steps { Version }

const written_late_suffix = "-written-late"
const spared_suffix = "-spared"
const discarded_suffix = "-discarded"

// Returns the versions that a commit has replaced, and not yet dealt with.
pub fn replaced_versions(top: io.Folder, selected: Version) -> List<Version> {
  claim if succeeds { not result.has(selected) }

  // Such a commit never moved the marker. If that's moved since, a restore did it.
  if marker.announced(top) is not none { return [] }
  late_writes.sighted(marker.names_in_versions(top)).filter(version => version != selected)
}

// Makes the last look of the commit that selected this version, if that's still to be made. After a
// late write, the old version gets a name that no sweep removes, and this fails to say so.
pub fn look_back(top: io.Folder, selected: Version) {
  // The selected version is never renamed, and nor is one that a power cut could select again.
  claim before rescue(_, version) { version != selected and io.Folder.sync(_, "") returned _ }

  for version in replaced_versions(top, selected) {
    top.sync()
    (sign, path) = rescue(top, version) else continue
    top.sync(marker.versions)

    // A kill between these two makes the next run say it again. The other way around, none would.
    output.tell("version {selected} is committed, but {sign}. See {top.name_of(path)}")
    late_writes.forget_sightings(top)
    fail Reported { reason: :busy }
  }
}

// Returns the sign of a late write to this version, and the path that the version now has.
fn rescue(top: io.Folder, version: Version) -> (Text, Text)? {
  sighting = late_writes.read_sighting(top, version)
  root = marker.root_of(version)
  if not top.exists(root) {
    // A run renamed it, and was killed before it could say so.
    for path in written_late_roots(top) {
      if top.stat(path)?.inode == sighting?.inode {
        return ("another program was using the files", copy path)
      }
    }

    return none
  }

  sign = match sighting {
    some(seen) => try seen.find_other_writer(top, version)
    none => late_writes.damage(version)
  }

  path = unused_root(top, version, written_late_suffix)
  top.rename_new(root, path)
  (sign, path)
}

// Ends the commit that has just selected this version. After a kill, a sweep does that instead.
pub fn end_commit(top: io.Folder, selected: Version) {
  claim before discard(_, version) { version != selected }
  claim before spare(_, version, _) { version != selected }

  // A version is only discarded if a run was replacing it.
  claim before discard(_, version) {
    last replaced_versions(_, selected) returned replaced and replaced.has(version)
  }

  look_back(top, selected)
  for version in replaced_versions(top, selected) { retire(top, version) }
  late_writes.forget_sightings(top)
}

// Spares or discards a replaced version whose last look found no write.
pub fn retire(top: io.Folder, version: Version) {
  // It's only discarded once each file that was replaced is known not to be open for writing.
  claim before discard(_, given) {
    given == version
      and last late_writes.read_sighting(_, version) returned some(seen)
      and every name in seen.replaced {
        io.Folder.is_open_for_writing(_, "{marker.files_of(version)}/{name}") returned some(false)
      }
  }

  if not top.exists(marker.root_of(version)) { return }
  match late_writes.find_doubt(top, version) {
    some(doubt) => spare(top, version, doubt)
    none => discard(top, version)
  }
}

pub fn spare(top: io.Folder, version: Version, why: Str) {
  path = unused_root(top, version, spared_suffix)

  // A kill between these two makes the next run say it again. The other way around, none would.
  output.tell("{why}, so it's spared as {top.name_of(path)}")
  top.rename_new(marker.root_of(version), path)
}

fn discard(top: io.Folder, version: Version) {
  remove_discarded(top, version)  // A backup may have brought one back.
  top.rename_new(marker.root_of(version), discarded_root_of(version))
}

pub fn remove_discarded(top: io.Folder, version: Version) {
  claim before io.Folder.remove_tree(_, path, _) { path == "versions/{version}-discarded" }

  removals.remove_tree(top, discarded_root_of(version))
}

pub fn discarded_root_of(version: Version) -> Text { marker.root_of(version) + discarded_suffix }
pub fn discarded(names: [Text]) -> List<Version> { marker.numbered(names, discarded_suffix) }
pub fn written_late_roots(top: io.Folder) -> List<Text> { renamed_roots(top, written_late_suffix) }
pub fn spared_roots(top: io.Folder) -> List<Text> { renamed_roots(top, spared_suffix) }

// Returns versions/N`suffix`.K, with the first free K.
fn unused_root(top: io.Folder, version: Version, suffix: Str) -> Text {
  "{marker.versions}/" + marker.unused_name(top, marker.versions, "{version}{suffix}")
}

// Returns the path of each folder that has such a name, ordered by name.
fn renamed_roots(top: io.Folder, suffix: Str) -> List<Text> {
  top.list(marker.versions).filter_map(entry => {
    (version, number) = entry.name.cut_text("{suffix}.")
    _ = try marker.version_named(version)
    _ = try (try number).to_u64()
    if entry.stat.kind == :folder { "{marker.versions}/{entry.name}" } else { none }
  })
}

// Returns the other paths that a file of one version has in those that are spared, or may yet be.
pub fn links_to(top: io.Folder, path: Str) -> List<Text> {
  below = path.strip_prefix("{marker.versions}/") else return []
  inside = below.cut('/').1 else return []
  file = top.stat(path) else return []
  numbered = marker.numbered(marker.names_in_versions(top))
  roots = spared_roots(top) + numbered.map(marker.root_of)
  roots.map(root => "{root}/{inside}").filter(other => other != path and is_at(top, file, other))
}

// A spared version may be anyone's, and have anything in it.
fn is_at(top: io.Folder, file: io.Stat, path: Str) -> Bool {
  stat = top.stat(path) catch io.Error { reason: :denied | :missing | :not_folder | :link, .. } {
    none
  }

  stat?.is_same_file(file) == true
}
