// What earlier commits and runs have left beside the selected version, and the sweep that clears it
// away. The sweep, its forecast, the lock and `status` all go by the one list that `find` makes.
import io
import ./adoption
import ./drafts
import ./late_writes
import ./marker
import ./old_versions
import ./refusals
import ./steps { Version }

type Leftover =
  | sighting(Version)      // what a commit saw of that version
  | stray(Version)         // no run was building or replacing it, as after a backup is restored
  | replaced(Version)      // its commit was interrupted after the marker had moved
  | unfinished(Version)    // the pending marker leads to it
  | not_a_folder(Version)  // something else has its name, and is left alone
  | discarded(Version)
  | pending_marker
  | originals  // the old names of the files that version 1 adopted

// The last two cases are only places to look, and `is_there` tells whether they hold anything.
fn find(top: io.Folder, selected: Version) -> List<Leftover> {
  claim if succeeds {
    last old_versions.replaced_versions(_, selected) returned replaced
      and every leftover in result {
        match leftover {
          :stray(version) => version != selected
          :replaced(version) => version != selected and replaced.has(version)
          :unfinished(version) => {
            version != selected and marker.read(_, marker.pending) returned some(version)
          }
          else => true
        }
      }
  }

  (announced, replaced) = (marker.announced(top), old_versions.replaced_versions(top, selected))
  names = marker.names_in_versions(top)
  var strays = List<Leftover>(), others = List<Leftover>()
  for version in marker.numbered(names) {
    if version == selected { continue }
    if version == announced {
      others.push(:unfinished(version))
    } else if replaced.has(version) {
      others.push(:replaced(version))
    } else if top.stat(marker.root_of(version))?.kind == :folder {
      strays.push(:stray(version))
    } else {
      others.push(:not_a_folder(version))
    }
  }

  sightings = late_writes.sighted(names).map(version => Leftover.sighting(version))
  discarded = old_versions.discarded(names).map(version => Leftover.discarded(version))
  var found = sightings + strays + others + discarded
  found.push(:pending_marker)
  if selected == 1 { found.push(:originals) }
  found
}

fn Leftover.is_there(self, top: io.Folder) -> Bool {
  match self {
    :pending_marker => top.exists(marker.pending)
    :originals => adoption.has_leftovers(top)
    else => true
  }
}

// Returns whether a sweep has nothing to do.
pub fn is_clear(top: io.Folder, selected: Version) -> Bool {
  not find(top, selected).any(leftover => leftover.is_there(top))
}

// Removes each leftover, except for the versions that have to be spared.
pub fn sweep(top: io.Folder, selected: Version) {
  // The selected version is never removed, and nor is one that a power cut could select again.
  claim before drafts.remove(_, version) { version != selected and io.Folder.sync returned _ }
  claim before old_versions.discard(_, version) {
    version != selected and io.Folder.sync returned _
  }

  claim before old_versions.spare(_, version, _) {
    version != selected and io.Folder.sync returned _
  }

  // Nor is one whose last look is still to be made.
  claim before drafts.remove(_, _) { old_versions.look_back(_, selected) returned _ }
  claim before old_versions.discard(_, _) { old_versions.look_back(_, selected) returned _ }

  // A version is only removed if a run was building it, or has discarded it.
  claim before drafts.remove(_, version) { marker.read(_, marker.pending) returned some(version) }
  claim never uses io.Folder.remove_tree except [drafts.remove, old_versions.remove_discarded]

  // And it's only discarded if a run was replacing it.
  claim never uses old_versions.discard except [old_versions.retire]
  claim before old_versions.discard(_, version) {
    last old_versions.replaced_versions(_, selected) returned replaced and replaced.has(version)
  }

  old_versions.look_back(top, selected)
  marker.sync(top)

  // Versions are renamed first, while the sightings and the pending marker still say what each is.
  for leftover in find(top, selected) { leftover.rename(top) }
  for leftover in find(top, selected) { leftover.remove(top) }
}

fn Leftover.rename(self, top: io.Folder) {
  match self {
    :stray(version) => {
      old_versions.spare(top, version, "no run was building or replacing version {version}")
    }
    :replaced(version) => old_versions.retire(top, version)
    else => {}
  }
}

fn Leftover.remove(self, top: io.Folder) {
  match self {
    :sighting(version) => top.remove(late_writes.sighting_path(version))
    :unfinished(version) => drafts.remove(top, version)
    :discarded(version) => old_versions.remove_discarded(top, version)
    :pending_marker => top.remove(marker.pending)
    :originals => adoption.remove_originals(top)
    :stray(_) | :replaced(_) | :not_a_folder(_) => {}
  }
}

// Returns the paths of all that a sweep would remove or rename.
pub fn paths(top: io.Folder, selected: Version) -> List<Text> {
  find(top, selected).flat_map(leftover => leftover.paths(top))
}

fn Leftover.paths(self, top: io.Folder) -> List<Text> {
  match self {
    :sighting(version) => [late_writes.sighting_path(version)]
    :stray(version) => [marker.root_of(version)]
    :replaced(version) | :unfinished(version) | :not_a_folder(version) => {
      paths_of_tree(top, marker.root_of(version))
    }
    :discarded(version) => paths_of_tree(top, old_versions.discarded_root_of(version))
    :pending_marker => if @is_there(top) { [marker.pending] } else { [] }
    :originals => adoption.leftovers(top)
  }
}

fn paths_of_tree(top: io.Folder, root: Str) -> List<Text> {
  entries = top.walk(root, _ => true) catch e { fail refusals.unreadable(e) }
  [copy root][..] + entries.map(entry => "{root}/{entry.name}")
}

// Returns the path of each version that's been spared, or that a sweep will find astray, in order.
pub fn spared_roots(top: io.Folder, selected: Version) -> List<Text> {
  var roots = old_versions.spared_roots(top)
  for leftover in find(top, selected) {
    if leftover is :stray(version) { roots.push(marker.root_of(version)) }
  }

  roots.sorted()
}

// Returns whether `status` should say that an interrupted run left files behind.
pub fn show_interruption(top: io.Folder, selected: Version) -> Bool {
  find(top, selected).any(leftover => match leftover {
    :replaced(_) | :unfinished(_) | :not_a_folder(_) | :discarded(_) => true
    :pending_marker => leftover.is_there(top)
    :sighting(_) | :stray(_) | :originals => false
  })
}
