// A version that may have records which no other has is spared. It gets a name that nothing
// removes.
import io
import ./late_writes
import ./marker
import ./refusals
import ./steps { Version }

const suffix = "-spared"

// Returns the versions that the marker doesn't select, and that no run was building or replacing.
// Copying an older backup over the folder leaves one.
pub fn strays(top: io.Folder, selected: Version) -> List<Version> {
  claim if succeeds { not result.has(selected) }

  (announced, replaced) = (marker.announced(top), late_writes.replaced_versions(top, selected))
  marker.numbered(top).filter(version => {
    version != selected
      and version != announced
      and not replaced.has(version)
      and top.stat(marker.root_of(version))?.kind == :folder
  })
}

pub fn spare(top: io.Folder, version: Version, why: Str) {
  path = marker.unused_root(top, version, suffix)

  // A kill between these two makes the next run say it again. The other way around, none would.
  refusals.tell("{why}, so it's spared as {top.name_of(path)}")
  top.rename_new(marker.root_of(version), path)
}

// Returns the path of each version that's been spared, or is still to be, ordered by name.
pub fn paths(top: io.Folder, selected: Version) -> List<Text> {
  (marker.renamed_roots(top, suffix) + strays(top, selected).map(marker.root_of)).sorted()
}

// Returns the other paths that a file of one version has in those that are spared, or may yet be.
pub fn links_to(top: io.Folder, path: Str) -> List<Text> {
  below = path.strip_prefix("{marker.versions}/") else return []
  inside = below.cut('/').1 else return []
  file = top.stat(path) else return []
  roots = marker.renamed_roots(top, suffix) + marker.numbered(top).map(marker.root_of)
  roots.map(root => "{root}/{inside}").filter(other => other != path and is_at(top, file, other))
}

// A spared version may be anyone's, and have anything in it.
fn is_at(top: io.Folder, file: io.Stat, path: Str) -> Bool {
  stat = top.stat(path) catch io.Error { reason: :denied | :missing | :not_folder | :link, .. } {
    none
  }

  stat?.is_same_file(file) == true
}
