// A version that may have records which no other has is spared. It gets a name that nothing
// removes.
import io
import ./late_writes
import ./marker
import ./refusals
import ./steps { Version }

const suffix = "-spared"

// Returns the versions that the marker doesn't select, and that no run was building or replacing.
// Copying an older backup over the folder leaves one.
pub fn strays(top: io.Folder, selected: Version) -> List<Version> {
  claim if succeeds { not result.has(selected) }

  (announced, replaced) = (marker.announced(top), late_writes.replaced_versions(top, selected))
  marker.numbered(top).filter(version => {
    version != selected
      and version != announced
      and not replaced.has(version)
      and top.stat(marker.root_of(version))?.kind == :folder
  })
}

pub fn spare(top: io.Folder, version: Version, why: Str) {
  path = marker.unused_root(top, version, suffix)

  // A kill between these two makes the next run say it again. The other way around, none would.
  refusals.tell("{why}, so it's spared as {top.name_of(path)}")
  top.rename_new(marker.root_of(version), path)
}

// Returns the path of each version that's been spared, or is still to be, ordered by name.
pub fn paths(top: io.Folder, selected: Version) -> List<Text> {
  (marker.renamed_roots(top, suffix) + strays(top, selected).map(marker.root_of)).sorted()
}
