// Removes folders that may be read-only. forecasts.stet has to know each right that's needed here.
import file_details
import io

// The files live on under any other hard links.
pub fn remove_tree(top: io.Folder, root: Str) {
  top.remove_tree(root) catch io.Error { reason: :denied, .. } {
    allow_removal_from(top, root)
    for entry in top.walk(root, _ => true) {
      if entry.stat.kind == :folder { allow_removal_from(top, "{root}/{entry.name}") }
    }

    top.remove_tree(root)
  }
}

// Nothing can be removed from a read-only folder. Another user's can't be changed, and its owner's
// rights don't count for this one.
pub fn allow_removal_from(top: io.Folder, path: Str) {
  folder = top.subfolder(path)
  mode = file_details.metadata_of(folder).mode
  if (mode & 0o200) != 0 { return }
  file_details.set_metadata(folder, mode: mode | 0o200) catch io.Error { reason: :denied, .. } {}
}
