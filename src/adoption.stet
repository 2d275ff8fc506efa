// Turns a plain folder into version 1 of a data folder. Its files are linked into the version
// first, and only lose their old names once the marker selects it.
import file_details
import io
import ./drafts { Draft }
import ./marker
import ./refusals { Refusal }

// The caller holds the lock, and has seen that there's no marker.
pub fn adopt(top: io.Folder) {
  was_interrupted = marker.read(top, marker.pending) == 1
  if top.exists(marker.versions) and not (was_interrupted and has_only_version_1(top)) {
    fail Refusal(:folder, "{top.name_of(marker.versions)} is in the way, and has no marker")
  }

  entries = list_originals(top)
  for entry in entries { refuse_link_that_would_break(top, entry) }

  if not was_interrupted { marker.announce(top, 1) }
  top.make_folders(marker.versions)
  drafts.copy_permissions(top, "", marker.versions)
  drafts.remove(top, 1)

  var draft = Draft(top, 1, model: "")
  draft.add_folder("files", model: "")
  for entry in entries { draft.carry("files/{entry.name}", entry.name, entry.stat) }
  draft.finish()
  marker.switch(top)
}

fn has_only_version_1(top: io.Folder) -> Bool {
  top.list_names(marker.versions).all(name => name == "1")
}

fn is_ours(path: Str) -> Bool {
  path == marker.versions or path == marker.pending or path == marker.current
}

fn list_originals(top: io.Folder) -> List<io.Entry> {
  top.walk("", path => not is_ours(path)).filter(entry => not is_ours(entry.name))
}

// The files move two levels down, so a relative link that leaves the folder would lead elsewhere.
fn refuse_link_that_would_break(top: io.Folder, entry: io.Entry) {
  if entry.stat.kind != :link { return }
  target = file_details.link_target_in(top, entry.name)
  if target.starts_with("/") { return }
  var depth = entry.name.count("/")
  for name in target.split('/') {
    if name == "..".bytes {
      depth -= 1
    } else if not name.is_empty() and name != ".".bytes {
      depth += 1
    }

    if depth < 0 {
      fail Refusal(
        :folder,
        "the link {top.name_of(entry.name)} leaves the folder, so make it absolute first",
      )
    }
  }
}

// Removes the old names of the files that version 1 has. Nothing else is touched.
pub fn remove_originals(top: io.Folder) {
  // No file is removed under a name that the application could have just saved another to.
  claim before io.Folder.remove(_, path, _) { path.starts_with("versions/") }
  claim io.Folder.remove_tree never called

  entries = top.walk("", path => not is_ours(path) and top.exists(adopted_path(path)))
  originals = entries.filter(entry => not is_ours(entry.name) and is_adopted(top, entry))
  for entry in originals {
    if entry.stat.kind == :folder { drafts.allow_removal_from(top, entry.name) }
  }

  for entry in reverse originals {
    if entry.stat.kind == :folder {
      _ = top.remove_folder_if_empty(entry.name, durable: false)
    } else {
      top.remove(entry.name, durable: false)
    }
  }

  if not originals.is_empty() { top.sync() }
}

fn adopted_path(path: Str) -> Text { "{marker.files_of(1)}/{path}" }

fn is_adopted(top: io.Folder, entry: io.Entry) -> Bool {
  adopted = top.stat(adopted_path(entry.name)) else return false
  if entry.stat.kind == :folder {
    adopted.kind == :folder
  } else {
    entry.stat.is_same_file(adopted)
  }
}
