// Builds the next version beside the selected one, and moves the marker to it.
part of data_folder

// All that the selected version held at one moment.
pub type Survey { entries: List<io.Entry> }

pub fn DataFolder.survey(self) -> Survey {
  entries = @top.walk(marker.root_of(@version), _ => true) catch e { fail refusals.unreadable(e) }
  Survey { entries }
}

// The next version to select. It differs from this one only in the files that are `replaced`, of
// which `files` has those that still exist.
pub data Successor {
  version: Version,
  history: History,
  replaced: List<Text>,
  files: Files,
  keeps_replaced: Bool,
  is_merge: Bool = false,  // if so, the files that were kept from it are set aside
  survey: Survey,          // from before the replaced files were read
}

// Returns whether the next version, in which these files are replaced, shares what the selected one
// has at this path.
fn inherits(next: Version, replaced: [Text], path: Str) -> Bool {
  // Of the application's files, only those that are replaced are left behind.
  claim if path.starts_with("files/") { result == not replaced.has(path[6..]) }

  // Kept files stay until the rollback to their own version, and those set aside always do.
  claim every version: Version {
    if path.starts_with("kept/{version}/") { result == (version != next) }
  }

  claim if path.starts_with("set-aside/") or path is "files" | "kept" | "set-aside" { result }

  if path.strip_prefix("files/") is some(name) { return not replaced.has(name) }
  restored = "{kept_shelf}/{next}"  // Only a rollback finds this.
  path != history_file and path != restored and not path.starts_with("{restored}/")
}

// `report` is called just before the marker moves, to say what the user has to hear even after a
// kill.
pub fn DataFolder.commit(edit self, take next: Successor, report: fn()) {
  proved require @is_exclusive

  // The marker only moves to a version that's complete and on the disk.
  claim before marker.switch(_) { DataFolder.build returned _ and Draft.finish returned _ }
  claim before DataFolder.build(_, built) { identical(built, old next) }
  claim before marker.switch(_) { Sighting.find_other_writer returned none }

  // If this run can't make the last look, the next one has what it needs to.
  claim before marker.switch(_) {
    any late_writes.save_sighting(_, version, entries, replaced) returned _ {
      version == (old self).version
        and identical(entries, (old next).survey.entries[..])
        and replaced == (old next).replaced
    }
  }

  // The old version has its last look before it's discarded.
  claim never uses old_versions.discard except [old_versions.retire]
  claim never uses old_versions.retire except [DataFolder.sweep, old_versions.end_commit]
  claim before old_versions.end_commit(_, selected) { selected == (old next).version }
  claim before old_versions.discard(_, _) {
    if marker.switch called { old_versions.look_back(_, (old next).version) returned _ }
  }

  // Afterward, the version that a sweep leaves is the one that the marker was given.
  claim before marker.announce(_, version) { version == (old next).version }
  claim if succeeds { marker.switch returned _ and @version == (old next).version }
  claim if succeeds { @history == (old next).history }

  @sweep()
  {
    @build(next)
    sighting = late_writes.save_sighting(@top, @version, next.survey.entries, next.replaced)
    if sighting.find_other_writer(@top, @version) is some(sign) { fail Refusal(:busy, sign) }
  } catch e {
    @sweep() catch _ {}  // This only frees room, and the next run will try again.
    fail e
  }

  report()
  marker.switch(@top)
  @version = next.version
  @history = next.history

  // A write may have come between that look and the switch.
  old_versions.end_commit(@top, @version)
}

fn DataFolder.build(self, next: Successor) {
  // All that it inherits is linked under the same path, and each new file is written.
  claim if succeeds {
    every entry in next.survey.entries {
      if inherits(next.version, next.replaced, entry.name) {
        Draft.carry(_, entry.name, @locate(entry.name)) returned _
      }
    }
  }

  claim if succeeds {
    every name, file in next.files { Draft.add_file(_, "files/{name}", file.contents) returned _ }
  }

  // The next run can't open a version that has no history.
  claim if succeeds and next.version > 1 { Draft.add_own_file(_, "history.json") returned _ }

  // An upgrade keeps the replaced files where a rollback looks, and a rollback sets them aside.
  claim if succeeds and next.keeps_replaced {
    any DataFolder.shelve(_, _, from, shelf, label, names) returned _ {
      from == @locate("files")
        and names == next.replaced
        and if next.version > @version {
          shelf == "kept" and label == "{@version}"
        } else {
          shelf == "set-aside"
        }
    }
  }

  // A merge sets aside the kept files, which this version doesn't inherit.
  claim if succeeds and next.is_merge {
    any DataFolder.shelve(_, _, from, shelf, _, names) returned _ {
      from == kept_folder(@version, next.version)
        and shelf == "set-aside"
        and names == next.replaced
    }
  }

  marker.announce(@top, next.version)
  var draft = Draft(@top, next.version, model: marker.root_of(@version))
  for entry in next.survey.entries {
    if inherits(next.version, next.replaced, entry.name) {
      draft.carry(entry.name, @locate(entry.name), entry.stat)
    }
  }

  for name, file in next.files {
    draft.add_file("files/{name}", file.contents, @locate(file.origin))
  }

  shelf = if next.version > @version { kept_shelf } else { aside_shelf }
  if (next.keeps_replaced or next.is_merge) and not @top.exists(@locate(shelf)) {
    draft.add_folder(shelf, @locate("files"))
  }

  if next.keeps_replaced {
    label = if next.version > @version { "{@version}" } else { @aside_label("version-{@version}") }
    @shelve(edit draft, @locate("files"), shelf, label, next.replaced)
  }

  if next.is_merge {
    (kept, label) = (kept_folder(@version, next.version), @aside_label("kept-{next.version}"))
    @shelve(edit draft, kept, aside_shelf, label, next.replaced)
  }

  if next.version > 1 {
    draft.add_own_file(history_file, json.pretty(json.encode(next.history)) + "\n")
  }

  draft.finish()
}

// The same version can be rolled back many times, so each gets a folder of its own.
fn DataFolder.aside_label(self, stem: Str) -> Text {
  marker.unused_name(@top, @locate(aside_shelf), stem)
}

// Copies files of the folder `from` into the draft, in the new folder `shelf`/`label`.
fn DataFolder.shelve(self, edit draft: Draft, from: Str, shelf: Str, label: Str, names: [Text]) {
  claim if succeeds {
    every name in names {
      Draft.add_copy(_, "{shelf}/{label}/{name}", "{from}/{name}") returned _
        or io.Folder.stat(_, "{from}/{name}") returned none
    }
  }

  // Whoever can still write to the original, by another name or an open file, can't change these.
  claim file_details.make_hard_link_in never called

  draft.add_folder("{shelf}/{label}", from)
  for name in names {
    path = "{from}/{name}"
    draft.add_copy("{shelf}/{label}/{name}", path, @top.stat(path) else continue)
  }
}
