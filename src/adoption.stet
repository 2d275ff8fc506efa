// Turns a plain folder into version 1 of a data folder. Its files are linked into the version
// first, and only lose their old names once the marker selects it.
import io
import ./drafts { Draft }
import ./forecasts { Forecast }
import ./insides
import ./links
import ./marker
import ./refusals { Refusal }
import ./removals
import ./steps { Version }

// Adopts the folder unless it has a marker, and returns its version. The caller holds the lock.
pub fn ensure_marker(top: io.Folder, path: Path) -> Version {
  is_plain = not top.exists(marker.current)
  if is_plain { adopt(top, path) }
  version = marker.read(top, marker.current) else fail top.error(marker.current, :missing)
  _ = top.subfolder(marker.files_of(version))  // This fails if the marker leads nowhere.
  if version == 1 {
    top.sync()  // A run that was killed may have left the marker unsynced.
    remove_originals(top)
  }

  if is_plain { refuse_late_files(top) }
  version
}

// Refuses a folder with no marker that can't be adopted, by only reading. Returns all that's in it.
pub fn inspect(top: io.Folder, path: Path) -> List<io.Entry> {
  claim if succeeds { foresee returned _ }

  insides.refuse_files_of_a_version(path)
  has_begun = was_interrupted(top)
  if top.exists(marker.versions) and not (has_begun and has_only_version_1(top)) {
    fail Refusal(:folder, "{top.name_of(marker.versions)} is in the way, and has no marker")
  }

  entries = list_originals(top)
  for entry in entries {
    if entry.stat.kind == :link { links.refuse_if_it_would_break(top, path, entry.name) }
  }

  foresee(top, path, entries)
  entries
}

fn was_interrupted(top: io.Folder) -> Bool { marker.read(top, marker.pending) == 1 }

fn adopt(top: io.Folder, path: Path) {
  claim before marker.switch(_) { Draft.finish returned _ and last still_has returned true }
  claim before marker.announce(_, _) { foresee returned _ }

  entries = inspect(top, path)
  if not was_interrupted(top) { marker.announce(top, 1) }
  top.make_folders(marker.versions)
  drafts.copy_permissions(top, "", marker.versions)
  drafts.remove(top, 1)

  var draft = Draft(top, 1, model: "")
  draft.add_folder("files", model: "")
  for entry in entries { draft.carry("files/{entry.name}", entry.name, entry.stat) }
  draft.finish()
  if not still_has(top, entries) { fail refusals.interference() }

  marker.switch(top)
}

fn foresee(top: io.Folder, path: Path, entries: [io.Entry]) {
  forecast = Forecast(top, path)
  forecast.check_workplace("")
  forecast.check_copy("", needs: 0o700)  // as `versions`
  for entry in entries { forecast.check_carry(entry.name) }
  forecast.check_removal(entries.map(entry => copy entry.name))
  if top.exists(marker.versions) { forecast.check_imitation(marker.versions) }
  forecast.check_removal(unfinished_paths(top))
}

// Refuses a folder that could be adopted, if an upgrade then couldn't rewrite these files. All else
// that an upgrade needs, it does to the folders and links that the adoption has shown it can make.
pub fn foresee_rewrites(top: io.Folder, path: Path, names: [Text]) {
  var forecast = Forecast(top, path)
  forecast.build_in_adopted()
  leftovers = unfinished_paths(top)
  for name in names { forecast.check_rewrite(name, leftovers) }
}

// Returns all that an interrupted adoption had put in version 1, which the next one removes.
fn unfinished_paths(top: io.Folder) -> List<Text> {
  root = marker.root_of(1)

  // If `versions` can't be entered, there's no telling until it has its permissions again.
  stat = top.stat(root) catch io.Error { reason: :denied | :missing, .. } { none }
  if stat?.kind != :folder { return [] }
  top.walk(root, _ => true).map(entry => "{root}/{entry.name}")
}

// A write in place doesn't count, since version 1 shares the file.
fn still_has(top: io.Folder, earlier: [io.Entry]) -> Bool {
  now = list_originals(top)
  earlier.size == now.size and every index in 0..now.size {
    now[index].name == earlier[index].name and now[index].stat.is_same_file(earlier[index].stat)
  }
}

// Anything that's left once the originals have gone was saved too late to be adopted.
fn refuse_late_files(top: io.Folder) {
  names = top.list_names()
  name = names.first_where(found => not is_ours(found)) else return
  fail Refusal(
    :busy,
    "version 1 is committed, but not what another program wrote meanwhile. See {top.name_of(name)}",
  )
}

fn has_only_version_1(top: io.Folder) -> Bool {
  top.list_names(marker.versions).all(name => name == "1")
}

pub fn is_ours(path: Str) -> Bool {
  path == marker.versions or path == marker.pending or path == marker.current
}

fn list_originals(top: io.Folder) -> List<io.Entry> {
  top.walk("", path => not is_ours(path)).filter(entry => not is_ours(entry.name))
}

// Removes the old names of the files that version 1 has. Nothing else is touched.
pub fn remove_originals(top: io.Folder) {
  // No file is removed under a name that the application could have just saved another to.
  claim before io.Folder.remove(_, path, _) { path.starts_with("versions/") }
  claim io.Folder.remove_tree never called

  for entry in top.list(marker.versions) {
    if is_parked(entry) { top.remove(parked_path(entry.stat)) }
  }

  originals = adopted_originals(top)
  for entry in originals {
    if entry.stat.kind == :folder { removals.allow_removal_from(top, entry.name) }
  }

  for entry in reverse originals {
    if entry.stat.kind == :folder {
      _ = top.remove_folder_if_empty(entry.name, durable: false)
    } else {
      remove_original_file(top, entry)
    }
  }

  top.sync()
  top.sync(marker.versions)
}

// Returns the paths that `remove_originals` would remove.
pub fn leftovers(top: io.Folder) -> List<Text> {
  top.list(marker.versions).filter(is_parked).map(entry => parked_path(entry.stat))
    + adopted_originals(top).map(entry => copy entry.name)
}

// Returns whether it would remove any. A folder stays if it has anything else in it.
pub fn has_leftovers(top: io.Folder) -> Bool {
  leftovers(top).any(path => top.stat(path)?.kind != :folder or top.list_names(path).is_empty())
}

fn adopted_originals(top: io.Folder) -> List<io.Entry> {
  entries = top.walk("", path => not is_ours(path) and top.exists(adopted_path(path)))
  entries.filter(entry => not is_ours(entry.name) and is_adopted(top, entry))
}

// The application may save another file to this name at any moment. So the file is first parked out
// of its reach, and put back if it isn't the one that was adopted.
fn remove_original_file(top: io.Folder, entry: io.Entry) {
  parked = parked_path(entry.stat)
  top.rename_new(entry.name, parked, durable: false) catch io.Error { reason: :missing, .. } {
    return
  }

  if top.stat(parked)?.is_same_file(entry.stat) == true {
    top.remove(parked, durable: false)
  } else {
    top.rename_new(parked, entry.name)
  }
}

// The name says which file it's meant for, so that the run after a kill can tell too.
fn parked_path(original: io.Stat) -> Text { "{marker.versions}/original-{original.inode}" }

fn is_parked(entry: io.Entry) -> Bool {
  "{marker.versions}/{entry.name}" == parked_path(entry.stat)
}

fn adopted_path(path: Str) -> Text { "{marker.files_of(1)}/{path}" }

fn is_adopted(top: io.Folder, entry: io.Entry) -> Bool {
  adopted = top.stat(adopted_path(entry.name)) else return false
  if entry.stat.kind == :folder {
    adopted.kind == :folder
  } else {
    entry.stat.is_same_file(adopted)
  }
}
