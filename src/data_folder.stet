// A data folder, which is locked for as long as it's open. Beside the application's files, each
// version has its history and the files that were kept for a rollback, so the one rename of the
// marker commits them all.
import file_details
import io
import json
import unix { Metadata }
import ./acls
import ./adoption
import ./drafts { Draft }
import ./forecasts { Forecast }
import ./history { History, KeptFile }
import ./late_writes { Sighting }
import ./leftovers
import ./marker
import ./old_versions
import ./readers { Readers }
import ./record_files { Files, RecordFile }
import ./refusals { Refusal }
import ./steps { Step, Version }
import ./users

// To `reach` a version is to change the folder, unless there turns out to be nothing to do.
pub type Access = look | change | reach(Version)

const history_file = "history.json"
const kept_shelf = "kept"        // The files from before each step that lost something.
const aside_shelf = "set-aside"  // What a rollback couldn't carry back, and what it merged with.

pub type DataFolder {
  path: Path,
  top: io.Folder,
  _lock: io.Lock,
  pub readonly is_exclusive: Bool,  // if not, the application may be running
  pub readonly version: Version,
  pub readonly history: History,

  // It has no marker yet. It reads as the version 1 that `adopt` would make of it.
  pub readonly is_plain: Bool = false,
}

// The kernel releases the lock however the program ends, so it's never left stale.
pub fn lock(top: io.Folder, access: Access, wait: Duration) -> io.Lock {
  top.lock(wait, shared: access == :look) catch io.Error { reason: :busy, .. } { fail locked(top) }
}

fn locked(top: io.Folder) -> Refusal { Refusal(:busy, "another program has locked {top.name}") }

const recheck_interval = 100ms

// Waits for the exclusive lock, or takes a shared one as soon as there's nothing to do, since
// another run may do the work meanwhile. Also returns whether the lock is exclusive.
fn lock_to_reach(top: io.Folder, target: Version, wait: Duration) -> (io.Lock, Bool) {
  deadline = Clock.monotonic() + wait
  var is_late = false
  loop {
    left = max(deadline - Clock.monotonic(), 0s)

    // The first look takes no lock, which could get in the way of a run that has work to do.
    if is_settled(top, target) {
      shared = lock(top, :look, left)
      if is_settled(top, target) { return (shared, false) }
    }

    if is_late { fail locked(top) }
    is_late = left <= recheck_interval
    held = top.lock(min(left, recheck_interval)) catch io.Error { reason: :busy, .. } { continue }
    return (held, true)
  }
}

// Returns whether an upgrade is known to have no step to apply, and nothing to sweep. If the folder
// can't be read, it may be being changed, so that's only reported under the exclusive lock.
fn is_settled(top: io.Folder, target: Version) -> Bool {
  {
    version = marker.read(top, marker.current) else return false
    version >= target
      and marker.numbered(marker.names_in_versions(top)).has(version)
      and leftovers.is_clear(top, version)
  } catch _ {
    false
  }
}

pub fn open(
  path: Path,
  known: [Step],
  access: Access,
  wait: Duration,
  may_be_plain: Bool = false,
) -> DataFolder {
  // A folder that's newer than every known step can't be opened, and trying doesn't change it.
  claim if succeeds {
    if result.is_plain {
      may_be_plain and result.version == 1 and marker.read(link: marker.current) returned none
    } else {
      marker.read(link: marker.current) returned some(result.version)
    }
  }

  claim if succeeds { result.version <= known.size + 1 }
  claim never uses files except [files.read, io.Folder.open_to_edit, io.Folder.lock]

  // It only counts as exclusive if it has the lock that keeps the application out. Otherwise it's
  // only to be looked at, or has no step to go through.
  claim if succeeds and result.is_exclusive { io.Folder.lock(shared: false) returned _ }
  claim if succeeds {
    match access {
      :look => not result.is_exclusive
      :change => result.is_exclusive
      :reach(target) => result.is_exclusive or (result.version >= target and not result.is_plain)
    }
  }

  // A rollback trusts the history. So each applied step has its own receipt, which lists all the
  // step's files, or else there are none on its shelf.
  claim if succeeds {
    result.history.receipts.size == result.version - 1
      and every index, receipt in result.history.receipts {
        receipt.fingerprint == known[index].fingerprint and match receipt.kept {
          some(list) => list.map(kept => kept.name) == known[index].file_names()
          none => io.Folder.exists(_, kept_folder(result.version, index + 1)) returned false
        }
      }
  }

  top = if access == :look { io.Folder.open_to_read(path) } else { io.Folder.open_to_edit(path) }
  (held, is_exclusive) = match access {
    :reach(target) => lock_to_reach(top, target, wait)
    else => (lock(top, access, wait), access == :change)
  }

  found = marker.read(top, marker.current)
  if access is :reach(target) and not is_exclusive and (found else 0) < target {
    fail Refusal(:busy, "another program changed the files meanwhile")
  }

  version = found else {
    if may_be_plain {
      _ = adoption.inspect(top, path)
      return DataFolder {
        path,
        top,
        _lock: held,
        is_exclusive,
        version: 1,
        history: History {},
        is_plain: true,
      }
    }

    marker.refuse_files_of_a_version(path)
    advice = "run init on it first, or upgrade it with --init"
    fail Refusal(:folder, "{top.name} has no version marker, so {advice}")
  }

  latest = steps.latest(known)
  if version > latest {
    fail Refusal(:newer, "{top.name} is at version {version}, but the steps only go up to {latest}")
  }

  _ = top.subfolder(marker.files_of(version))  // This fails if the marker leads nowhere.
  applied = read_history(top, version)
  for index, receipt in applied.receipts {
    if receipt.fingerprint != known[index].fingerprint {
      fail Refusal(:request, "step {index + 2} isn't the one that was applied to {top.name}")
    }

    is_complete = match receipt.kept {
      some(list) => list.map(kept => kept.name) == known[index].file_names()
      none => not top.exists(kept_folder(version, index + 1))
    }

    if not is_complete {
      fail Refusal(
        :folder,
        "{top.name}'s history doesn't list the files that step {index + 2} kept",
      )
    }
  }

  DataFolder { path, top, _lock: held, is_exclusive, version, history: applied }
}

// Does what `init` does, without letting go of the lock.
pub fn DataFolder.adopt(edit self) {
  require @is_plain
  proved require @is_exclusive

  if adoption.ensure_marker(@top, @path) != 1 {
    fail Refusal(:busy, "another program changed the files meanwhile")
  }

  @is_plain = false
}

// Returns where a version has the files that were kept from an earlier one.
fn kept_folder(version: Version, earlier: Int) -> Text {
  "{marker.root_of(version)}/{kept_shelf}/{earlier}"
}

fn read_history(top: io.Folder, version: Version) -> History {
  claim if succeeds { result.receipts.size == version - 1 }

  if version == 1 { return History {} }
  path = "{marker.root_of(version)}/{history_file}"
  saved = json.decode_saved<History>(top.read(path)) catch json.Error(e) {
    fail Refusal(:folder, "{top.name_of(path)}: {e}")
  }

  if saved.receipts.size != version - 1 {
    fail Refusal(:folder, "{top.name_of(path)} isn't the history of version {version}")
  }

  saved
}

// Returns the path in the data folder of a path in the selected version.
fn DataFolder.locate(self, path: Str) -> Text { "{marker.root_of(@version)}/{path}" }

// The same for a file that's only looked at, which a plain folder still has at its top.
fn DataFolder.source(self, path: Str) -> Text {
  if @is_plain { path.trim_prefix("files/") } else { @locate(path) }
}

fn DataFolder.read_file(self, path: Str) -> RecordFile? {
  if @is_plain and adoption.is_ours(@source(path)) { return none }
  contents = @top.read(@source(path)) catch e {
    if e.reason == :missing { return none }
    fail refusals.unreadable(e)
  }

  RecordFile(contents, origin: path)
}

// Reads those of these record files that exist.
pub fn DataFolder.read(self, names: [Text]) -> Files {
  // A file that was left out would be left out of the next version too, and not be kept.
  claim if succeeds {
    every name in names {
      result.has(name) or DataFolder.read_file(_, "files/{name}") returned none
    }
  }

  var files = Files()
  for name in names { files[name] = @read_file("files/{name}") else continue }
  files
}

// Reads a file that was kept from `version`. Returns none if that version didn't have it.
pub fn DataFolder.read_kept(self, version: Version, kept: KeptFile) -> RecordFile? {
  claim if succeeds { result?.digest() == kept.before }

  path = "{kept_shelf}/{version}/{kept.name}"
  file = @read_file(path)
  if file?.digest() != kept.before {
    fail Refusal(:folder, "{@top.name_of(@locate(path))} has been changed or removed")
  }

  file
}

// Returns whether a value gains no reader by going from one of these files to the other.
pub fn DataFolder.stays_as_private(self, from: RecordFile, to: RecordFile) -> Bool {
  user = users.current()
  var known = @readers_of(from, owner => owner)
  known.users[user.id] = true  // They've just read it.
  known.includes(@readers_of(to, owner => user.owner_of_copy(owner)))
}

fn DataFolder.readers_of(self, file: RecordFile, next_owner: fn(Int) -> Int) -> Readers {
  model = @top.open(@source(file.origin))
  details = file_details.metadata_of(model)
  acl = acls.entries(acls.read(model.handle, model.name, :access))
  Readers.of(Metadata { ..details, user: next_owner(details.user) }, acl)
}

// All that the selected version held at one moment.
pub type Survey { entries: List<io.Entry> }

pub fn DataFolder.survey(self) -> Survey {
  entries = @top.walk(marker.root_of(@version), _ => true) catch e { fail refusals.unreadable(e) }
  Survey { entries }
}

// The next version to select. It differs from this one only in the files that are `replaced`, of
// which `files` has those that still exist.
pub data Successor {
  version: Version,
  history: History,
  replaced: List<Text>,
  files: Files,
  keeps_replaced: Bool,
  is_merge: Bool = false,  // if so, the files that were kept from it are set aside
  survey: Survey,          // from before the replaced files were read
}

// Returns whether the next version, in which these files are replaced, shares what the selected one
// has at this path.
fn inherits(next: Version, replaced: [Text], path: Str) -> Bool {
  // Of the application's files, only those that are replaced are left behind.
  claim if path.starts_with("files/") { result == not replaced.has(path[6..]) }

  // Kept files stay until the rollback to their own version, and those set aside always do.
  claim every version: Version {
    if path.starts_with("kept/{version}/") { result == (version != next) }
  }

  claim if path.starts_with("set-aside/") or path is "files" | "kept" | "set-aside" { result }

  if path.strip_prefix("files/") is some(name) { return not replaced.has(name) }
  restored = "{kept_shelf}/{next}"  // Only a rollback finds this.
  path != history_file and path != restored and not path.starts_with("{restored}/")
}

// What one commit will do, as far as permissions go. `models` are the origins of the record files
// that it writes, keeps or sets aside, apart from a merge's kept files.
pub data Outline {
  version: Version,
  replaced: List<Text>,
  models: List<Text>,
  is_merge: Bool = false,
}

// Refuses a run that would make these commits and then sweep, if owners and permissions would stop
// it at any point.
pub fn DataFolder.foresee(self, commits: [Outline]) {
  if @is_plain {
    models = commits.flat_map(commit => commit.models.map(model => @source(model)))
    return adoption.foresee_rewrites(@top, @path, models)
  }

  var forecast = Forecast(@top, @path)
  swept = leftovers.paths(@top, @version)
  forecast.check_removal(swept)

  // Even those that `init` left beside the marker are removed by way of this folder.
  if not swept.is_empty() { forecast.check_writable(marker.versions) }

  // After the first commit, each folder is this run's own copy, and each file is one that it has
  // written or linked. So only the files that later commits rewrite can stop them.
  first = commits.first() else return
  forecast.build_in(marker.versions)
  forecast.check_workplace(marker.versions)
  if first.version > 1 {
    forecast.check_copy("", needs: 0o400, mask: drafts.own_file_mask)
  }

  (root, entries) = (marker.root_of(@version), @survey().entries)
  forecast.check_removal(
    [copy marker.current, copy root][..] + entries.map(entry => @locate(entry.name))
  )
  forecast.check_carry(root)
  for entry in entries {
    if inherits(first.version, first.replaced, entry.name) {
      forecast.check_carry(@locate(entry.name))
    }
  }

  for commit in commits {
    for model in commit.models { forecast.check_rewrite(@locate(model), swept) }
    if not commit.is_merge { continue }
    kept = kept_folder(@version, commit.version)
    forecast.check_carry(kept)
    for name in commit.replaced {
      if @top.exists("{kept}/{name}") { forecast.check_rewrite("{kept}/{name}", swept) }
    }
  }
}

// `warn` is called just before the marker moves, to say what the user has to hear even after a
// kill.
pub fn DataFolder.commit(edit self, take next: Successor, warn: fn()) {
  proved require @is_exclusive

  // The marker only moves to a version that's complete and on the disk.
  claim before marker.switch(_) { DataFolder.build returned _ and Draft.finish returned _ }
  claim before DataFolder.build(_, built) { identical(built, old next) }
  claim before marker.switch(_) { Sighting.find_other_writer returned none }

  // If this run can't make the last look, the next one has what it needs to.
  claim before marker.switch(_) {
    any late_writes.save_sighting(_, version, entries, replaced) returned _ {
      version == (old self).version
        and identical(entries, (old next).survey.entries[..])
        and replaced == (old next).replaced
    }
  }

  // The old version has its last look before it's discarded.
  claim never uses old_versions.discard except [old_versions.retire]
  claim never uses old_versions.retire except [DataFolder.sweep, old_versions.end_commit]
  claim before old_versions.end_commit(_, selected) { selected == (old next).version }
  claim before old_versions.discard(_, _) {
    if marker.switch called { old_versions.look_back(_, (old next).version) returned _ }
  }

  // Afterward, the version that a sweep leaves is the one that the marker was given.
  claim before marker.announce(_, version) { version == (old next).version }
  claim if succeeds { marker.switch returned _ and @version == (old next).version }
  claim if succeeds { @history == (old next).history }

  @sweep()
  {
    @build(next)
    sighting = late_writes.save_sighting(@top, @version, next.survey.entries, next.replaced)
    if sighting.find_other_writer(@top, @version) is some(sign) { fail Refusal(:busy, sign) }
  } catch e {
    @sweep() catch _ {}  // This only frees room, and the next run will try again.
    fail e
  }

  warn()
  marker.switch(@top)
  @version = next.version
  @history = next.history

  // A write may have come between that look and the switch.
  old_versions.end_commit(@top, @version)
}

fn DataFolder.build(self, next: Successor) {
  // All that it inherits is linked under the same path, and each new file is written.
  claim if succeeds {
    every entry in next.survey.entries {
      if inherits(next.version, next.replaced, entry.name) {
        Draft.carry(_, entry.name, @locate(entry.name)) returned _
      }
    }
  }

  claim if succeeds {
    every name, file in next.files { Draft.add_file(_, "files/{name}", file.contents) returned _ }
  }

  // The next run can't open a version that has no history.
  claim if succeeds and next.version > 1 { Draft.add_own_file(_, "history.json") returned _ }

  // An upgrade keeps the replaced files where a rollback looks, and a rollback sets them aside.
  claim if succeeds and next.keeps_replaced {
    any DataFolder.shelve(_, _, from, shelf, label, names) returned _ {
      from == @locate("files")
        and names == next.replaced
        and if next.version > @version {
          shelf == "kept" and label == "{@version}"
        } else {
          shelf == "set-aside"
        }
    }
  }

  // A merge sets aside the kept files, which this version doesn't inherit.
  claim if succeeds and next.is_merge {
    any DataFolder.shelve(_, _, from, shelf, _, names) returned _ {
      from == kept_folder(@version, next.version)
        and shelf == "set-aside"
        and names == next.replaced
    }
  }

  marker.announce(@top, next.version)
  var draft = Draft(@top, next.version, model: marker.root_of(@version))
  for entry in next.survey.entries {
    if inherits(next.version, next.replaced, entry.name) {
      draft.carry(entry.name, @locate(entry.name), entry.stat)
    }
  }

  for name, file in next.files {
    draft.add_file("files/{name}", file.contents, @locate(file.origin))
  }

  shelf = if next.version > @version { kept_shelf } else { aside_shelf }
  if (next.keeps_replaced or next.is_merge) and not @top.exists(@locate(shelf)) {
    draft.add_folder(shelf, @locate("files"))
  }

  if next.keeps_replaced {
    label = if next.version > @version { "{@version}" } else { @aside_label("version-{@version}") }
    @shelve(edit draft, @locate("files"), shelf, label, next.replaced)
  }

  if next.is_merge {
    (kept, label) = (kept_folder(@version, next.version), @aside_label("kept-{next.version}"))
    @shelve(edit draft, kept, aside_shelf, label, next.replaced)
  }

  if next.version > 1 {
    draft.add_own_file(history_file, json.pretty(json.encode(next.history)) + "\n")
  }

  draft.finish()
}

// The same version can be rolled back many times, so each gets a folder of its own.
fn DataFolder.aside_label(self, stem: Str) -> Text {
  marker.unused_name(@top, @locate(aside_shelf), stem)
}

// Returns the paths of the folders that rollbacks have set files aside in.
pub fn DataFolder.set_aside_folders(self) -> List<Text> {
  shelf = @locate(aside_shelf)
  labels = @top.list_names(shelf) catch io.Error { reason: :missing, .. } { [] }
  labels.map(label => @top.name_of("{shelf}/{label}"))
}

pub fn DataFolder.written_late_folders(self) -> List<Text> {
  old_versions.written_late_roots(@top).map(path => @top.name_of(path))
}

pub fn DataFolder.spared_folders(self) -> List<Text> {
  leftovers.spared_roots(@top, @version).map(path => @top.name_of(path))
}

// Copies files of the folder `from` into the draft, in the new folder `shelf`/`label`.
fn DataFolder.shelve(self, edit draft: Draft, from: Str, shelf: Str, label: Str, names: [Text]) {
  claim if succeeds {
    every name in names {
      Draft.add_copy(_, "{shelf}/{label}/{name}", "{from}/{name}") returned _
        or io.Folder.stat(_, "{from}/{name}") returned none
    }
  }

  // Whoever can still write to the original, by another name or an open file, can't change these.
  claim file_details.make_hard_link_in never called

  draft.add_folder("{shelf}/{label}", from)
  for name in names {
    path = "{from}/{name}"
    draft.add_copy("{shelf}/{label}/{name}", path, @top.stat(path) else continue)
  }
}

// Fails if the commit that selected this version was interrupted, and so missed a late write.
pub fn DataFolder.finish_last_look(self) {
  proved require @is_exclusive

  old_versions.look_back(@top, @version)
}

pub fn DataFolder.sync(self) { marker.sync(@top) }

pub fn DataFolder.sweep(self) {
  require not @is_plain  // Without a marker, version 1 may be unfinished.
  proved require @is_exclusive

  // What's cleared away is what this version leaves over, and so never the version itself.
  claim before leftovers.sweep(_, selected) { selected == @version }
  claim never uses files except [leftovers.sweep]

  leftovers.sweep(@top, @version)
}

pub fn DataFolder.was_interrupted(self) -> Bool { leftovers.show_interruption(@top, @version) }
