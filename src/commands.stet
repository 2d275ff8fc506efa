// What each command does, and what it prints.
import io
import ./adoption
import ./data_folder { DataFolder, Outline, Successor }
import ./history { History, KeptFile, Receipt }
import ./insides
import ./locks { Access }
import ./marker
import ./merges { BadKey, Original, Tally }
import ./moves { Side }
import ./prefaces { Preface, say }
import ./record_files { BadLines, BadRecord, Difference, Files, RecordFile, Sieve, hold_the_same }
import ./refusals { Refusal }
import ./steps { Step, Version }
import ./trials { Loss }

pub fn init(path: Path, wait: Duration) {
  // A folder that already has a marker isn't adopted again, and one past version 1 isn't changed.
  claim before adoption.adopt(_, _) { last io.Folder.exists(_, marker.current) returned false }
  claim before adoption.remove_originals(_) { last marker.read(_, marker.current) returned some(1) }

  // Nothing is made or changed until the folder has been found to be no part of a data folder.
  claim before io.Folder.open_or_create(_) { insides.refuse(path) returned _ }
  claim never uses files except [
    files.read,
    io.Folder.open_or_create,
    io.Folder.lock,
    io.Folder.sync,
    adoption.adopt,
    adoption.remove_originals,
  ]

  insides.refuse(path)
  top = io.Folder.open_or_create(path)
  _lock = locks.lock(top, :change, wait)
  version = adoption.ensure_marker(top, path)
  Console.print("at version {version}")
}

pub fn status(path: Path, known: [Step], wait: Duration) {
  claim never uses files except [files.read, data_folder.open]

  folder = data_folder.open(path, known, :look, wait)
  Console.print("at {position(folder.version, known)}")
  for index, receipt in folder.history.receipts {
    way_back = if receipt.kept is none { "lost nothing" } else { "the previous files are kept" }
    Console.print("applied: {title(known[index])}: {way_back}")
  }

  for step in known[folder.version - 1..] {
    Console.print("remains: {title(step)}: {step.outlook().description}")
  }

  list_set_aside(folder)
  for late in folder.written_late_folders() { Console.print("written late: {late}") }
  for spared in folder.spared_folders() { Console.print("spared: {spared}") }
  if folder.was_interrupted() {
    Console.print(
      "an interrupted run left files behind, which the next upgrade or rollback removes"
    )
  }
}

pub data Request { path: Path, known: List<Step>, wait: Duration, is_dry_run: Bool }

fn Request.open(self, access: Access, may_be_plain: Bool = false) -> DataFolder {
  data_folder.open(@path, @known, if @is_dry_run { :look } else { access }, @wait, may_be_plain)
}

pub fn upgrade(request: Request, to: Version?, may_adopt: Bool) {
  claim if request.is_dry_run {
    DataFolder.commit never called
      and DataFolder.sweep never called
      and DataFolder.finish_last_look never called
      and DataFolder.adopt never called
      and DataFolder.sync never called
      and io.Folder.open_or_create never called
  }

  claim never uses files except [
    files.read,
    io.Folder.open_or_create,
    data_folder.open,
    DataFolder.adopt,
    DataFolder.finish_last_look,
    DataFolder.commit,
    DataFolder.sweep,
    DataFolder.sync,
  ]

  // Nothing is built or removed until the folder's permissions have been found to allow the run.
  claim before DataFolder.commit(_, _, _) { DataFolder.foresee returned _ }
  claim before DataFolder.sweep(_) { DataFolder.foresee returned _ }
  claim before DataFolder.foresee(_, _) { DataFolder.commit never called }

  // A folder is only adopted if the user asked, once it's been found to have no marker, and its
  // records and permissions to allow the run.
  claim if not may_adopt {
    DataFolder.adopt never called and io.Folder.open_or_create never called
  }

  claim before adoption.adopt(_, _) { last io.Folder.exists(_, marker.current) returned false }
  claim before DataFolder.adopt(_) {
    rehearse_upgrade returned _ and DataFolder.foresee returned _
  }

  // Nor is one made or adopted if it's part of a data folder.
  claim before io.Folder.open_or_create(_) { insides.refuse(request.path) returned _ }
  claim before DataFolder.adopt(_) { insides.refuse(request.path) returned _ }

  // One that has no marker is never taken for a version, to be built on or cleared away.
  claim before DataFolder.commit(folder, _, _) { not folder.is_plain }
  claim before DataFolder.sweep(folder) { not folder.is_plain }

  if may_adopt { insides.refuse(request.path) }
  if may_adopt and not request.is_dry_run {
    _ = io.Folder.open_or_create(request.path)
  } else if may_adopt and is_missing(request.path) {
    return rehearse_new_folder(request.known, to)
  }

  var folder = request.open(:reach(to else steps.latest(request.known)), may_be_plain: may_adopt)
  var preface = Preface(is_held: folder.is_plain)
  plan = plan_upgrade(folder, request, to, edit preface) catch e {
    preface.release()
    fail e
  }

  if folder.is_plain and not request.is_dry_run { folder.adopt() }
  preface.release()
  if request.is_dry_run { return }
  if not folder.is_exclusive { return folder.sync() }  // There was nothing to do.

  for step in plan.route {
    commit_step(edit folder, step, plan.is_rehearsed)
    say("committed {position(folder.version, request.known)}")
  }

  folder.sweep()
}

// A link that leads nowhere isn't missing, since no folder could be made in its place.
fn is_missing(path: Path) -> Bool {
  _ = io.Folder.open_to_read(path) catch io.Error { reason: :missing, .. } {
    return not io.exists(path)
  }

  false
}

// A dry run can't make the folder. It would have no files, and a step makes none from nothing.
fn rehearse_new_folder(known: [Step], to: Version?) {
  say("at {position(1, known)}")
  for step in route_up(known, 1, to) {
    for warning in missing_file_warnings(step, Files()) { refusals.tell(warning) }
    say(trial_line(step, 0, none))
  }
}

data Plan { route: List<Step>, is_rehearsed: Bool }

fn plan_upgrade(folder: DataFolder, request: Request, to: Version?, edit preface: Preface) -> Plan {
  preface.say("at {position(folder.version, request.known)}")
  route = route_up(request.known, folder.version, to)
  if folder.is_exclusive and not folder.is_plain { folder.finish_last_look() }

  // Trying every step first keeps a folder from being stranded between two releases. A single step
  // is tried as it's committed, and so gets no line. That would be too late to stop an adoption.
  is_listed = request.is_dry_run or route.size != 1
  is_rehearsed = is_listed or folder.is_plain
  if is_rehearsed { rehearse_upgrade(folder, route, is_listed, edit preface) }
  Plan { route, is_rehearsed }
}

fn route_up(known: [Step], version: Version, to: Version?) -> List<Step> {
  latest = steps.latest(known)
  target = to else latest
  if not version <= target <= latest {
    fail Refusal(:request, "--to has to be from {version} to {latest}")
  }

  copy known[version - 1..target - 1]
}

fn rehearse_upgrade(folder: DataFolder, route: [Step], is_listed: Bool, edit preface: Preface) {
  var files = folder.read(steps.file_names(route)), commits = List<Outline>()
  for step in route {
    commits.push(outline_step(step, files))
    count = step.file_names().sum(name => files.get(name)?.record_count() else 0)
    loss = try_step(folder, step, edit files)
    for warning in missing_file_warnings(step, files) { preface.warn(warning) }
    if is_listed { preface.say(trial_line(step, count, loss)) }
  }

  folder.foresee(commits)
}

fn trial_line(step: Step, count: Int, loss: Difference?) -> Text {
  outcome = match loss {
    none => "loses nothing"
    some(lost) => "can't be undone at {lost.place()}, so it keeps the previous files"
  }

  "tried {title(step)} on {count.with_noun("record", "records")}: {outcome}"
}

fn commit_step(edit folder: DataFolder, step: Step, is_rehearsed: Bool) {
  require step.version - 1 == folder.version  // So no step is skipped, or applied twice.
  proved require folder.is_exclusive

  // The previous files are kept, unless the step has just been undone on these records.
  claim before DataFolder.commit(_, next, _) { next.keeps_replaced or trials.advance returned none }

  // What's committed is the step's result. It can be undone, or else all that it replaces is kept.
  claim before DataFolder.commit(_, next, _) {
    next.version == step.version and next.replaced == step.file_names()
  }

  claim before DataFolder.read(_, names) { names == step.file_names() }
  claim before DataFolder.commit(_, next, _) {
    last DataFolder.read returned before
      and trials.applied(step, before) returns after
      and identical(next.files, after)
  }

  claim before DataFolder.commit(_, next, _) {
    next.keeps_replaced
      or (last DataFolder.read returned before
        and next.history.receipts.last() is some(receipt)
        and trials.undone(step, next.files, receipt.matching()) returns back
        and hold_the_same(before, back.files))
  }

  // The history gains one receipt, which lists the files if and only if they're kept.
  claim before DataFolder.commit(_, next, _) {
    next.history.receipts.last() is some(receipt)
      and next.history.receipts == (old folder).history.receipts + [receipt]
      and (receipt.kept is not none) == next.keeps_replaced
      and if receipt.kept is some(list) { list.map(kept => kept.name) == next.replaced }
  }

  claim before DataFolder.commit(_, next, _) {
    if next.history.receipts.last() is some(receipt) and receipt.kept is some(list) {
      last DataFolder.read returned before and every kept in list {
        kept.before == before.get(kept.name)?.digest()
          and kept.after == next.files.get(kept.name)?.digest()
      }
    }
  }

  survey = folder.survey()
  before = folder.read(step.file_names())
  var files = copy before
  is_lossy = try_step(folder, step, edit files) is not none
  if not is_rehearsed {
    for warning in missing_file_warnings(step, files) { refusals.tell(warning) }
    folder.foresee([outline_step(step, before)])
  }

  kept = if is_lossy { some(history.kept_files(step, before, files)) } else { none }
  receipts =
    folder.history.receipts + [Receipt { fingerprint: step.fingerprint, kept, tried: :by_value }]
  newer = Successor {
    version: step.version,
    history: History { receipts },
    replaced: step.file_names(),
    files,
    keeps_replaced: is_lossy,
    survey,
  }

  folder.commit(newer, () => {})
}

fn origins(step: Step, files: Files) -> List<Text> {
  step.file_names().filter_map(name => copy files.get(name)?.origin)
}

// A step rewrites each of its files, and one that it makes has the permissions of one of those.
fn outline_step(step: Step, before: Files) -> Outline {
  Outline { version: step.version, replaced: step.file_names(), models: origins(step, before) }
}

fn try_step(folder: DataFolder, step: Step, edit files: Files) -> Difference? {
  // Each move that carried a value has been found to give it no new reader.
  claim if succeeds {
    every _, file in files {
      every source in file.sources {
        files.get(source) is some(from) and DataFolder.stays_as_private(_, from, file) returned true
      }
    }
  }

  loss = trials.advance(step, edit files) catch bad { fail misfit(title(step), bad) }
  for name, file in files {
    for source in file.sources {
      if not folder.stays_as_private(files[source], file) { fail would_expose(step, source, name) }
    }
  }

  loss
}

// A step removes no file, so one that's missing after it was missing before it too.
fn missing_file_warnings(step: Step, after: Files) -> List<Text> {
  missing = Set.of(step.changes.map(change => change.file())).filter(name => not after.has(name))
  missing.map(name => "{title(step)} names {name}, which doesn't exist")
}

fn would_expose(step: Step, from: Str, to: Str) -> Refusal {
  problem = "{title(step)} would move values from {from} to {to}, where others might read them"
  Refusal(:records, "{problem}. Give {to} the owner, group, mode and ACL of {from} first")
}

// What a rollback may do about records that were written since the upgrade.
pub data Ways { may_merge: Bool, may_set_aside: Bool }

fn Ways.bad_lines(self) -> BadLines {
  if @may_set_aside { :leave_out } else { :refuse }
}

// How undoing a step went. `loss` is what it lost of what was written since.
data Undo { loss: Loss?, merged: List<Tally> = [] }

fn Undo.is_merge(self) -> Bool { not @merged.is_empty() }

fn Undo.list_merged(self) {
  for tally in @merged { say("merged: {tally.text()}") }
}

pub fn rollback(request: Request, target: Version, ways: Ways) {
  claim if request.is_dry_run {
    DataFolder.commit never called
      and DataFolder.sweep never called
      and DataFolder.finish_last_look never called
  }

  claim never uses files except [
    files.read,
    data_folder.open,
    DataFolder.finish_last_look,
    DataFolder.commit,
    DataFolder.sweep,
  ]

  // Nothing is built or removed until the folder's permissions have been found to allow the run.
  claim before DataFolder.commit(_, _, _) { DataFolder.foresee returned _ }
  claim before DataFolder.sweep(_) { DataFolder.foresee returned _ }
  claim before DataFolder.foresee(_, _) { DataFolder.commit never called }

  var folder = request.open(:change)
  say("at {position(folder.version, request.known)}")
  if target > folder.version {
    fail Refusal(:request, "--to has to be from 1 to {folder.version}")
  }

  if not request.is_dry_run { folder.finish_last_look() }

  route = request.known[target - 1..folder.version - 1].reversed()
  is_rehearsed = request.is_dry_run or route.size != 1
  if is_rehearsed { rehearse_rollback(folder, route, ways, request.is_dry_run) }
  if request.is_dry_run { return }

  for step in route {
    commit_undo(edit folder, step, ways, is_rehearsed)
    say("committed {position(folder.version, request.known)}")
  }

  folder.sweep()
  list_set_aside(folder)
}

fn rehearse_rollback(folder: DataFolder, route: [Step], ways: Ways, is_dry_run: Bool) {
  var files = folder.read(steps.file_names(route)), commits = List<Outline>()
  for step in route {
    newer = origins(step, files)
    undo = try_undo(folder, step, edit files, ways)
    commits.push(outline_undo(step, newer, files, undo))
    outcome = match undo.loss {
      none => "loses nothing"
      some(lost) if ways.may_set_aside =>
        "can't carry {lost.place()} back, so it sets the newer files aside"
      some(lost) => fail would_lose(step, lost)
    }

    say("tried undoing {title(step)}: {outcome}")
    if is_dry_run { undo.list_merged() }
  }

  folder.foresee(commits)
}

fn commit_undo(edit folder: DataFolder, step: Step, ways: Ways, is_rehearsed: Bool) {
  require step.version == folder.version
  proved require folder.is_exclusive

  // Newer files are only replaced if that loses nothing, or if the user has them set aside.
  claim before DataFolder.commit(_, next, _) {
    last try_undo returned undo
      and (undo.loss is none or (ways.may_set_aside and next.keeps_replaced))
  }

  // Kept files that are merged, and so not restored whole, are set aside.
  claim before DataFolder.commit(_, next, _) {
    last try_undo returned undo and next.is_merge == undo.is_merge()
  }

  // That's judged on the step's files as they are now, and what's committed is the undo's result.
  claim before DataFolder.read(_, names) { names == step.file_names() }
  claim before try_undo(_, undone, files, _) {
    identical(undone, step) and last DataFolder.read returned found and identical(files, found)
  }

  claim before DataFolder.commit(_, next, _) {
    next.version == step.version - 1
      and next.replaced == step.file_names()
      and next.history.receipts == (old folder).history.receipts[..step.version - 2]
      and any try_undo(_, _, files, _) returned _ { identical(next.files, files) }
  }

  survey = folder.survey()
  var files = folder.read(step.file_names())
  newer = origins(step, files)
  undo = try_undo(folder, step, edit files, ways)
  if undo.loss is some(lost) and not ways.may_set_aside { fail would_lose(step, lost) }
  if not is_rehearsed { folder.foresee([outline_undo(step, newer, files, undo)]) }
  older = Successor {
    version: step.version - 1,
    history: History { receipts: copy folder.history.receipts[..step.version - 2] },
    replaced: step.file_names(),
    files,
    keeps_replaced: undo.loss is not none,
    is_merge: undo.is_merge(),
    survey,
  }

  folder.commit(older, () => {
    undo.list_merged()
    for line in undo.loss?.left_out else [] { say("left out: {line.place()}") }
  })
}

// `newer` has the origins of the files from before the undo, which a loss sets aside.
fn outline_undo(step: Step, newer: [Text], older: Files, undo: Undo) -> Outline {
  var models = origins(step, older)
  if undo.loss is not none { models.extend(newer) }
  Outline {
    version: step.version - 1,
    replaced: step.file_names(),
    models,
    is_merge: undo.is_merge(),
  }
}

// Takes the files back to before the step.
fn try_undo(folder: DataFolder, step: Step, edit files: Files, ways: Ways) -> Undo {
  spec receipt = folder.history.receipts[step.version - 2]

  // A step is merged just if the user asked, and it kept files, any of which has changed.
  claim if succeeds {
    result.is_merge()
      == (ways.may_merge
        and receipt.kept is some(list)
        and any kept in list { (old files).get(kept.name)?.digest() != kept.after })
  }

  // Restoring kept files loses nothing only if every one is still as the step left it.
  claim if succeeds and not result.is_merge() and receipt.kept is some(list) {
    (result.loss is none)
      == every kept in list { (old files).get(kept.name)?.digest() == kept.after }
  }

  claim if succeeds and not result.is_merge() and receipt.kept is some(list) {
    every name: Text {
      list.any(kept => kept.name == name) or files.get(name) == (old files).get(name)
    }
  }

  // Each gets back the records that it had, or is removed if it didn't exist.
  claim if succeeds and not result.is_merge() and receipt.kept is some(list) {
    every kept in list {
      any same in list {
        same.name == kept.name and files.get(kept.name)?.digest() == same.before
      }
    }
  }

  claim if succeeds and result.is_merge() {
    every name: Text { step.names(name) or files.get(name) == (old files).get(name) }
  }

  // A step that kept nothing is undone in the way that was tried, and what's left out is a loss.
  claim if succeeds and receipt.kept is none {
    trials.undone(step, old files, receipt.matching(), Sieve(ways.bad_lines())) returns back
      and identical(files, back.files)
      and if result.loss is some(loss) {
        back.is_reported_in(loss)
      } else {
        back.left_out.is_empty()
      }
  }

  // That or a merge only loses nothing if applying the step again gives the newer files back.
  claim if succeeds and (receipt.kept is none or result.is_merge()) and result.loss is none {
    trials.applied(step, files) returns again and hold_the_same(old files, again)
  }

  applied = folder.history.receipts[step.version - 2]
  kept_files = applied.kept else {
    loss = trials.retreat(step, edit files, applied.matching(), ways.bad_lines()) catch bad {
      fail misfit("undoing {title(step)}", bad)
    }

    return Undo { loss }
  }

  changed = kept_files.filter(kept => history.digest_of(files, kept.name) != kept.after)
  if ways.may_merge and not changed.is_empty() {
    keys = keys_of(step, changed)
    original = read_original(folder, step, kept_files)
    merge = merges.merge(
      step,
      original,
      keys,
      edit files,
      applied.matching(),
      ways.bad_lines(),
    ) catch e {
      fail match e {
        BadRecord(bad) => misfit("undoing {title(step)}", bad)
        BadKey(key) => would_mismatch(step, key.record)
      }
    }

    return Undo { loss: merge.loss, merged: merge.tallies }
  }

  for kept in kept_files {
    newer = files.swap_remove(kept.name)
    older = folder.read_kept(step.version - 1, kept) else continue
    files[kept.name] = RecordFile { ..older, origin: newer?.origin else older.origin }
  }

  Undo { loss: changed.first().map(kept => Loss { first: Difference { file: kept.name } }) }
}

// Returns the key of each of these files, in order of name.
fn keys_of(step: Step, changed: [KeptFile]) -> List<Side> {
  names: List<Text> = changed.map(kept => copy kept.name).sorted()
  keyless = names.filter(name => not step.keys.has(name))
  if not keyless.is_empty() {
    problem = "{title(step)} can't be merged without a key for {keyless.join(", ")}"
    fail Refusal(:request, "{problem}. Give one in its \"keys\"")
  }

  names.map(file => Side { file, key: step.keys[file] })
}

fn read_original(folder: DataFolder, step: Step, kept_files: [KeptFile]) -> Original {
  // Today's records are matched with just what the upgrade committed.
  claim if succeeds {
    every kept in kept_files { result.after.get(kept.name)?.digest() == kept.after }
  }

  var before = Files()
  for kept in kept_files {
    before[kept.name] = folder.read_kept(step.version - 1, kept) else continue
  }

  damage = Refusal(:folder, "{title(step)} doesn't make of its kept files what the history says")
  after = trials.applied(step, before) catch _ { fail damage }
  if kept_files.any(kept => history.digest_of(after, kept.name) != kept.after) { fail damage }
  Original { before, after }
}

fn would_mismatch(step: Step, bad: BadRecord) -> Refusal {
  problem = "{title(step)} can't be merged by its key for {bad.file}"
  Refusal(:records, "{problem}. At line {bad.line} of its original result, {bad.reason}")
}

fn would_lose(step: Step, loss: Loss) -> Refusal {
  problem = "undoing {title(step)} would lose what was written since, in {loss.place()}"
  Refusal(:records, "{problem}. To go back anyway and keep the newer files, add --set-aside")
}

fn list_set_aside(folder: DataFolder) {
  for path in folder.set_aside_folders() { say("set aside: {path}") }
}

fn misfit(action: Str, bad: BadRecord) -> Refusal {
  Refusal(:records, "{action} doesn't fit {bad.place()}: {bad.reason}")
}

fn title(step: Step) -> Text { "step {step.version} ({step.about})" }

fn position(version: Version, known: [Step]) -> Text {
  latest = steps.latest(known)
  remaining = match latest - version {
    0 => "up to date"
    1 => "1 step remains"
    else => "{latest - version} steps remain"
  }

  "version {version} of {latest}, {remaining}"
}
