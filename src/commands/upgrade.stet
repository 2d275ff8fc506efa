// The `upgrade` command.
import io
import /src/adoption
import /src/data_folder { DataFolder, Outline, Successor }
import /src/history { History, Receipt }
import /src/insides
import /src/marker
import /src/output { say }
import /src/record_files { Difference, Files, hold_the_same }
import /src/refusals { Refusal }
import /src/steps { Step, Version }
import /src/trials
import ./messages { misfit, position, title }
import ./prefaces { Preface }
import ./runs { Request, origins }

pub fn run(request: Request, to: Version?, may_adopt: Bool) {
  claim if request.is_dry_run {
    DataFolder.commit never called
      and DataFolder.sweep never called
      and DataFolder.finish_last_look never called
      and DataFolder.adopt never called
      and DataFolder.sync never called
      and io.Folder.open_or_create never called
  }

  claim never uses files except [
    files.read,
    io.Folder.open_or_create,
    data_folder.open,
    DataFolder.adopt,
    DataFolder.finish_last_look,
    DataFolder.commit,
    DataFolder.sweep,
    DataFolder.sync,
  ]

  // Nothing is built or removed until the folder's permissions have been found to allow the run.
  claim before DataFolder.commit(_, _, _) { DataFolder.foresee returned _ }
  claim before DataFolder.sweep(_) { DataFolder.foresee returned _ }
  claim before DataFolder.foresee(_, _) { DataFolder.commit never called }

  // A folder is only adopted if the user asked, once it's been found to have no marker, and its
  // records and permissions to allow the run.
  claim if not may_adopt {
    DataFolder.adopt never called and io.Folder.open_or_create never called
  }

  claim before adoption.adopt(_, _) { last io.Folder.exists(_, marker.current) returned false }
  claim before DataFolder.adopt(_) {
    rehearse_upgrade returned _ and DataFolder.foresee returned _
  }

  // Nor is one made or adopted if it's part of a data folder.
  claim before io.Folder.open_or_create(_) { insides.refuse(request.path) returned _ }
  claim before DataFolder.adopt(_) { insides.refuse(request.path) returned _ }

  // One that has no marker is never taken for a version, to be built on or cleared away.
  claim before DataFolder.commit(folder, _, _) { not folder.is_plain }
  claim before DataFolder.sweep(folder) { not folder.is_plain }

  if may_adopt { insides.refuse(request.path) }
  if may_adopt and not request.is_dry_run {
    _ = io.Folder.open_or_create(request.path)
  } else if may_adopt and is_missing(request.path) {
    return rehearse_new_folder(request.known, to)
  }

  var folder = request.open(:reach(to else steps.latest(request.known)), may_be_plain: may_adopt)
  var preface = Preface(is_held: folder.is_plain)
  plan = plan_upgrade(folder, request, to, edit preface) catch e {
    preface.release()
    fail e
  }

  if folder.is_plain and not request.is_dry_run { folder.adopt() }
  preface.release()
  if request.is_dry_run { return }
  if not folder.is_exclusive { return folder.sync() }  // There was nothing to do.

  for step in plan.route {
    commit_step(edit folder, step, plan.is_rehearsed)
    say("committed {position(folder.version, request.known)}")
  }

  folder.sweep()
}

// A link that leads nowhere isn't missing, since no folder could be made in its place.
fn is_missing(path: Path) -> Bool {
  _ = io.Folder.open_to_read(path) catch io.Error { reason: :missing, .. } {
    return not io.exists(path)
  }

  false
}

// A dry run can't make the folder. It would have no files, and a step makes none from nothing.
fn rehearse_new_folder(known: [Step], to: Version?) {
  say("at {position(1, known)}")
  for step in route_up(known, 1, to) {
    for warning in missing_file_warnings(step, Files()) { output.tell(warning) }
    say(trial_line(step, 0, none))
  }
}

data Plan { route: List<Step>, is_rehearsed: Bool }

fn plan_upgrade(folder: DataFolder, request: Request, to: Version?, edit preface: Preface) -> Plan {
  preface.say("at {position(folder.version, request.known)}")
  route = route_up(request.known, folder.version, to)
  if folder.is_exclusive and not folder.is_plain { folder.finish_last_look() }

  // Trying every step first keeps a folder from being stranded between two releases. A single step
  // is tried as it's committed, and so gets no line. That would be too late to stop an adoption.
  is_listed = request.is_dry_run or route.size != 1
  is_rehearsed = is_listed or folder.is_plain
  if is_rehearsed { rehearse_upgrade(folder, route, is_listed, edit preface) }
  Plan { route, is_rehearsed }
}

fn route_up(known: [Step], version: Version, to: Version?) -> List<Step> {
  latest = steps.latest(known)
  target = to else latest
  if not version <= target <= latest {
    fail Refusal(:request, "--to has to be from {version} to {latest}")
  }

  copy known[version - 1..target - 1]
}

fn rehearse_upgrade(folder: DataFolder, route: [Step], is_listed: Bool, edit preface: Preface) {
  var files = folder.read(steps.file_names(route)), commits = List<Outline>()
  for step in route {
    commits.push(outline_step(step, files))
    count = step.file_names().sum(name => files.get(name)?.record_count() else 0)
    loss = try_step(folder, step, edit files)
    for warning in missing_file_warnings(step, files) { preface.warn(warning) }
    if is_listed { preface.say(trial_line(step, count, loss)) }
  }

  folder.foresee(commits)
}

fn trial_line(step: Step, count: Int, loss: Difference?) -> Text {
  outcome = match loss {
    none => "loses nothing"
    some(lost) => "can't be undone at {lost.place()}, so it keeps the previous files"
  }

  "tried {title(step)} on {count.with_noun("record", "records")}: {outcome}"
}

fn commit_step(edit folder: DataFolder, step: Step, is_rehearsed: Bool) {
  require step.version - 1 == folder.version  // So no step is skipped, or applied twice.
  proved require folder.is_exclusive

  // The previous files are kept, unless the step has just been undone on these records.
  claim before DataFolder.commit(_, next, _) { next.keeps_replaced or trials.advance returned none }

  // What's committed is the step's result. It can be undone, or else all that it replaces is kept.
  claim before DataFolder.commit(_, next, _) {
    next.version == step.version and next.replaced == step.file_names()
  }

  claim before DataFolder.read(_, names) { names == step.file_names() }
  claim before DataFolder.commit(_, next, _) {
    last DataFolder.read returned before
      and trials.applied(step, before) returns after
      and identical(next.files, after)
  }

  claim before DataFolder.commit(_, next, _) {
    next.keeps_replaced
      or (last DataFolder.read returned before
        and next.history.receipts.last() is some(receipt)
        and trials.undone(step, next.files, receipt.matching()) returns back
        and hold_the_same(before, back.files))
  }

  // The history gains one receipt, which lists the files if and only if they're kept.
  claim before DataFolder.commit(_, next, _) {
    next.history.receipts.last() is some(receipt)
      and next.history.receipts == (old folder).history.receipts + [receipt]
      and (receipt.kept is not none) == next.keeps_replaced
      and if receipt.kept is some(list) { list.map(kept => kept.name) == next.replaced }
  }

  claim before DataFolder.commit(_, next, _) {
    if next.history.receipts.last() is some(receipt) and receipt.kept is some(list) {
      last DataFolder.read returned before and every kept in list {
        kept.before == before.get(kept.name)?.digest()
          and kept.after == next.files.get(kept.name)?.digest()
      }
    }
  }

  survey = folder.survey()
  before = folder.read(step.file_names())
  var files = copy before
  is_lossy = try_step(folder, step, edit files) is not none
  if not is_rehearsed {
    for warning in missing_file_warnings(step, files) { output.tell(warning) }
    folder.foresee([outline_step(step, before)])
  }

  kept = if is_lossy { some(history.kept_files(step, before, files)) } else { none }
  receipts =
    folder.history.receipts + [Receipt { fingerprint: step.fingerprint, kept, tried: :by_value }]
  newer = Successor {
    version: step.version,
    history: History { receipts },
    replaced: step.file_names(),
    files,
    keeps_replaced: is_lossy,
    survey,
  }

  folder.commit(newer, () => {})
}

// A step rewrites each of its files, and one that it makes has the permissions of one of those.
fn outline_step(step: Step, before: Files) -> Outline {
  Outline { version: step.version, replaced: step.file_names(), models: origins(step, before) }
}

fn try_step(folder: DataFolder, step: Step, edit files: Files) -> Difference? {
  // Each move that carried a value has been found to give it no new reader.
  claim if succeeds {
    every _, file in files {
      every source in file.sources {
        files.get(source) is some(from) and DataFolder.stays_as_private(_, from, file) returned true
      }
    }
  }

  loss = trials.advance(step, edit files) catch bad { fail misfit(title(step), bad) }
  for name, file in files {
    for source in file.sources {
      if not folder.stays_as_private(files[source], file) { fail would_expose(step, source, name) }
    }
  }

  loss
}

// A step removes no file, so one that's missing after it was missing before it too.
fn missing_file_warnings(step: Step, after: Files) -> List<Text> {
  missing = Set.of(step.changes.map(change => change.file())).filter(name => not after.has(name))
  missing.map(name => "{title(step)} names {name}, which doesn't exist")
}

fn would_expose(step: Step, from: Str, to: Str) -> Refusal {
  problem = "{title(step)} would move values from {from} to {to}, where others might read them"
  Refusal(:records, "{problem}. Give {to} the owner, group, mode and ACL of {from} first")
}
