// The `upgrade` command.
import io
import /src/adoption
import /src/data_folder { DataFolder, Successor }
import /src/history { History, Receipt }
import /src/insides
import /src/marker
import /src/output { say }
import /src/record_files { hold_the_same }
import /src/refusals { Refusal }
import /src/steps { Step, Version }
import /src/trials
import ./messages { position }
import ./rehearsals { Rehearsal }
import ./runs { Request }

pub fn run(request: Request, to: Version?, may_adopt: Bool) {
  claim if request.is_dry_run {
    DataFolder.commit never called
      and DataFolder.sweep never called
      and DataFolder.finish_last_look never called
      and DataFolder.adopt never called
      and DataFolder.sync never called
      and io.Folder.open_or_create never called
  }

  claim never uses files except [
    files.read,
    io.Folder.open_or_create,
    data_folder.open,
    DataFolder.adopt,
    DataFolder.finish_last_look,
    DataFolder.commit,
    DataFolder.sweep,
    DataFolder.sync,
  ]

  // Nothing is built or removed until the folder's permissions have been found to allow the run.
  claim before DataFolder.commit(_, _, _) { DataFolder.foresee returned _ }
  claim before DataFolder.sweep(_) { DataFolder.foresee returned _ }
  claim before DataFolder.foresee(_, _) { DataFolder.commit never called }

  // A folder is only adopted if the user asked, once it's been found to have no marker, and its
  // records and permissions to allow the run.
  claim if not may_adopt {
    DataFolder.adopt never called and io.Folder.open_or_create never called
  }

  claim before adoption.adopt(_, _) { last io.Folder.exists(_, marker.current) returned false }
  claim before DataFolder.adopt(_) {
    Rehearsal.try_route returned _ and DataFolder.foresee returned _
  }

  // Nor is one made or adopted if it's part of a data folder.
  claim before io.Folder.open_or_create(_) { insides.refuse(request.path) returned _ }
  claim before DataFolder.adopt(_) { insides.refuse(request.path) returned _ }

  // One that has no marker is never taken for a version, to be built on or cleared away.
  claim before DataFolder.commit(folder, _, _) { not folder.is_plain }
  claim before DataFolder.sweep(folder) { not folder.is_plain }

  target = to else steps.latest(request.known)
  if may_adopt { insides.refuse(request.path) }
  if may_adopt and not request.is_dry_run {
    _ = io.Folder.open_or_create(request.path)
  } else if may_adopt and is_missing(request.path) {
    _ = begin(none, request, target)
    return
  }

  var folder = request.open(:reach(target), may_be_plain: may_adopt)
  var rehearsal = begin(folder, request, target)
  if folder.is_plain and not request.is_dry_run { folder.adopt() }
  rehearsal.release()
  if request.is_dry_run { return }
  if not folder.is_exclusive { return folder.sync() }  // There was nothing to do.

  for step in route_up(request.known, folder.version, target) {
    commit_step(edit folder, step, edit rehearsal)
    say("committed {position(folder.version, request.known)}")
  }

  folder.sweep()
}

// A link that leads nowhere isn't missing, since no folder could be made in its place.
fn is_missing(path: Path) -> Bool {
  _ = io.Folder.open_to_read(path) catch io.Error { reason: :missing, .. } {
    return not io.exists(path)
  }

  false
}

// Says where the folder is, and has the rehearsal unless that's left to the commit. `folder` is
// none if it's missing, and so would be an empty version 1.
fn begin(folder: read DataFolder?, request: Request, target: Version) -> Rehearsal {
  (version, is_plain) = (folder?.version else 1, folder?.is_plain == true)
  var rehearsal = Rehearsal(request.first_trial(target - version, is_plain), is_held: is_plain)
  {
    rehearsal.say("at {position(version, request.known)}")
    route = route_up(request.known, version, target)
    if folder is some(open) and open.is_exclusive and not is_plain { open.finish_last_look() }
    if rehearsal.timing != :at_commit { rehearsal.try_route(folder, route) }
  } catch e {
    rehearsal.release()
    fail e
  }

  rehearsal
}

fn route_up(known: [Step], version: Version, target: Version) -> [Step] {
  latest = steps.latest(known)
  if not version <= target <= latest {
    fail Refusal(:request, "--to has to be from {version} to {latest}")
  }

  known[version - 1..target - 1]
}

fn commit_step(edit folder: DataFolder, step: Step, edit rehearsal: Rehearsal) {
  require step.version - 1 == folder.version  // So no step is skipped, or applied twice.
  proved require folder.is_exclusive

  // The previous files are kept, unless the step has just been undone on these records.
  claim before DataFolder.commit(_, next, _) { next.keeps_replaced or trials.advance returned none }

  // What's committed is the step's result. It can be undone, or else all that it replaces is kept.
  claim before DataFolder.commit(_, next, _) {
    next.version == step.version and next.replaced == step.file_names()
  }

  claim before DataFolder.read(_, names) { names == step.file_names() }
  claim before DataFolder.commit(_, next, _) {
    last DataFolder.read returned before
      and trials.applied(step, before) returns after
      and identical(next.files, after)
  }

  claim before DataFolder.commit(_, next, _) {
    next.keeps_replaced
      or (last DataFolder.read returned before
        and next.history.receipts.last() is some(receipt)
        and trials.undone(step, next.files, receipt.matching()) returns back
        and hold_the_same(before, back.files))
  }

  // The history gains one receipt, which lists the files if and only if they're kept.
  claim before DataFolder.commit(_, next, _) {
    next.history.receipts.last() is some(receipt)
      and next.history.receipts == (old folder).history.receipts + [receipt]
      and (receipt.kept is not none) == next.keeps_replaced
      and if receipt.kept is some(list) { list.map(kept => kept.name) == next.replaced }
  }

  claim before DataFolder.commit(_, next, _) {
    if next.history.receipts.last() is some(receipt) and receipt.kept is some(list) {
      last DataFolder.read returned before and every kept in list {
        kept.before == before.get(kept.name)?.digest()
          and kept.after == next.files.get(kept.name)?.digest()
      }
    }
  }

  survey = folder.survey()
  before = folder.read(step.file_names())
  var files = copy before
  loss = if rehearsal.timing == :at_commit {
    rehearsal.try_only_step(folder, step, edit files)
  } else {
    rehearsals.try_step(folder, step, edit files)
  }

  is_lossy = loss is not none
  kept = if is_lossy { some(history.kept_files(step, before, files)) } else { none }
  receipts =
    folder.history.receipts + [Receipt { fingerprint: step.fingerprint, kept, tried: :by_value }]
  newer = Successor {
    version: step.version,
    history: History { receipts },
    replaced: step.file_names(),
    files,
    keeps_replaced: is_lossy,
    survey,
  }

  folder.commit(newer, () => {})
}
