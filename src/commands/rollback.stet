// The `rollback` command.
import /src/data_folder { DataFolder, Outline, Successor }
import /src/history { History, KeptFile }
import /src/merges { BadKey, Original, Tally }
import /src/moves { Side }
import /src/output { say }
import /src/record_files {
  BadLines, BadRecord, Difference, Files, RecordFile, Sieve, hold_the_same,
}
import /src/refusals { Refusal }
import /src/steps { Step, Version }
import /src/trials { Loss }
import ./messages { list_set_aside, misfit, position, title }
import ./runs { FirstTrial, Request, origins }

// What a rollback may do about records that were written since the upgrade.
pub data Ways { may_merge: Bool, may_set_aside: Bool }

fn Ways.bad_lines(self) -> BadLines {
  if @may_set_aside { :leave_out } else { :refuse }
}

// How undoing a step went. `loss` is what it lost of what was written since.
data Undo { loss: Loss?, merged: List<Tally> = [] }

fn Undo.is_merge(self) -> Bool { not @merged.is_empty() }

fn Undo.list_merged(self) {
  for tally in @merged { say("merged: {tally.text()}") }
}

pub fn run(request: Request, target: Version, ways: Ways) {
  claim if request.is_dry_run {
    DataFolder.commit never called
      and DataFolder.sweep never called
      and DataFolder.finish_last_look never called
  }

  claim never uses files except [
    files.read,
    data_folder.open,
    DataFolder.finish_last_look,
    DataFolder.commit,
    DataFolder.sweep,
  ]

  // Nothing is built or removed until the folder's permissions have been found to allow the run.
  claim before DataFolder.commit(_, _, _) { DataFolder.foresee returned _ }
  claim before DataFolder.sweep(_) { DataFolder.foresee returned _ }
  claim before DataFolder.foresee(_, _) { DataFolder.commit never called }

  var folder = request.open(:change)
  say("at {position(folder.version, request.known)}")
  if target > folder.version {
    fail Refusal(:request, "--to has to be from 1 to {folder.version}")
  }

  if not request.is_dry_run { folder.finish_last_look() }

  route = request.known[target - 1..folder.version - 1].reversed()
  first_trial = request.first_trial(route.size)
  if first_trial != :at_commit { rehearse(folder, route, ways, request.is_dry_run) }
  if request.is_dry_run { return }

  for step in route {
    commit_undo(edit folder, step, ways, first_trial)
    say("committed {position(folder.version, request.known)}")
  }

  folder.sweep()
  list_set_aside(folder)
}

fn rehearse(folder: DataFolder, route: [Step], ways: Ways, is_dry_run: Bool) {
  var files = folder.read(steps.file_names(route)), commits = List<Outline>()
  for step in route {
    newer = origins(step, files)
    undo = try_undo(folder, step, edit files, ways)
    commits.push(outline_undo(step, newer, files, undo))
    outcome = match undo.loss {
      none => "loses nothing"
      some(lost) if ways.may_set_aside =>
        "can't carry {lost.place()} back, so it sets the newer files aside"
      some(lost) => fail would_lose(step, lost)
    }

    say("tried undoing {title(step)}: {outcome}")
    if is_dry_run { undo.list_merged() }
  }

  folder.foresee(commits)
}

fn commit_undo(edit folder: DataFolder, step: Step, ways: Ways, first_trial: FirstTrial) {
  require step.version == folder.version
  proved require folder.is_exclusive

  // Newer files are only replaced if that loses nothing, or if the user has them set aside.
  claim before DataFolder.commit(_, next, _) {
    last try_undo returned undo
      and (undo.loss is none or (ways.may_set_aside and next.keeps_replaced))
  }

  // Kept files that are merged, and so not restored whole, are set aside.
  claim before DataFolder.commit(_, next, _) {
    last try_undo returned undo and next.is_merge == undo.is_merge()
  }

  // That's judged on the step's files as they are now, and what's committed is the undo's result.
  claim before DataFolder.read(_, names) { names == step.file_names() }
  claim before try_undo(_, undone, files, _) {
    identical(undone, step) and last DataFolder.read returned found and identical(files, found)
  }

  claim before DataFolder.commit(_, next, _) {
    next.version == step.version - 1
      and next.replaced == step.file_names()
      and next.history.receipts == (old folder).history.receipts[..step.version - 2]
      and any try_undo(_, _, files, _) returned _ { identical(next.files, files) }
  }

  survey = folder.survey()
  var files = folder.read(step.file_names())
  newer = origins(step, files)
  undo = try_undo(folder, step, edit files, ways)
  if undo.loss is some(lost) and not ways.may_set_aside { fail would_lose(step, lost) }
  if first_trial == :at_commit { folder.foresee([outline_undo(step, newer, files, undo)]) }
  older = Successor {
    version: step.version - 1,
    history: History { receipts: copy folder.history.receipts[..step.version - 2] },
    replaced: step.file_names(),
    files,
    keeps_replaced: undo.loss is not none,
    is_merge: undo.is_merge(),
    survey,
  }

  folder.commit(older, () => {
    undo.list_merged()
    for line in undo.loss?.left_out else [] { say("left out: {line.place()}") }
  })
}

// `newer` has the origins of the files from before the undo, which a loss sets aside.
fn outline_undo(step: Step, newer: [Text], older: Files, undo: Undo) -> Outline {
  var models = origins(step, older)
  if undo.loss is not none { models.extend(newer) }
  Outline {
    version: step.version - 1,
    replaced: step.file_names(),
    models,
    is_merge: undo.is_merge(),
  }
}

// Takes the files back to before the step.
fn try_undo(folder: DataFolder, step: Step, edit files: Files, ways: Ways) -> Undo {
  spec receipt = folder.history.receipts[step.version - 2]

  // A step is merged just if the user asked, and it kept files, any of which has changed.
  claim if succeeds {
    result.is_merge()
      == (ways.may_merge
        and receipt.kept is some(list)
        and any kept in list { (old files).get(kept.name)?.digest() != kept.after })
  }

  // Restoring kept files loses nothing only if every one is still as the step left it.
  claim if succeeds and not result.is_merge() and receipt.kept is some(list) {
    (result.loss is none)
      == every kept in list { (old files).get(kept.name)?.digest() == kept.after }
  }

  claim if succeeds and not result.is_merge() and receipt.kept is some(list) {
    every name: Text {
      list.any(kept => kept.name == name) or files.get(name) == (old files).get(name)
    }
  }

  // Each gets back the records that it had, or is removed if it didn't exist.
  claim if succeeds and not result.is_merge() and receipt.kept is some(list) {
    every kept in list {
      any same in list {
        same.name == kept.name and files.get(kept.name)?.digest() == same.before
      }
    }
  }

  claim if succeeds and result.is_merge() {
    every name: Text { step.names(name) or files.get(name) == (old files).get(name) }
  }

  // A step that kept nothing is undone in the way that was tried, and what's left out is a loss.
  claim if succeeds and receipt.kept is none {
    trials.undone(step, old files, receipt.matching(), Sieve(ways.bad_lines())) returns back
      and identical(files, back.files)
      and if result.loss is some(loss) {
        back.is_reported_in(loss)
      } else {
        back.left_out.is_empty()
      }
  }

  // That or a merge only loses nothing if applying the step again gives the newer files back.
  claim if succeeds and (receipt.kept is none or result.is_merge()) and result.loss is none {
    trials.applied(step, files) returns again and hold_the_same(old files, again)
  }

  applied = folder.history.receipts[step.version - 2]
  kept_files = applied.kept else {
    loss = trials.retreat(step, edit files, applied.matching(), ways.bad_lines()) catch bad {
      fail misfit("undoing {title(step)}", bad)
    }

    return Undo { loss }
  }

  changed = kept_files.filter(kept => history.digest_of(files, kept.name) != kept.after)
  if ways.may_merge and not changed.is_empty() {
    keys = keys_of(step, changed)
    original = read_original(folder, step, kept_files)
    merge = merges.merge(
      step,
      original,
      keys,
      edit files,
      applied.matching(),
      ways.bad_lines(),
    ) catch e {
      fail match e {
        BadRecord(bad) => misfit("undoing {title(step)}", bad)
        BadKey(key) => would_mismatch(step, key.record)
      }
    }

    return Undo { loss: merge.loss, merged: merge.tallies }
  }

  for kept in kept_files {
    newer = files.swap_remove(kept.name)
    older = folder.read_kept(step.version - 1, kept) else continue
    files[kept.name] = RecordFile { ..older, origin: newer?.origin else older.origin }
  }

  Undo { loss: changed.first().map(kept => Loss { first: Difference { file: kept.name } }) }
}

// Returns the key of each of these files, in order of name.
fn keys_of(step: Step, changed: [KeptFile]) -> List<Side> {
  names: List<Text> = changed.map(kept => copy kept.name).sorted()
  keyless = names.filter(name => not step.keys.has(name))
  if not keyless.is_empty() {
    problem = "{title(step)} can't be merged without a key for {keyless.join(", ")}"
    fail Refusal(:request, "{problem}. Give one in its \"keys\"")
  }

  names.map(file => Side { file, key: step.keys[file] })
}

fn read_original(folder: DataFolder, step: Step, kept_files: [KeptFile]) -> Original {
  // Today's records are matched with just what the upgrade committed.
  claim if succeeds {
    every kept in kept_files { result.after.get(kept.name)?.digest() == kept.after }
  }

  var before = Files()
  for kept in kept_files {
    before[kept.name] = folder.read_kept(step.version - 1, kept) else continue
  }

  damage = Refusal(:folder, "{title(step)} doesn't make of its kept files what the history says")
  after = trials.applied(step, before) catch _ { fail damage }
  if kept_files.any(kept => history.digest_of(after, kept.name) != kept.after) { fail damage }
  Original { before, after }
}

fn would_mismatch(step: Step, bad: BadRecord) -> Refusal {
  problem = "{title(step)} can't be merged by its key for {bad.file}"
  Refusal(:records, "{problem}. At line {bad.line} of its original result, {bad.reason}")
}

fn would_lose(step: Step, loss: Loss) -> Refusal {
  problem = "undoing {title(step)} would lose what was written since, in {loss.place()}"
  Refusal(:records, "{problem}. To go back anyway and keep the newer files, add --set-aside")
}
