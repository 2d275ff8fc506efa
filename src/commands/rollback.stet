// The `rollback` command.
import /src/data_folder { DataFolder, Outline, Successor }
import /src/history { History }
import /src/output { say }
import /src/record_files { Files }
import /src/refusals { Refusal }
import /src/steps { Step, Version }
import /src/trials { Loss }
import ./messages { list_set_aside, position, title }
import ./runs { FirstTrial, Request, origins }
import ./undos { Undo, Ways, try_undo }

pub fn run(request: Request, target: Version, ways: Ways) {
  claim if request.is_dry_run {
    DataFolder.commit never called
      and DataFolder.sweep never called
      and DataFolder.finish_last_look never called
  }

  claim never uses files except [
    files.read,
    data_folder.open,
    DataFolder.finish_last_look,
    DataFolder.commit,
    DataFolder.sweep,
  ]

  // Nothing is built or removed until the folder's permissions have been found to allow the run.
  claim before DataFolder.commit(_, _, _) { DataFolder.foresee returned _ }
  claim before DataFolder.sweep(_) { DataFolder.foresee returned _ }
  claim before DataFolder.foresee(_, _) { DataFolder.commit never called }

  var folder = request.open(:change)
  say("at {position(folder.version, request.known)}")
  if target > folder.version {
    fail Refusal(:request, "--to has to be from 1 to {folder.version}")
  }

  if not request.is_dry_run { folder.finish_last_look() }

  route = request.known[target - 1..folder.version - 1].reversed()
  first_trial = request.first_trial(route.size)
  if first_trial != :at_commit { rehearse(folder, route, ways, request.is_dry_run) }
  if request.is_dry_run { return }

  for step in route {
    commit_undo(edit folder, step, ways, first_trial)
    say("committed {position(folder.version, request.known)}")
  }

  folder.sweep()
  list_set_aside(folder)
}

fn rehearse(folder: DataFolder, route: [Step], ways: Ways, is_dry_run: Bool) {
  var files = folder.read(steps.file_names(route)), commits = List<Outline>()
  for step in route {
    newer = origins(step, files)
    undo = try_undo(folder, step, edit files, ways)
    commits.push(outline_undo(step, newer, files, undo))
    outcome = match undo.loss {
      none => "loses nothing"
      some(lost) if ways.may_set_aside =>
        "can't carry {lost.place()} back, so it sets the newer files aside"
      some(lost) => fail would_lose(step, lost)
    }

    say("tried undoing {title(step)}: {outcome}")
    if is_dry_run { list_merged(undo) }
  }

  folder.foresee(commits)
}

fn commit_undo(edit folder: DataFolder, step: Step, ways: Ways, first_trial: FirstTrial) {
  require step.version == folder.version
  proved require folder.is_exclusive

  // Newer files are only replaced if that loses nothing, or if the user has them set aside.
  claim before DataFolder.commit(_, next, _) {
    last try_undo returned undo
      and (undo.loss is none or (ways.may_set_aside and next.keeps_replaced))
  }

  // Kept files that are merged, and so not restored whole, are set aside.
  claim before DataFolder.commit(_, next, _) {
    last try_undo returned undo and next.is_merge == undo.is_merge()
  }

  // That's judged on the step's files as they are now, and what's committed is the undo's result.
  claim before DataFolder.read(_, names) { names == step.file_names() }
  claim before try_undo(_, undone, files, _) {
    identical(undone, step) and last DataFolder.read returned found and identical(files, found)
  }

  claim before DataFolder.commit(_, next, _) {
    next.version == step.version - 1
      and next.replaced == step.file_names()
      and next.history.receipts == (old folder).history.receipts[..step.version - 2]
      and any try_undo(_, _, files, _) returned _ { identical(next.files, files) }
  }

  survey = folder.survey()
  var files = folder.read(step.file_names())
  newer = origins(step, files)
  undo = try_undo(folder, step, edit files, ways)
  if undo.loss is some(lost) and not ways.may_set_aside { fail would_lose(step, lost) }
  if first_trial == :at_commit { folder.foresee([outline_undo(step, newer, files, undo)]) }
  older = Successor {
    version: step.version - 1,
    history: History { receipts: copy folder.history.receipts[..step.version - 2] },
    replaced: step.file_names(),
    files,
    keeps_replaced: undo.loss is not none,
    is_merge: undo.is_merge(),
    survey,
  }

  folder.commit(older, () => {
    list_merged(undo)
    for line in undo.loss?.left_out else [] { say("left out: {line.place()}") }
  })
}

// `newer` has the origins of the files from before the undo, which a loss sets aside.
fn outline_undo(step: Step, newer: [Text], older: Files, undo: Undo) -> Outline {
  var models = origins(step, older)
  if undo.loss is not none { models.extend(newer) }
  Outline {
    version: step.version - 1,
    replaced: step.file_names(),
    models,
    is_merge: undo.is_merge(),
  }
}

fn list_merged(undo: Undo) {
  for tally in undo.merged { say("merged: {tally.text()}") }
}

fn would_lose(step: Step, loss: Loss) -> Refusal {
  problem = "undoing {title(step)} would lose what was written since, in {loss.place()}"
  Refusal(:records, "{problem}. To go back anyway and keep the newer files, add --set-aside")
}
