// Carries records through a step, in either direction, and finds out whether that lost anything by
// carrying a copy of them back.
import ./record_files { BadRecord, Difference, Files, first_difference }
import ./steps { Step }

// Applies a step. Returns the first place that undoing it wouldn't restore.
pub fn advance(step: Step, edit files: Files) -> Difference? {
  before = copy files
  apply(step, edit files)
  var returned = copy files
  undo(step, edit returned) catch e { return unreadable(e) }
  first_difference(before, returned)
}

// Undoes a step. Returns the first place that applying it again wouldn't restore.
pub fn retreat(step: Step, edit files: Files) -> Difference? {
  before = copy files
  undo(step, edit files)
  var returned = copy files
  apply(step, edit returned) catch e { return unreadable(e) }
  first_difference(before, returned)
}

// If the way back refuses a record, there's no way back.
fn unreadable(bad: BadRecord) -> Difference { Difference { file: bad.file, line: bad.line } }

fn apply(step: Step, edit files: Files) {
  for change in step.changes {
    match change {
      :edits(file, edits) => record_files.rewrite(edit files, file, record => {
        for each in edits { each.apply(edit record) }
        :keep
      })
      :move(move) => move.apply(edit files)
    }
  }
}

fn undo(step: Step, edit files: Files) {
  for change in reverse step.changes {
    match change {
      :edits(file, edits) => record_files.rewrite(edit files, file, record => {
        for each in reverse edits { each.undo(edit record) }
        :keep
      })
      :move(move) => move.undo(edit files)
    }
  }
}
