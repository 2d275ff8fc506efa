// Carries records through a step, in either direction, and finds out whether that lost anything by
// carrying a copy of them back.
import ./edits { Matching }
import ./record_files { BadRecord, Difference, Files, first_difference, hold_the_same }
import ./steps { Step }

// Applies a step. Returns the first place that undoing it wouldn't restore.
pub fn advance(step: Step, edit files: Files) -> Difference? {
  claim if succeeds {
    applied(step, old files) returns after and identical(files, after)
  }

  claim if succeeds {
    (result is none) == (undone(step, files) returns back and hold_the_same(old files, back))
  }

  before = copy files
  files = applied(step, before)
  returned = undone(step, files) catch e { return unreadable(e) }
  first_difference(before, returned)
}

// Undoes a step. Returns the first place that applying it again wouldn't restore.
pub fn retreat(step: Step, edit files: Files, matching: Matching = :by_value) -> Difference? {
  claim if succeeds {
    undone(step, old files, matching) returns before and identical(files, before)
  }

  claim if succeeds {
    (result is none) == (applied(step, files) returns again and hold_the_same(old files, again))
  }

  after = copy files
  files = undone(step, after, matching)
  returned = applied(step, files) catch e { return unreadable(e) }
  first_difference(after, returned)
}

// If the way back refuses a record, there's no way back.
fn unreadable(bad: BadRecord) -> Difference { Difference { file: bad.file, line: bad.line } }

pub fn applied(step: Step, take files: Files) -> Files {
  // Only the files that a step names are kept, so it must change no other.
  claim if succeeds {
    every name: Text {
      step.names(name) or result.get(name) == (old files).get(name)
    }
  }

  for change in step.changes {
    match change {
      :edits(file, list) => record_files.rewrite(edit files, file, record => {
        for each in list { each.apply(edit record) }
        :keep
      })
      :move(move) => move.apply(edit files)
    }
  }

  files
}

pub fn undone(step: Step, take files: Files, matching: Matching = :by_value) -> Files {
  claim if succeeds {
    every name: Text {
      step.names(name) or result.get(name) == (old files).get(name)
    }
  }

  for change in reverse step.changes {
    match change {
      :edits(file, list) => record_files.rewrite(edit files, file, record => {
        for each in reverse list { each.undo(edit record, matching) }
        :keep
      })
      :move(move) => move.undo(edit files)
    }
  }

  files
}
