// Carries records through a step, in either direction, and finds out whether that lost anything by
// carrying a copy of them back.
import ./edits { Matching }
import ./record_files {
  BadLines, BadRecord, Difference, Files, Sieve, first_difference, hold_the_same,
}
import ./steps { Step }

// Applies a step. Returns the first place that undoing it wouldn't restore.
pub fn advance(step: Step, edit files: Files) -> Difference? {
  claim if succeeds {
    applied(step, old files) returns after and identical(files, after)
  }

  claim if succeeds {
    (result is none) == (undone(step, files) returns back and hold_the_same(old files, back.files))
  }

  before = copy files
  files = applied(step, before)
  returned = undone(step, files) catch e { return unreadable(e) }
  first_difference(before, returned.files)
}

// What undoing a step loses.
pub type Loss =
  | left_out(LeftOut)
  | differs(Difference)  // the first place that applying the step again wouldn't restore

// Ordered by file, and then by line.
pub type LeftOut = List<BadRecord> where it.size > 0

pub fn Loss.place(self) -> Text {
  match self {
    :left_out(lines) => lines[0].place()
    :differs(difference) => difference.place()
  }
}

// Undoes a step.
pub fn retreat(
  step: Step,
  edit files: Files,
  matching: Matching = :by_value,
  bad_lines: BadLines = :refuse,
) -> Loss? {
  claim if succeeds {
    undone(step, old files, matching, bad_lines) returns before and identical(files, before.files)
  }

  // Each line that was left out is reported. With none, the loss is judged by applying the step.
  claim if succeeds {
    undone(step, old files, matching, bad_lines) returns before
      and if before.left_out.is_empty() {
        (result is none) == (applied(step, files) returns again and hold_the_same(old files, again))
      } else {
        result is some(:left_out(lines)) and is_permutation(lines, before.left_out)
      }
  }

  after = copy files
  Undone { files: older, left_out } = undone(step, after, matching, bad_lines)
  files = older
  if not left_out.is_empty() {
    return :left_out(left_out.sorted_by(bad => (bad.file[..], bad.line)))
  }

  returned = applied(step, files) catch e { return :differs(unreadable(e)) }
  :differs(try first_difference(after, returned))
}

// If the way back refuses a record, there's no way back.
fn unreadable(bad: BadRecord) -> Difference { Difference { file: bad.file, line: bad.line } }

pub fn applied(step: Step, take files: Files) -> Files {
  // Only the files that a step names are kept, so it must change no other.
  claim if succeeds {
    every name: Text {
      step.names(name) or result.get(name) == (old files).get(name)
    }
  }

  var sieve = Sieve()
  for change in step.changes {
    match change {
      :edits(file, list) => sieve.rewrite(edit files, file, record => {
        for each in list { each.apply(edit record) }
        :keep
      })
      :move(move) => move.apply(edit files, edit sieve)
    }
  }

  files
}

pub data Undone { files: Files, left_out: List<BadRecord> }

pub fn undone(
  step: Step,
  take files: Files,
  matching: Matching = :by_value,
  bad_lines: BadLines = :refuse,
) -> Undone {
  claim if succeeds {
    every name: Text {
      step.names(name) or result.files.get(name) == (old files).get(name)
    }
  }

  var sieve = Sieve(bad_lines)
  for change in reverse step.changes {
    match change {
      :edits(file, list) => sieve.rewrite(edit files, file, record => {
        for each in reverse list { each.undo(edit record, matching) }
        :keep
      })
      :move(move) => move.undo(edit files, edit sieve)
    }
  }

  Undone { files, left_out: sieve.left_out }
}
