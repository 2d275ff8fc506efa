// Carries records through a step, in either direction, and finds out whether that lost anything by
// carrying a copy of them back.
import ./edits { Matching }
import ./memories { Memory }
import ./record_files {
  BadLines, BadRecord, Difference, Files, LineId, Sieve, first_difference, hold_the_same,
}
import ./steps { Step }

// Applies a step. Returns the first place that undoing it wouldn't restore.
pub fn advance(step: Step, edit files: Files) -> Difference? {
  claim if succeeds {
    applied(step, old files) returns after and identical(files, after)
  }

  claim if succeeds {
    (result is none) == (undone(step, files) returns back and hold_the_same(old files, back.files))
  }

  before = copy files
  files = applied(step, before)
  returned = undone(step, files) catch e { return unreadable(e) }
  first_difference(before, returned.files)
}

// What undoing a step loses.
pub data Loss {
  first: Difference,
  left_out: List<LineId> = [],  // whole or in part, ordered by file and then by line
}

pub fn Loss.place(self) -> Text { @first.place() }

// Undoes a step.
pub fn retreat(
  step: Step,
  edit files: Files,
  matching: Matching = :by_value,
  bad_lines: BadLines = :refuse,
) -> Loss? {
  claim if succeeds {
    undone(step, old files, matching, Sieve(bad_lines)) returns back
      and identical(files, back.files)
      and identical(result, back.loss(step, old files))
  }

  back = undone(step, files, matching, Sieve(bad_lines))
  loss = back.loss(step, files)
  files = back.files
  loss
}

// Returns what was lost of the `newer` files in undoing the step.
pub fn Undone.loss(self, step: Step, newer: Files) -> Loss? {
  claim (result is none)
    == (@left_out.is_empty()
      and applied(step, @files) returns again
      and hold_the_same(newer, again))

  claim if result is some(loss) { @is_reported_in(loss) }

  first = match @left_out.min() {
    some(bad) => Difference.line(bad)
    none => try (first_difference(newer, applied(step, @files)) catch e { some(unreadable(e)) })
  }

  Loss { first, left_out: Set.of(@left_out + @stranded).keys().sorted() }
}

// The loss lists just the lines that were left out, and those whose moved values were.
pub spec fn Undone.is_reported_in(self, loss: Loss) -> Bool {
  every line: LineId {
    loss.left_out.has(line) == (@left_out.has(line) or @stranded.has(line))
  }
}

// If the way back refuses a record, there's no way back.
fn unreadable(bad: BadRecord) -> Difference { :line(bad.at) }

pub fn applied(step: Step, take files: Files) -> Files {
  // Only the files that a step names are kept, so it must change no other.
  claim if succeeds {
    every name: Text {
      step.names(name) or result.get(name) == (old files).get(name)
    }
  }

  var sieve = Sieve()
  for change in step.changes {
    match change {
      :edits(file, list) => sieve.rewrite(edit files, file, (record, _) => {
        for each in list { each.apply(edit record) }
        :keep
      })
      :move(move) => move.apply(edit files, edit sieve, _ => {})
    }
  }

  files
}

pub data Undone { files: Files, left_out: List<LineId>, stranded: List<LineId> }

pub fn undone(
  step: Step,
  take files: Files,
  matching: Matching = :by_value,
  take sieve: Sieve = Sieve(),
  memory: Memory = Memory(),
) -> Undone {
  claim if succeeds {
    every name: Text {
      step.names(name) or result.files.get(name) == (old files).get(name)
    }
  }

  for index, change in reverse step.changes {
    match change {
      :edits(file, list) => sieve.rewrite(edit files, file, (record, line) => {
        for position, each in reverse list {
          each.undo(edit record, matching, memory.former(index, position, line))
        }

        :keep
      })
      :move(move) => move.undo(edit files, edit sieve, memory.precedent(index))
    }
  }

  Undone { files, left_out: sieve.left_out, stranded: sieve.stranded }
}
