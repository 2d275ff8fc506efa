// Record files in memory. They're held as their bytes, and parsed a line at a time, since parsed
// records would take ten times the room.
import codec
import json
import sha256 { Sha256 }
import ./edits { Misfit }
import ./records { NotARecord, Record }

// `origin` names the file whose permissions this one is to have. For a new file, that's the one
// that its records came from.
pub data RecordFile { contents: Frozen<List<u8>>, origin: Text }

// The files that exist, by name. One that doesn't exist has no records.
pub type Files = Map<Text, RecordFile>

// A line that a change can't be applied to.
pub data BadRecord { file: Text, line: Int, reason: Text }

pub type Fate = keep | remove

pub fn RecordFile.new(take contents: List<u8>, origin: Str) -> RecordFile {
  RecordFile { contents: Frozen.of(contents), origin }
}

// Passes each record of a file to `change`. Blank lines stay, so that a later change's messages
// have the line numbers of the file on the disk.
pub fn rewrite(edit files: Files, name: Str, change: fn(edit Record) -> Fate fails Misfit) {
  edit file = files.get(name) else return
  if file.contents.trim().is_empty() { return }
  var out = "", line = 0
  for bytes in file.contents.trim_end().split('\n') {
    line += 1
    if not bytes.trim().is_empty() {
      var record = records.parse(bytes) catch e {
        fail BadRecord { file: name, line, reason: e.reason }
      }

      fate = change(edit record) catch e {
        fail BadRecord { file: name, line, reason: e.message() }
      }

      if fate == :remove { continue }
      records.write(record, edit out)
    }

    out.push('\n')
  }

  file.contents = Frozen.of(out.into_bytes())
}

data Line { number: Int, bytes: [u8] }

fn RecordFile.record_lines(self) -> List<Line> {
  var lines = List<Line>(), number = 0
  for bytes in @contents.split('\n') {
    number += 1
    if not bytes.trim().is_empty() { lines.push(Line { number, bytes }) }
  }

  lines
}

pub fn RecordFile.record_count(self) -> Size { @record_lines().size }

// One spelling for a line's value. It doesn't use our own parser, so a slip there shows up as a
// difference. A line that isn't JSON stands for itself.
fn Line.canonical(self) -> List<u8> {
  (json.normalize(@bytes) catch _ { return copy @bytes }).into_bytes()
}

// A hash of the records, which ignores their spacing and the order of their fields.
pub fn RecordFile.digest(self) -> Text {
  var hash = Sha256.new()
  for line in @record_lines() {
    hash.add(line.canonical())
    hash.add("\n")
  }

  codec.hex(hash.digest())
}

// `line` is none if it's the file itself that came or went, or if records were added at its end.
pub data Difference { file: Text, line: Int? = none }

pub fn Difference.place(self) -> Text {
  if @line is some(number) { "{@file} line {number}" } else { @file }
}

// Returns the first place in `expected` where `actual` doesn't have the same record.
pub fn first_difference(expected: Files, actual: Files) -> Difference? {
  for name, file in expected {
    other = actual.get(name) else return Difference { file: name }
    if file.contents == other.contents { continue }
    (ours, theirs) = (file.record_lines(), other.record_lines())
    for index, line in ours {
      is_same = theirs.get(index) is some(their)
        and (line.bytes == their.bytes or line.canonical() == their.canonical())
      if not is_same { return Difference { file: name, line: line.number } }
    }

    if theirs.size > ours.size { return Difference { file: name } }
  }

  for name, _ in actual {
    if not expected.has(name) { return Difference { file: name } }
  }

  none
}
