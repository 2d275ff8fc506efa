// Record files in memory. They're held as their bytes, and parsed a line at a time, since parsed
// records would take ten times the room.
import codec
import json
import sha256 { Sha256 }
import ./edits { Misfit }
import ./records { NotARecord, Record }

// `origin` names the file whose permissions this one is to have. For a new file, that's the one
// that its records came from. `sources` names each file that a move has brought a value from.
pub data RecordFile { contents: Frozen<List<u8>>, origin: Text, sources: List<Text> = [] }

// The files that exist, by name. One that doesn't exist has no records.
pub type Files = Map<Text, RecordFile>

// A line of a file, by the number that it has on the disk.
pub data LineId { file: Text, line: Int }

pub LineId is Ordered

pub fn LineId.place(self) -> Text { "{@file} line {@line}" }

// A line that a change can't be applied to.
pub data BadRecord { at: LineId, reason: Text }

pub type Fate = keep | remove

pub fn RecordFile.new(take contents: List<u8>, origin: Str) -> RecordFile {
  RecordFile { contents: Frozen.of(contents), origin }
}

// What a step does about a line that one of its changes can't read, or doesn't fit.
pub type BadLines = refuse | leave_out

// Follows the lines that go missing as one step's changes are made, so that each of the others
// keeps the number that it has on the disk.
pub type Sieve {
  bad_lines: BadLines,
  gone: Map<Text, Set<Int>> = Map(),
  pub readonly left_out: List<LineId> = [],
  pub readonly stranded: List<LineId> = [],  // those with a moved value that no record took back
}

pub fn Sieve.new(bad_lines: BadLines = :refuse) -> Sieve { Sieve { bad_lines } }

pub fn Sieve.strand(edit self, file: Str, line: Int) { @stranded.push(LineId { file, line }) }

// Passes each record of a file to `change`, with its line's number. Blank lines stay.
pub fn Sieve.rewrite(
  edit self,
  edit files: Files,
  name: Str,
  change: fn(edit Record, Int) -> Fate fails Misfit,
) {
  claim every other: Text { other == name or files.get(other) == (old files).get(other) }

  edit file = files.get(name) else return
  if file.contents.trim().is_empty() {
    file.contents = Frozen.of([])
    return
  }

  edit gone = @gone.get_or_insert(name, Set())
  var out = "", line = 0
  for bytes in file.contents.trim_end().split('\n') {
    line += 1
    while gone.has(line) { line += 1 }
    fate = rewrite_line(bytes, edit out, record => change(edit record, line)) catch e {
      reason = match e {
        NotARecord(unread) => unread.reason
        Misfit(misfit) => misfit.message()
      }

      at = LineId { file: name, line }
      if @bad_lines == :refuse { fail BadRecord { at, reason } }
      @left_out.push(at)
      Fate.remove
    }

    if fate == :remove { gone.add(line) }
  }

  file.contents = Frozen.of(out.into_bytes())
}

// Adds to `out` only if the line is kept.
fn rewrite_line(bytes: [u8], edit out: Text, change: fn(edit Record) -> Fate fails Misfit) -> Fate {
  if not bytes.trim().is_empty() {
    var record = records.parse(bytes)
    if change(edit record) == :remove { return :remove }
    records.write(record, edit out)
  }

  out.push('\n')
  :keep
}

pub data Line { number: Int, bytes: [u8] }

pub fn RecordFile.record_lines(self) -> List<Line> {
  claim result.map(line => line.bytes) == written_records(self)

  var lines = List<Line>(), number = 0
  for bytes in @contents.split('\n') {
    number += 1
    if not bytes.trim().is_empty() { lines.push(Line { number, bytes }) }
  }

  lines
}

pub fn RecordFile.record_count(self) -> Size { @record_lines().size }

// One spelling for a line's value. It doesn't use our own parser, so a slip there shows up as a
// difference. A line that isn't JSON stands for itself.
fn canonical(line: [u8]) -> List<u8> {
  (json.normalize(line) catch _ { return copy line }).into_bytes()
}

pub fn Line.is_same_as(self, other: Line) -> Bool {
  @bytes == other.bytes or canonical(@bytes) == canonical(other.bytes)
}

// A hash of the records, which ignores their spacing and the order of their fields.
pub fn RecordFile.digest(self) -> Text {
  var hash = Sha256.new()
  for line in @record_lines() {
    hash.add(canonical(line.bytes))
    hash.add("\n")
  }

  codec.hex(hash.digest())
}

pub type Difference =
  | line(LineId)
  | file(Text)  // The file itself came or went, or records were added at its end.

pub fn Difference.place(self) -> Text {
  match self {
    :line(line) => line.place()
    :file(name) => name
  }
}

// Each line that isn't blank is a record.
spec fn written_records(file: RecordFile) -> [[u8]] {
  file.contents.parts('\n').filter(line => not line.trim().is_empty())
}

// Two lines hold the same record if they're the same JSON value, or else the same bytes.
spec fn is_same_record(ours: [u8], theirs: [u8]) -> Bool {
  ours == theirs or canonical(ours) == canonical(theirs)
}

spec fn has_same_records(ours: RecordFile, theirs: RecordFile) -> Bool {
  (our, their) = (written_records(ours), written_records(theirs))
  our.size == their.size and every index in 0..our.size { is_same_record(our[index], their[index]) }
}

// The same files exist, and each has the same records in the same order.
pub spec fn hold_the_same(ours: Files, theirs: Files) -> Bool {
  (every name, _ in theirs { ours.has(name) }) and every name, file in ours {
    theirs.get(name) is some(other) and has_same_records(file, other)
  }
}

// Returns the first place in `expected` where `actual` doesn't have the same record.
pub fn first_difference(expected: Files, actual: Files) -> Difference? {
  claim (result is none) == hold_the_same(expected, actual)

  for name, file in expected {
    other = actual.get(name) else return :file(name)
    if compare(name, file, other) is some(difference) { return difference }
  }

  for name, _ in actual {
    if not expected.has(name) { return :file(name) }
  }

  none
}

fn compare(name: Str, expected: RecordFile, actual: RecordFile) -> Difference? {
  claim (result is none) == has_same_records(expected, actual)

  if expected.contents == actual.contents { return none }
  (ours, theirs) = (expected.record_lines(), actual.record_lines())
  for index, line in ours {
    is_same = theirs.get(index) is some(their) and line.is_same_as(their)
    if not is_same { return :line(LineId { file: name, line: line.number }) }
  }

  if theirs.size > ours.size { :file(name) } else { none }
}
