import ./helpers { files_of }
import ./record_files { BadRecord, LineId }

fn move_email() -> Move {
  Move {
    fields: ["email", "fax"],
    from: Side { file: "a", key: "id" },
    to: Side { file: "b", key: "of" },
  }
}

// Shows each file as its name and then its lines.
fn shown(files: Files) -> Text {
  files
    .map((name, file) => "{name}: {file.contents.utf8_lossy().words().list().join(" ")}")
    .join("; ")
}

fn moved(start: [(Str, Str)]) -> Text {
  var files = files_of(start), sieve = Sieve()
  move_email().apply(edit files, edit sieve, _ => {})
  shown(files)
}

fn moved_back(start: [(Str, Str)]) -> Text {
  var files = files_of(start), sieve = Sieve()
  move_email().undo(edit files, edit sieve)
  shown(files)
}

test "fields join the record with the same key, or get a new one" {
  people = `{"id":1,"email":"x"} {"id":2,"fax":7,"n":0} {"id":3} {"n":1}`
  expect moved([("a", people), ("b", `{"of":2.0,"k":1} {"of":"1"} {}`)])
    == `a: {"id":1} {"id":2,"n":0} {"id":3} {"n":1}; `
      + `b: {"of":2.0,"k":1,"fax":7} {"of":"1"} {} {"of":1,"email":"x"}`
}

test "the file is only made if a record goes into it, and has its source's permissions" {
  expect moved([("a", `{"id":1}`)]) == `a: {"id":1}` and moved([]) == ""
  var files = files_of([("a", `{"id":1,"email":"x"}`)]), sieve = Sieve()
  move_email().apply(edit files, edit sieve, _ => {})
  expect shown(files) == `a: {"id":1}; b: {"of":1,"email":"x"}` and files["b"].origin == "a"
}

const json_space = ascii_set(" \t\r\n")

test "whatever byte the other file holds, a move refuses it or adds a whole line of JSON" {
  var files = files_of([("a", `{"id":1,"email":"x"}`)]), sieve = Sieve()
  byte = u8(each(0..256))
  files["b"] = RecordFile([byte], "b")
  if [byte].trim().is_empty() {
    move_email().apply(edit files, edit sieve, _ => {})
    expect files["b"].contents.utf8_lossy().trim_chars(json_space) == `{"of":1,"email":"x"}`
  } else {
    expect move_email().apply(edit files, edit sieve, _ => {}) fails BadRecord {
      at: LineId { file: "b", line: 1 },
      ..,
    }
  }
}

test "a move refuses to guess whose value it is, or to overwrite one" {
  (source, target, file, line) = each(
    (`{"email":"x"}`, "", "a", 1),
    (`{"id":null,"email":"x"}`, "", "a", 1),
    (`{"id":1,"email":"x"} {"id":1,"fax":2}`, "", "a", 2),
    (`{"id":1,"email":"x"}`, `{"of":1} {"of":1}`, "b", 2),
    (`{"id":1,"email":"x"}`, `{"of":1,"email":"y"}`, "b", 1),
  )
  outcome = moved([("a", source), ("b", target)]) catch bad { "{bad.at.file} line {bad.at.line}" }
  expect outcome == "{file} line {line}"
}

test "an undo removes the records and the file that it empties" {
  expect moved_back([("a", `{"id":1}`), ("b", `{"of":1,"email":"x"}`)]) == `a: {"id":1,"email":"x"}`
  expect moved_back([("a", `{"id":1}`), ("b", `{"of":1,"k":0,"email":"x"} {"of":2}`)])
    == `a: {"id":1,"email":"x"}; b: {"of":1,"k":0} {"of":2}`
}

test "an undo doesn't bring a deleted record back" {
  expect moved_back([("a", `{"id":1}`), ("b", `{"of":2,"email":"x"}`)]) == `a: {"id":1}`
}
