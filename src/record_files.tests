import ./helpers { files_of }

fn file_of(text: [u8]) -> Files { Map.of_pairs([("a", RecordFile(copy text, "a"))]) }

fn marked(text: [u8]) -> Text {
  var files = file_of(text)
  rewrite(edit files, "a", record => {
    edits.Edit.add("z", :other("0")).apply(edit record)
    if record.has("gone") { :remove } else { :keep }
  })

  files["a"].contents.utf8_lossy()
}

test "each record is rewritten, whatever its line ending" {
  expect marked("\u{feff}\{}\r\n\r\n\{\"gone\":1}\n\{\"a\": 1}")
    == "\{\"z\":0}\n\n\{\"a\":1,\"z\":0}\n"
  expect marked("") == ""
}

test "a line that doesn't fit is named" {
  expect marked("\{}\n\n\{\"z\":1}\n") fails BadRecord { file: "a", line: 3, .. }
  expect marked("\{}\n\{\"torn\":") fails BadRecord { file: "a", line: 2, .. }
  expect marked(concat([`{"a":"`, [0xff], `"}`])) fails BadRecord { file: "a", line: 1, .. }
}

test "spacing and the order of fields make no difference" {
  (ours, theirs) = (file_of(`{"a":1,"b":"é"}`), file_of("\n" + `{"b": "\u00e9", "a": 1}` + "\r\n"))
  expect first_difference(ours, theirs) is none and ours["a"].digest() == theirs["a"].digest()
}

test "a value, a record, their order or a file makes a difference" {
  ours = files_of([("a", `{"n":1} {"n":2}`)])
  (text, line): (Str, Int?) = each(
    (`{"n":1} {"n":"2"}`, some(2)),
    (`{"n":1} {"n":2,"m":null}`, some(2)),
    (`{"n":1} {"n":2`, some(2)),
    (`{"n":1}`, some(2)),
    (`{"n":2} {"n":1}`, some(1)),
    (`{"n":1} {"n":2} {}`, none),
  )
  theirs = files_of([("a", text)])
  expect first_difference(ours, theirs) == Difference { file: "a", line }
  expect ours["a"].digest() != theirs["a"].digest()
  expect first_difference(file_of(""), Files()) == Difference { file: "a" }
  expect first_difference(Files(), file_of("")) == Difference { file: "a" }
}
