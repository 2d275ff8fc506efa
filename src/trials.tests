import json
import ./helpers { files_of, steps_text }

fn step_of(changes: Str) -> Step { steps.parse(steps_text([changes]))[0] }

fn loss_of_advance(changes: Str, start: [(Str, Str)]) -> Text {
  var files = files_of(start)
  advance(step_of(changes), edit files)?.place() else "nothing"
}

fn loss_of_retreat(changes: Str, start: [(Str, Str)]) -> Text {
  var files = files_of(start)
  retreat(step_of(changes), edit files)?.place() else "nothing"
}

const default = `{"op":"default","file":"a","field":"x","value":0}`
const drop = `{"op":"drop","file":"a","field":"x"}`
const add = `{"op":"add","file":"a","field":"x","value":0}`
const split = `{"op":"split","file":"a","field":"x","separator":"-","into":["y","z"]}`
const move = `{"op":"move","file":"a","fields":["x"],"key":"id","to_file":"b"}`

test "the records decide whether a step loses anything" {
  expect loss_of_advance(default, [("a", `{} {"x":1}`)]) == "nothing"
  expect loss_of_advance(default, [("a", `{} {"x":0}`)]) == "a line 2"
  expect loss_of_advance(drop, [("a", `{"y":1}`)]) == "nothing"
  expect loss_of_advance(drop, [("a", `{"x":null}`)]) == "a line 1"
  expect loss_of_advance("{drop},{add}", [("a", `{} {"x":1}`)]) == "a line 2"

  source = `{"id":1,"x":5}`
  expect loss_of_advance(move, [("a", source)]) == "nothing"
  expect loss_of_advance(move, [("a", source), ("b", `{"id":1,"y":1}`)]) == "nothing"
  expect loss_of_advance(move, [("a", source), ("b", each("", `{"id":1}`))]) == "b"
  expect loss_of_advance(move, [("a", `{"id":1,"x":5} {"id":1}`)]) == "a line 2"
}

test "an undo can lose what was written after the step" {
  expect loss_of_retreat(add, [("a", `{"x":0} {"x":1}`)]) == "a line 2"
  expect loss_of_retreat(split, [("a", `{"y":"p","z":"q-r"} {"y":"p-q","z":"r"}`)]) == "a line 2"
  expect loss_of_retreat(move, [("a", `{"id":1}`), ("b", `{"id":1,"x":1} {"id":2,"x":2}`)])
    == "b line 2"
}

// The rest compares the changes with a plain model of what README.md says that they do. There are
// few names and values, so that they often meet.
type Name = id | x | y | z
type File = a | b

table Sample | json: Str {
  null       | "null"
  one        | "1"
  word       | `"p"`
  pair       | `"p-q"`
  triple     | `"p--r-"`
}

type Plain =
  | rename(File, Name, Name)
  | split(File, Name, Name, Name, Name?)
  | add(File, Name, Sample)
  | default(File, Name, Sample)
  | drop(File, Name)
  | move(File, Name, Name?)

type Row = Map<Text, Text>  // Each value is JSON.
type Model = Map<File, List<Row>>
data Refused {}

fn File.other(self) -> File {
  if self == :a { :b } else { :a }
}

fn names_of(names: [Name?]) -> List<Text> { names.filter_map(name => name.map(it => "{it}")) }

fn Plain.text(self) -> Text {
  (op, file, rest) = match self {
    :rename(file, field, to) => ("rename", file, "'field':'{field}','to':'{to}'")
    :split(file, field, first, second, third) => {
      into = json.encode(names_of([first, second, third]))
      ("split", file, "'field':'{field}','separator':'-','into':{into}")
    }
    :add(file, field, value) => ("add", file, "'field':'{field}','value':{value.json}")
    :default(file, field, value) => ("default", file, "'field':'{field}','value':{value.json}")
    :drop(file, field) => ("drop", file, "'field':'{field}'")
    :move(file, first, second) => {
      fields = json.encode(names_of([first, second]))
      ("move", file, "'fields':{fields},'key':'id','to_file':'{file.other()}'")
    }
  }

  "\{'op':'{op}','file':'{file}',{rest}}".replace("'", "\"")
}

fn Plain.apply(self, edit model: Model) {
  match self {
    :rename(file, field, to) => for edit row in model[file] {
      if row.has(to.name) { fail Refused {} }
      if row.swap_remove(field.name) is some(value) { row[to.name] = value }
    }
    :split(file, field, first, second, third) => for edit row in model[file] {
      split_row(edit row, field.name, names_of([first, second, third]))
    }
    :add(file, field, value) => for edit row in model[file] {
      if row.has(field.name) { fail Refused {} }
      row[field.name] = value.json
    }
    :default(file, field, value) => for edit row in model[file] {
      if not row.has(field.name) { row[field.name] = value.json }
    }
    :drop(file, field) => for edit row in model[file] { row.swap_remove(field.name) }
    :move(file, first, second) => move_rows(edit model, file, names_of([first, second]))
  }
}

fn split_row(edit row: Row, field: Str, into: [Text]) {
  taken = row.swap_remove(field)
  if into.any(name => row.has(name)) { fail Refused {} }
  value = taken else return
  if value == "null" {
    row[into[0]] = value
    return
  }

  parts = (json.unquote(value) else fail Refused {}).split('-').list()
  for index, name in into {
    if index >= parts.size { break }
    row[name] =
      json.quote(if index == into.size - 1 { parts[index..].join("-") } else { parts[index] })
  }
}

fn move_rows(edit model: Model, file: File, fields: [Text]) {
  var sources = copy model[file], targets = copy model[file.other()], seen = List<Text>()
  if targets.any(row => fields.any(field => row.has(field))) { fail Refused {} }
  for edit source in sources {
    if not fields.any(field => source.has(field)) { continue }
    key = copy source.get("id") else fail Refused {}
    if key == "null" or seen.has(key) { fail Refused {} }
    seen.push(key)
    if targets.count(row => row.get("id") == key) > 1 { fail Refused {} }
    if not targets.any(row => row.get("id") == key) { targets.push(Map.of_pairs([("id", key)])) }
    edit target = targets.first_where(row => row.get("id") == key) else panic("it was just added")
    for field in fields { target[field] = source.swap_remove(field) else continue }
  }

  (model[file], model[file.other()]) = (sources, targets)
}

fn files_from(model: Model) -> Files {
  var files = Files()
  for file, rows in model {
    lines = rows.map(row => "\{{row.map((name, value) => "\"{name}\":{value}").join(",")}}\n")
    if not rows.is_empty() {
      files[file.name] = record_files.RecordFile(lines.join("").into_bytes(), file.name)
    }
  }

  files
}

fn model_from(files: Files) -> Model {
  Map.of(File.all, file => {
    text = files.get(file.name)?.contents.utf8_lossy() else ""
    (
      file,
      text.lines().map(line => {
        Map.of_pairs(
          json.parse(line).root().entries().map(member => (copy member.name, member.value.json()))
        )
      }),
    )
  })
}

type Rows = List<(Sample?, Sample?, Sample?)> where it.size <= 4
type Plan = List<Plain> where it.size <= 4

fn rows_from(rows: Rows) -> List<Row> {
  rows.map(((id, x, y)) => {
    Map.of_pairs(
      [("id", id), ("x", x), ("y", y)].filter_map(
        ((name, value)) => value.map(it => (copy name, copy it.json))
      )
    )
  })
}

test "a step does what the model does, and one that lost nothing can be undone" (
  a: Rows,
  b: Rows,
  plan: Plan,
) {
  start = Map.of_pairs([(File.a, rows_from(a)), (File.b, rows_from(b))])

  // Each change that the steps file allows is tried, and stays in the step if the records fit it.
  var expected = copy start, accepted = List<Text>()
  for change in plan {
    step = step_of((accepted + [change.text()]).join(",")) catch _ { continue }
    var next = copy expected, files = files_from(start)
    change.apply(edit next) catch Refused {} {
      expect advance(step, edit files) fails BadRecord { .. }
      continue
    }

    expected = next
    accepted.push(change.text())
    loss = advance(step, edit files)
    expect model_from(files) == expected
    expect loss is none or step.outlook() != :reversible
    if loss is none {
      expect retreat(step, edit files) is none
      expect model_from(files) == start
    }
  }
}
