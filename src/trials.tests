import ./helpers { files_of, steps_text }
import ./model { Cells, File, Model, Plain, Write }

fn step_of(changes: Str) -> Step { steps.parse(steps_text([changes]))[0] }

fn loss_of_advance(changes: Str, start: [(Str, Str)]) -> Text {
  var files = files_of(start)
  advance(step_of(changes), edit files)?.place() else "nothing"
}

fn loss_of_retreat(changes: Str, start: [(Str, Str)]) -> Text {
  var files = files_of(start)
  retreat(step_of(changes), edit files)?.place() else "nothing"
}

const default = `{"op":"default","file":"a","field":"x","value":0}`
const drop = `{"op":"drop","file":"a","field":"x"}`
const add = `{"op":"add","file":"a","field":"x","value":0}`
const split = `{"op":"split","file":"a","field":"x","separator":"-","into":["y","z"]}`
const move = `{"op":"move","file":"a","fields":["x"],"key":"id","to_file":"b"}`

test "the records decide whether a step loses anything" {
  expect loss_of_advance(default, [("a", `{} {"x":1}`)]) == "nothing"
  expect loss_of_advance(default, [("a", `{} {"x":0}`)]) == "a line 2"
  expect loss_of_advance(drop, [("a", `{"y":1}`)]) == "nothing"
  expect loss_of_advance(drop, [("a", `{"x":null}`)]) == "a line 1"
  expect loss_of_advance("{drop},{add}", [("a", `{} {"x":1}`)]) == "a line 2"

  source = `{"id":1,"x":5}`
  expect loss_of_advance(move, [("a", source)]) == "nothing"
  expect loss_of_advance(move, [("a", source), ("b", `{"id":1,"y":1}`)]) == "nothing"
  expect loss_of_advance(move, [("a", source), ("b", each("", `{"id":1}`))]) == "b"
  expect loss_of_advance(move, [("a", `{"id":1,"x":5} {"id":1}`)]) == "a line 2"
}

test "an undo can lose what was written after the step" {
  expect loss_of_retreat(add, [("a", `{"x":0} {"x":1}`)]) == "a line 2"
  expect loss_of_retreat(split, [("a", `{"y":"p","z":"q-r"} {"y":"p-q","z":"r"}`)]) == "a line 2"
  expect loss_of_retreat(move, [("a", `{"id":1}`), ("b", `{"id":1,"x":1} {"id":2,"x":2}`)])
    == "b line 2"
}

// How the records spell the number one. The model knows only its value.
table Spelling | one: Str {
  plain        | "1"
  decimal      | "1.0"
}

fn files_from(start: Model, spelling: Spelling) -> Files {
  Map.of_pairs(start.map((file, rows) => {
    text = model.text_of(rows).replace("1", spelling.one)
    (copy file.name, record_files.RecordFile(text.into_bytes(), file.name))
  }))
}

fn model_from(files: Files) -> Model {
  Map.of_pairs(files.map((name, file) => {
    (
      File.from_name(name) else panic("no step names {name}"),
      model.rows_in(file.contents.utf8_lossy()),
    )
  }))
}

type Rows = List<Cells> where it.size <= 4
type Plan = List<Plain> where it.size <= 4
type Writes = List<Write> where it.size <= 3

fn step_from(changes: [Plain]) -> Step { step_of(changes.map(change => change.text()).join(",")) }

test "a step and its undo do what the model does, and each says whether it lost anything" (
  a: Rows,
  b: Rows,
  has_empty_files: Bool,
  plan: Plan,
  writes: Writes,
  spelling: Spelling,
) {
  var start = Model()
  for (file, rows) in [(File.a, a), (File.b, b)] {
    if has_empty_files or not rows.is_empty() { start[file] = rows.map(model.row_of) }
  }

  // Each change that the steps file allows is tried, and stays in the step if the records fit it.
  var accepted = List<Plain>()
  for change in plan {
    changes = accepted + [change]
    if not change.is_allowed() {
      expect step_from(changes) fails _
      continue
    }

    step = step_from(changes)
    var files = files_from(start, spelling)
    var expected = model.applied(changes, start) else {
      expect advance(step, edit files) fails BadRecord { .. }
      continue
    }

    accepted = changes
    loss = advance(step, edit files)
    expect model_from(files) == expected
    expect (loss is none) == (model.undone(changes, expected) == start)
    expect loss is none or step.outlook() != :reversible
    if model.undone(changes, expected) is not none {
      expect model_from(undone_from_memory(step, files_from(start, spelling))) == start
    }

    if loss is none {
      expect retreat(step, edit files) is none
      expect model_from(files) == start
    }

    for write in writes {
      write.apply(edit expected)
      expect_retreat(changes, expected, spelling)
      expect_salvage(changes, expected, spelling)
    }
  }
}

// Applies a step, and undoes it with every record matched to itself.
fn undone_from_memory(step: Step, before: Files) -> Files {
  same = Map.of(List.filled_by(20, line => line), line => (line, line))
  memory = memories.recall(step, before, Map.of(step.file_names(), name => (copy name, copy same)))
  undone(step, applied(step, before), memory: memory).files
}

test "a memory restores what a step lost" {
  (changes, b) = each(
    (drop, ""),
    ("{drop},{add}", ""),
    ("{default},{drop},{default}", ""),
    (move, ""),
    (move, `{"id":2}`),
  )
  before = files_of([("a", `{"id":1,"x":0} {"id":2,"x":5} {"id":3}`), ("b", b)])
  expect first_difference(before, undone_from_memory(step_of(changes), before)) is none
}

fn expect_retreat(changes: [Plain], newer: Model, spelling: Spelling) {
  var files = files_from(newer, spelling)
  older = model.undone(changes, newer) else {
    expect retreat(step_from(changes), edit files) fails BadRecord { .. }
    return
  }

  loss = retreat(step_from(changes), edit files)
  expect model_from(files) == older
  expect (loss is none) == (model.applied(changes, older) == newer)
}

fn places_left_out(step: Step, edit files: Files) -> List<Text> {
  loss = retreat(step, edit files, bad_lines: :leave_out) else return []
  loss.left_out.map(line => line.place())
}

fn expect_salvage(changes: [Plain], newer: Model, spelling: Spelling) {
  var files = files_from(newer, spelling)
  (older, left_out) = model.salvaged(changes, newer)
  expect places_left_out(step_from(changes), edit files)
    == left_out.map(((file, position)) => "{file} line {position + 1}")
  expect model_from(files) == older
}

test "lines keep their numbers, whatever an earlier change removed or left out" {
  split_b = split.replace(`"a"`, `"b"`).replace(`"x"`, `"w"`)
  step = step_of([split.replace(`"x"`, `"w"`), split_b, move].join(","))
  var files = files_of([
    ("a", `{"id":1} torn {"id":1.0} {"y":7} {"id":2}`),
    ("b", `{"id":1,"x":5} {"id":1,"x":6} {"y":7} [] {"y":"p"}`),
  ])
  expect places_left_out(step, edit files).join(", ")
    == "a line 2, a line 3, a line 4, b line 2, b line 3, b line 4"
  expect files == files_of([("a", `{"id":1,"x":5} {"id":2}`), ("b", `{"w":"p"}`)])
}

test "a line whose moved value has no record to go back to is listed, and the rest of it stays" {
  var files = files_of([
    ("a", `{"id":1} torn`),
    ("b", `{"id":1,"x":5} {"id":2,"x":6} {"id":3,"x":7,"y":8,"z":9}`),
  ])
  step = step_of([move, move.replace(`"x"`, `"y"`)].join(","))
  expect places_left_out(step, edit files) == ["a line 2", "b line 2", "b line 3"]
  expect files == files_of([("a", `{"id":1,"x":5}`), ("b", `{"id":3,"z":9}`)])
}

test "a loss is named after a torn line, and not after the value that it strands" {
  var files = files_of([("c", "torn"), ("b", `{"id":1,"x":5}`)])
  loss = retreat(step_of(move.replace(`"a"`, `"c"`)), edit files, bad_lines: :leave_out)
  expect loss?.place() == "c line 1"
}
