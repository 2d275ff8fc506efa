import ./helpers { files_of, steps_text }
import ./record_files { LineId }
import ./records

const drop = `{"op":"drop","file":"a","field":"x"}`
const default = `{"op":"default","file":"a","field":"x","value":0}`
const move = `{"op":"move","file":"a","fields":["x"],"key":"id","to_file":"b"}`

// Shows the merged files, the tallies and any loss. `keys` has a word such as a.id for each file
// that has changed.
fn merged(
  changes: [Str],
  before: [(Str, Str)],
  today: [(Str, Str)],
  keys: Str = "a.id",
  bad_lines: BadLines = :refuse,
) -> List<Text> {
  step = steps.parse(steps_text([changes.join(",")]))[0]
  original = Original { before: files_of(before), after: trials.applied(step, files_of(before)) }
  changed = keys.words().map(word => Side { file: word[..1], key: word[2..] })
  var files = files_of(today)
  outcome = merge(step, original, changed, edit files, :by_value, bad_lines)

  var shown = files.map((_, file) => file.contents.utf8_lossy().words().list().join(" "))
  shown.extend(outcome.tallies.map(each => each.text()))
  if outcome.loss is some(loss) {
    shown.push("loses {loss.place()}")
    shown.extend(loss.left_out.map(line => line.place()))
  }

  shown
}

test "a dropped value follows its key, however that's spelled and wherever it is now" {
  before = `{"id":1,"x":5} {"id":2,"x":6} {"id":3,"x":null} {"id":4,"x":8}`
  today = `{"id":3,"n":0} {"id":"2"} {"id":1.0}`
  expect merged([drop], [("a", before)], [("a", today)])
    == [`{"id":3,"n":0,"x":null} {"id":"2"} {"id":1.0,"x":5}`, "a: 1 added, 1 changed, 2 deleted"]
}

test "keys that only differ past a float's digits don't match" {
  expect merged(
    [drop],
    [("a", `{"id":9007199254740992,"x":5}`)],
    [("a", `{"id":9007199254740993}`)],
  ) == [`{"id":9007199254740993}`, "a: 1 added, 0 changed, 1 deleted"]
}

test "a key goes by its name after the step" {
  rename = `{"op":"rename","file":"a","field":"no","to":"id"}`
  expect merged([drop, rename], [("a", `{"no":1,"x":5} {"no":2,"x":6}`)], [("a", `{"id":2}`)])[0]
    == `{"no":2,"x":6}`
}

test "a newer value stays in a dropped field, though the step would lose it again" {
  expect merged([drop], [("a", `{"id":1,"x":5}`)], [("a", `{"id":1,"x":6}`)])
    == [`{"id":1,"x":6}`, "a: 0 added, 1 changed, 0 deleted", "loses a line 1"]
}

test "a default stays just where the record had the field" {
  before = `{"id":1,"x":0} {"id":2} {"id":3,"x":7}`
  today = `{"id":1,"x":0} {"id":2,"x":0} {"id":3,"x":0} {"id":4,"x":0}`
  expect merged([default], [("a", before)], [("a", today)])[0]
    == `{"id":1,"x":0} {"id":2} {"id":3,"x":0} {"id":4}`
}

test "a move leaves the records and the file that were there before it" {
  before = [("a", `{"id":1,"x":5} {"id":2,"x":6} {}`), ("b", `{"id":1}`)]
  a = `{"id":1} {"id":2} {}`
  expect merged([move], before, [("a", a), ("b", `{"id":1,"x":7} {"id":2,"x":6}`)], "b.id")
    == [`{"id":1,"x":7} {"id":2,"x":6} {}`, `{"id":1}`, "b: 0 added, 1 changed, 0 deleted"]
  expect merged([move], before, [("a", a), ("b", `{"id":2,"x":6}`)], "b.id")
    == [`{"id":1} {"id":2,"x":6} {}`, "", "b: 0 added, 0 changed, 1 deleted"]
}

test "a file that was removed stays removed" {
  expect merged([drop], [("a", `{"id":1,"x":5}`)], []) == ["a: 0 added, 0 changed, 1 deleted"]
}

test "a line with no key of its own is refused, or else left out and not counted" {
  before = [("a", `{"id":1,"x":5} {"id":2,"x":6}`)]
  today =
    `{"id":1} BAD {"id":2}`.replace("BAD", each("torn", `{}`, `{"id":null}`, `{"id":1.0,"n":0}`))
  expect merged([drop], before, [("a", today)]) fails BadRecord {
    at: LineId { file: "a", line: 2 },
    ..,
  }

  expect merged([drop], before, [("a", today)], bad_lines: :leave_out)
    == [before[0].1, "a: 0 added, 0 changed, 0 deleted", "loses a line 2", "a line 2"]
}

test "a line that can't be undone is left out, but counted" {
  rename = `{"op":"rename","file":"a","field":"y","to":"z"}`
  today = `{} {"id":1,"y":0} {"id":2}`
  expect merged(
    [rename, drop],
    [("a", `{"id":1} {"id":2,"x":6}`)],
    [("a", today)],
    bad_lines: :leave_out,
  )
    == [
      `{"id":2,"x":6}`,
      "a: 0 added, 1 changed, 0 deleted",
      "loses a line 1",
      "a line 1",
      "a line 2",
    ]
}

test "a key that doesn't identify the original records is always refused" {
  before = `{"id":1,"x":5} ` + each(`{}`, `{"id":null}`, `{"id":1.0}`)
  expect merged(
    [drop],
    [("a", before)],
    [("a", `{"id":1}`)],
    bad_lines: each(BadLines.all),
  ) fails BadKey { .. }
}

test "a key that doesn't identify the original records is refused before any of today's lines" {
  before = [("a", `{"id":1,"x":5}`), ("b", `{}`)]
  expect merged([move], before, [("a", "torn"), ("b", "")], "a.id b.id") fails BadKey { .. }
}

test "a value that was moved and then dropped goes back only to its own record" {
  changes = [
    move.replace(`["x"]`, `["x","y"]`),
    `{"op":"rename","file":"b","field":"x","to":"z"}`,
    `{"op":"drop","file":"b","field":"z"}`,
  ]
  before = [("a", `{"id":1,"x":5,"y":7} {"id":2,"x":6,"y":8} {"id":3}`)]
  today = [("a", `{"id":1} {"id":2} {"id":3}`), ("b", `{"id":1,"y":7} {"id":3,"y":8}`)]
  expect merged(changes.map(change => change[..]), before, today, "b.y")
    == [`{"id":1,"x":5,"y":7} {"id":2} {"id":3,"y":8}`, "b: 0 added, 1 changed, 0 deleted"]
}

type Id = Int where 0 <= it <= 4

// Each kept value says whose it is, so this needs no model of how a merge finds that out.
test "whatever was written since, nobody is given another's kept value" (
  people: List<Id>,
  contacts: List<(Id, Id)>,
) {
  kept = List.filled_by(4, id => "\{\"id\":{id},\"x\":\"of-{id}\",\"y\":{id}}").join(" ")
  a = people.map(id => "\{\"id\":{id}}").join(" ")
  b = contacts.map(((id, y)) => "\{\"id\":{id},\"y\":{y}}").join(" ")
  move_both = move.replace(`["x"]`, `["x","y"]`)
  changes = each("{drop},{move_both}", "{move_both},{drop.replace(`"a"`, `"b"`)}")

  keys = each("a.id b.id", "a.id b.y")
  shown = merged([changes], [("a", kept)], [("a", a), ("b", b)], keys, :leave_out)
  for line in shown[0].words() {
    record = records.parse(line)
    if record.get("x") is some(value) { expect value == :text("of-{record["id"].canonical()}") }
  }
}

test "nobody is given the dropped key of a record that a later move made" {
  by_x = `{"op":"move","file":"c","fields":["y"],"key":"x","to_file":"b"}`
  between = each("", default.replace(`"a"`, `"b"`) + ",")
  changes = "{move},{between}{by_x},{drop.replace(`"a"`, `"b"`)}"
  (a, c) = (`{"id":1}`, `{"x":"of-c","y":7}`)
  today = [("a", a), ("c", `{"x":"of-c"}`), ("b", `{"y":7,"id":1}`)]
  shown = merged([changes], [("a", a), ("c", c)], today, "b.y")
  expect shown[..2].join(" ") == "{a} {c}" and shown.last() == "b line 1"
}
