const split_name =
  Edit.split(Split { field: "name", separator: " ", first: "given", rest: "family" })

fn line_of(record: Record) -> Text {
  var line = ""
  records.write(record, edit line)
  line
}

fn applied(change: Edit, line: Str) -> Text {
  var record = records.parse(line)
  change.apply(edit record)
  line_of(record)
}

fn undone(change: Edit, line: Str) -> Text {
  var record = records.parse(line)
  change.undo(edit record)
  line_of(record)
}

test "a renamed field keeps its place, and overwrites nothing" {
  expect applied(:rename("b", "x"), `{"a":1,"b":2,"c":3}`) == `{"a":1,"x":2,"c":3}`
  expect applied(:rename("b", "x"), `{"a":1}`) == `{"a":1}`
  expect applied(:rename("b", "x"), each(`{"b":1,"x":2}`, `{"x":2}`)) fails Misfit.taken("x")
}

test "a split cuts at the first separator, and a join puts it back" {
  (before, after) = each(
    (`{"name":"Ada King Noel","id":1}`, `{"given":"Ada","id":1,"family":"King Noel"}`),
    (`{"name":"Cher"}`, `{"given":"Cher"}`),
    (`{"name":"Cher "}`, `{"given":"Cher","family":""}`),
    (`{"name":""}`, `{"given":""}`),
    (`{"name":null}`, `{"given":null}`),
    (`{"id":1}`, `{"id":1}`),
  )
  expect applied(split_name, before) == after and undone(split_name, after) == before
}

test "a split or a join refuses what doesn't fit" {
  expect applied(split_name, `{"name":7}`) fails Misfit.not_text("name")
  expect applied(split_name, `{"name":"A B","family":"C"}`) fails Misfit.taken("family")
  expect undone(split_name, `{"given":"A","family":[]}`) fails Misfit.not_text("family")
  expect undone(split_name, `{"given":"A","name":"B"}`) fails Misfit.taken("name")
}

test "a join skips a part that's missing or null" {
  expect undone(split_name, each(`{"family":"Lee"}`, `{"given":null,"family":"Lee"}`))
    == `{"name":"Lee"}`
}

test "an added field has to be new, and its undo always removes it" {
  add = Edit.add("tags", :other("[]"))
  expect applied(add, `{"a":1}`) == `{"a":1,"tags":[]}`
  expect applied(add, `{"tags":[]}`) fails Misfit.taken("tags")
  expect undone(add, `{"tags":["x"],"a":1}`) == `{"a":1}`
}

test "a default only fills a missing field, and its undo only removes that value" {
  default = Edit.default("lang", :text("en"))
  expect applied(default, `{}`) == `{"lang":"en"}` and undone(default, `{"lang":"en"}`) == `{}`
  other = each(`{"lang":"fr"}`, `{"lang":null}`)
  expect applied(default, other) == other and undone(default, other) == other
}

expect applied(:drop("a"), `{"a":1,"b":2,"c":3}`) == `{"b":2,"c":3}`
