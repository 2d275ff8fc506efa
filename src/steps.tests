import ./helpers { steps_text, with_keys }

const rename = `{"op":"rename","file":"a","field":"x","to":"y"}`
const default = `{"op":"default","file":"a","field":"x","value":null}`
const drop = `{"op":"drop","file":"b","field":"x"}`
const move = `{"op":"move","file":"a","fields":["x"],"key":"id","to_file":"c"}`

fn step_of(changes: [Str]) -> Step { parse(steps_text([changes.join(",")]))[0] }

fn path_of_error(text: Str) -> Text {
  _ = parse(text) catch e { return e.path }
  "no error"
}

test "neighboring edits of one file are joined" {
  step = step_of([rename, default, drop, move])
  expect step.changes == [
    :edits("a", [:rename("x", "y"), :default("x", :other("null"))]),
    :edits("b", [:drop("x")]),
    :move(Move {
      fields: ["x"],
      from: Side { file: "a", key: "id" },
      to: Side { file: "c", key: "id" },
    }),
  ]
  expect step.file_names() == ["a", "b", "c"]
}

test "a step's outlook is that of its worst change" {
  expect step_of([]).outlook() == :reversible and step_of([rename]).outlook() == :reversible
  expect step_of([rename, each(default, move)]).outlook() == :depends
  expect step_of([drop, default]).outlook() == :discards
}

test "a fingerprint follows the changes, and not how they're laid out" {
  fingerprint = step_of([rename]).fingerprint
  expect step_of([`{"to": "y", "op": "rename", "file": "a", "field": "x"}`]).fingerprint
    == fingerprint
  expect step_of([rename.replace("y", "z")]).fingerprint != fingerprint
}

test "steps have to be numbered in order" {
  expect parse(steps_text(["", ""])).map(step => Int(step.version)) == [2, 3]
  expect path_of_error(steps_text(["", ""]).replace("3", each("2", "4"))) == "steps[1].version"
}

test "a mistake in a change is named" {
  (change, member) = each(
    (`{"op":"copy"}`, "op"),
    (`{"op":"drop","file":"a","field":"x","to":"y"}`, "to"),
    (`{"op":"drop","file":"../a","field":"x"}`, "file"),
    (`{"op":"drop","file":"..","field":"x"}`, "file"),
    (`{"op":"rename","file":"a","field":"x","to":"x"}`, "to"),
    (`{"op":"add","file":"a","field":"x"}`, "value"),
    (`{"op":"split","file":"a","field":"x","separator":"","into":["y","z"]}`, "separator"),
    (`{"op":"split","file":"a","field":"x","separator":" ","into":["y"]}`, "into"),
    (`{"op":"split","file":"a","field":"x","separator":" ","into":["y","y"]}`, "into"),
    (`{"op":"move","file":"a","fields":["x"],"key":"id","to_file":"a"}`, "to_file"),
    (`{"op":"move","file":"a","fields":["x"],"key":"id","to_file":"b","to_key":"x"}`, "fields"),
  )
  expect path_of_error(steps_text([change])) == "steps[0].changes[0].{member}"
}

test "keys may name any of a step's files, and aren't part of its fingerprint" {
  step = parse(with_keys(steps_text(["{move},{drop}"]), 2, `{"a":"id","c":"of"}`))[0]
  expect step.keys == Map.of_pairs([("a", "id"), ("c", "of")])
  expect step.fingerprint == step_of([move, drop]).fingerprint
}

test "a mistake in the keys is named" {
  (keys, path) = each(
    ("null", "keys"),
    (`"id"`, "keys"),
    (`["a"]`, "keys"),
    (`{"a":1}`, "keys.a"),
    (`{"a":null}`, "keys.a"),
    (`{"a":["id"]}`, "keys.a"),
    (`{"a":"id","b":"id"}`, "keys.b"),
  )
  expect path_of_error(with_keys(steps_text([move, drop]), 2, keys)) == "steps[0].{path}"
  expect parse(with_keys(steps_text([move]), 2, `{"a":"id","a":"y"}`)) fails _
}

test "a damaged steps file is read or refused" (position: u16, new_byte: u8) {
  var text = steps_text([rename, default, drop, move]).into_bytes()
  text[Int(position) % text.size] = new_byte
  _ = parse(text) catch _ { [] }
}
