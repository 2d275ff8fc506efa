fn rewritten(line: Str) -> Text {
  var out = ""
  write(parse(line), edit out)
  out
}

test "values and the order of fields are written back exactly" {
  line = each(
    `{}`,
    `{"b":1.50,"a":123456789012345678901234567890,"c":-0,"d":1E400}`,
    `{"nested":{"z":[1,{"y":null}],"a":true},"":"é\n\"\\"}`,
    `{"half":"\ud83d","inside":["\udc00"]}`,
  )
  expect rewritten(line) == line
}

test "a deeply nested value is kept" {
  line = `{"deep":` + "[".repeat(5000) + "]".repeat(5000) + "}"
  expect rewritten(line) == line
}

expect rewritten(` { "a" : "\u00e9" , "b" : [ 1 ] } `) == `{"a":"é","b":[1]}`

test "a line that couldn't be written back whole is refused" {
  line = each(`[1]`, `null`, `{"a":1`, `{"a":1} {}`, `{"a":1,"a":2}`, `{"\ud83d":1}`)
  expect parse(line) fails NotARecord { .. }
}

test "a line with many names that hold U+FFFD is read in good time" {
  run_as_written()
  count = 200_000
  line = "\{" + List.filled_by(count, index => "\"\\ufffd{index}\":0").join(",") + "}"
  expect parse(line).size == count
}

test "any names and strings read back" (fields: List<(Text, Text)>) {
  record = Map.of(fields, field => (field.0, Value.text(field.1)))
  var line = ""
  write(record, edit line)
  expect parse(line) == record and not line.has('\n')
}

test "any JSON value is kept" (sample: json.Sample) {
  line = `{"value":` + sample.tree().json() + "}"
  expect json.normalize(rewritten(line)) == json.normalize(line)
}
