// One record, and the line of JSON that holds it.
import json

// Anything but a string stays as JSON text, so that no number is rounded and no nested value is
// rearranged.
pub type Value = text(Text) | other(json: Text)

// Two records are equal whatever the order of their fields.
pub type Record = Map<Text, Value>

pub data NotARecord { reason: Text }

pub fn Value.of(node: json.Node) -> Value {
  text = node.as_text() else return :other(node.json())

  // Half a surrogate pair is read as U+FFFD, so such a string can't be written back from its text.
  if text.contains("\u{fffd}") and json.has_lone_surrogate(node.json()) {
    return :other(node.json())
  }

  :text(text)
}

pub fn Value.is_null(self) -> Bool { self is :other(written) and written == "null" }

pub fn Value.write(self, edit out: Text) {
  match self {
    :text(text) => json.quote_into(edit out, text)
    :other(written) => out.add(written)
  }
}

// One spelling for the value, so 1 and 1.0 have the same, and "1" has another.
pub fn Value.canonical(self) -> Text {
  var written = ""
  @write(edit written)
  json.normalize(written) catch _ { panic("a value is written as JSON") }
}

pub fn parse(line: [u8]) -> Record {
  document = json.parse(line) catch e { fail NotARecord { reason: "{e}" } }
  members = document.root().as_object() else fail NotARecord { reason: "it isn't a JSON object" }
  var record = Record()
  for member in members { record[member.name] = Value.of(member.value) }
  if record.any((name, _) => name.contains("\u{fffd}")) and json.has_lone_surrogate(line) {
    fail NotARecord { reason: "a field's name may have half a surrogate pair" }
  }

  record
}

// Appends the record as JSON, with no line ending.
pub fn write(record: Record, edit out: Text) {
  out.push('{')
  var is_first = true
  for name, value in record {
    if not is_first { out.push(',') }
    is_first = false
    json.quote_into(edit out, name)
    out.push(':')
    value.write(edit out)
  }

  out.push('}')
}
