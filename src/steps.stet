// The ordered steps, as the application's steps file gives them.
import codec
import json { Node }
import sha256
import ./edits { Edit, Outlook, Split }
import ./moves { Move, Side }
import ./records { Value }

// Version 1 is the layout before any step.
pub type Version = Int where it >= 1

// Edits of one file that follow each other are made in one pass over it.
pub type Change = edits(file: Text, List<Edit>) | move(Move)

pub data Step {
  version: Version,  // the one that it leads to
  about: Text,
  changes: List<Change>,
  fingerprint: Text,  // a hash of the changes, to notice if they're edited after they were applied
  keys: Map<Text, Text> = Map(),  // by file, the field that identifies its records after the step
}

pub fn Step.outlook(self) -> Outlook {
  outlooks: List<Outlook> = @changes.flat_map(change => match change {
    :edits(_, list) => list.map(each => each.outlook())
    :move(_) => [Outlook.depends]
  })

  outlooks.max_by(outlook => Int(outlook)) else :reversible
}

// What the steps file gives as its `file`.
pub fn Change.file(self) -> Text {
  match self {
    :edits(file, _) => file
    :move(move) => move.from.file
  }
}

pub spec fn Change.names(self, name: Text) -> Bool {
  match self {
    :edits(file, _) => name == file
    :move(move) => name == move.from.file or name == move.to.file
  }
}

pub spec fn Step.names(self, name: Text) -> Bool {
  any change in @changes { change.names(name) }
}

// The record files that the step may change.
pub fn Step.file_names(self) -> List<Text> {
  claim every name: Text { result.has(name) == @names(name) }

  var names = Set<Text>()
  for index, change in @changes {
    invariant every name: Text {
      names.has(name) == any done in @changes[..index] { done.names(name) }
    }

    match change {
      :edits(file, _) => names.add(file)
      :move(move) => names.extend([move.from.file, move.to.file])
    }
  }

  names.keys()
}

pub fn file_names(route: [Step]) -> List<Text> {
  Set.of(route.flat_map(step => step.file_names())).keys()
}

pub fn latest(known: [Step]) -> Version { known.size + 1 }

// The step at index i leads to version i + 2.
pub fn parse(source: [u8]) -> List<Step> {
  document = json.parse(source)
  if json.has_lone_surrogate(source) { fail document.root().error("has half a surrogate pair") }
  document.deny_unknown_names(["steps"])
  var steps = List<Step>()
  for node in document.at("steps").items() { steps.push(parse_step(node, steps.size + 2)) }
  steps
}

fn parse_step(node: Node, version: Version) -> Step {
  node.deny_unknown_names(["version", "about", "changes", "keys"])
  if node.at("version").int() != version {
    fail node.at("version").error("must be {version}, since steps are numbered in order from 2")
  }

  var changes = List<Change>()
  for item in node.at("changes").items() {
    change = parse_change(item)
    if change is :edits(file, more)
        and edit changes.last() is some(:edits(previous, list))
        and previous == file {
      list.extend(more)
    } else {
      changes.push(change)
    }
  }

  var step = Step {
    version,
    about: node.at("about").text(),
    changes,
    fingerprint: codec.hex(sha256.sha256(json.normalize(node.at("changes").json()))),
  }

  if node.get("keys") is some(keys) { step.keys = parse_keys(keys, step.file_names()) }
  step
}

fn parse_keys(node: Node, files: [Text]) -> Map<Text, Text> {
  var keys = Map<Text, Text>()
  for member in node.entries() {
    if not files.has(member.name) { fail member.value.error("isn't a file that the step names") }
    keys[member.name] = member.value.text()
  }

  keys
}

table Operation | members: List<Text> {
  rename        | ["op", "file", "field", "to"]
  split         | ["op", "file", "field", "separator", "into"]
  add           | ["op", "file", "field", "value"]
  default       | ["op", "file", "field", "value"]
  drop          | ["op", "file", "field"]
  move          | ["op", "file", "fields", "key", "to_file", "to_key"]
}

fn parse_change(node: Node) -> Change {
  operation = Operation.from_name(node.at("op").text())
    else fail node.at("op").error("must be rename, split, add, default, drop or move")
  node.deny_unknown_names(operation.members.map(name => name[..]))
  file = parse_file_name(node.at("file"))
  field = node.at("field")
  match operation {
    :rename => {
      to = node.at("to").text()
      if to == field.text() { fail node.at("to").error("must be a different name") }
      :edits(file, [:rename(field.text(), to)])
    }
    :split => :edits(file, parse_split(node))
    :add => :edits(file, [:add(field.text(), parse_value(node))])
    :default => :edits(file, [:default(field.text(), parse_value(node))])
    :drop => :edits(file, [:drop(field.text())])
    :move => :move(parse_move(node, file))
  }
}

// A split into more than two fields cuts one at a time off the front of the last.
fn parse_split(node: Node) -> List<Edit> {
  (field, separator) = (node.at("field").text(), node.at("separator").text(min: 1))
  into = parse_field_names(node.at("into"), 2)
  rest = into[into.size - 1]
  into[..into.size - 1].map(first => Edit.split(Split {
    field: if first == into[0] { field } else { rest },
    separator,
    first,
    rest,
  }))
}

fn parse_move(node: Node, file: Str) -> Move {
  from = Side { file, key: node.at("key").text() }
  to = Side {
    file: parse_file_name(node.at("to_file")),
    key: node.at("to_key").opt_text() else from.key,
  }

  if to.file == from.file { fail node.at("to_file").error("must be a different file") }
  fields = parse_field_names(node.at("fields"), 1)
  if fields.has(from.key) or fields.has(to.key) {
    fail node.at("fields").error("can't include the key")
  }

  Move { fields, from, to }
}

fn parse_value(change: Node) -> Value {
  Value.of(change.get("value") else fail change.at("value").error("is required"))
}

fn parse_field_names(node: Node, at_least: Size) -> List<Text> {
  names = node.list(min_items: at_least, name => name.text())
  if Set.of(names).size < names.size { fail node.error("must all be different") }
  names
}

fn parse_file_name(node: Node) -> Text {
  name = node.text()
  if name is "" | "." | ".." or name.has('/') or name.has('\0') {
    fail node.error("must be the name of a file, with no slash")
  }

  name
}
