// A plain model of what README.md and NOTES.md say that the changes do, and of an application's
// writes. It shares no code with the program. There are few names and values, so they often meet.
import json

pub type Name = id | x | y | z
pub type File = a | b

pub table Sample | json: Str {
  null           | "null"
  one            | "1"
  word           | `"p"`
  pair           | `"p-q"`
  triple         | `"p--r-"`
}

// The key in the file that fields move from, and in the one that they move to.
pub table Keys | key: Name | to_key: Name {
  ids          | :id       | :id
  id_to_y      | :id       | :y
  y_to_id      | :y        | :id
}

pub type Plain =
  | rename(File, Name, Name)
  | split(File, Name, Name, Name, Name?)
  | add(File, Name, Sample)
  | default(File, Name, Sample)
  | drop(File, Name)
  | move(File, Name, Name?, Keys)

pub type Row = Map<Text, Text>         // Each value is JSON.
pub type Model = Map<File, List<Row>>  // The files that exist.
pub data Refused {}

// A line that isn't JSON. Its row has that as the name of a field.
const torn = `{"torn`

fn torn_row() -> Row { Map.of_pairs([(copy torn, "")]) }

pub fn File.other(self) -> File {
  if self == :a { :b } else { :a }
}

pub fn names_of(names: [Name?]) -> List<Text> { names.filter_map(name => name.map(it => "{it}")) }

pub fn Plain.text(self) -> Text {
  (op, file, rest) = match self {
    :rename(file, field, to) => ("rename", file, "'field':'{field}','to':'{to}'")
    :split(file, field, first, second, third) => {
      into = json.encode(names_of([first, second, third]))
      ("split", file, "'field':'{field}','separator':'-','into':{into}")
    }
    :add(file, field, value) => ("add", file, "'field':'{field}','value':{value.json}")
    :default(file, field, value) => ("default", file, "'field':'{field}','value':{value.json}")
    :drop(file, field) => ("drop", file, "'field':'{field}'")
    :move(file, first, second, keys) => {
      fields = json.encode(names_of([first, second]))
      to_key = if keys == :ids { "" } else { ",'to_key':'{keys.to_key}'" }
      ("move", file, "'fields':{fields},'key':'{keys.key}','to_file':'{file.other()}'{to_key}")
    }
  }

  "\{'op':'{op}','file':'{file}',{rest}}".replace("'", "\"")
}

// Returns whether a steps file may have this change.
pub fn Plain.is_allowed(self) -> Bool {
  match self {
    :rename(_, field, to) => field != to
    :split(_, _, first, second, third) => first != second and third != first and third != second
    :add(_, _, _) | :default(_, _, _) | :drop(_, _) => true
    :move(_, first, second, keys) =>
      second != first and [keys.key, keys.to_key].all(key => first != key and second != key)
  }
}

// The change's `file`.
pub fn Plain.file(self) -> File {
  match self {
    :rename(file, _, _) | :split(file, _, _, _, _) | :drop(file, _) => file
    :add(file, _, _) | :default(file, _, _) | :move(file, _, _, _) => file
  }
}

pub fn Plain.names(self, named: File) -> Bool { @file() == named or self is :move(_, _, _, _) }

fn for_each_row(edit model: Model, file: File, change: fn(edit Row) fails Refused) {
  edit rows = model.get(file) else return
  if rows.any(row => row.has(torn)) { fail Refused {} }
  for edit row in rows { change(edit row) }
}

fn Plain.apply(self, edit model: Model) {
  match self {
    :rename(file, field, to) => for_each_row(edit model, file, row => rename(edit row, field, to))
    :split(file, field, first, second, third) => for_each_row(edit model, file, row => {
      split_row(edit row, field.name, names_of([first, second, third]))
    })
    :add(file, field, value) => for_each_row(edit model, file, row => {
      if row.has(field.name) { fail Refused {} }
      row[field.name] = value.json
    })
    :default(file, field, value) => for_each_row(edit model, file, row => {
      if not row.has(field.name) { row[field.name] = value.json }
    })
    :drop(file, field) => for_each_row(edit model, file, row => { row.swap_remove(field.name) })
    :move(file, first, second, keys) => move_rows(edit model, file, names_of([first, second]), keys)
  }
}

fn Plain.undo(self, edit model: Model) {
  match self {
    :rename(file, field, to) => for_each_row(edit model, file, row => rename(edit row, to, field))
    :split(file, field, first, second, third) => for_each_row(edit model, file, row => {
      join_row(edit row, field.name, names_of([first, second, third]))
    })
    :add(file, field, _) => for_each_row(edit model, file, row => { row.swap_remove(field.name) })
    :default(file, field, value) => for_each_row(edit model, file, row => {
      if row.get(field.name) == value.json { row.swap_remove(field.name) }
    })
    :drop(file, _) => for_each_row(edit model, file, _ => {})
    :move(file, first, second, keys) => move_back(edit model, file, names_of([first, second]), keys)
  }
}

fn rename(edit row: Row, field: Name, to: Name) {
  if row.has(to.name) { fail Refused {} }
  if row.swap_remove(field.name) is some(value) { row[to.name] = value }
}

fn split_row(edit row: Row, field: Str, into: [Text]) {
  taken = row.swap_remove(field)
  if into.any(name => row.has(name)) { fail Refused {} }
  value = taken else return
  if value == "null" {
    row[into[0]] = value
    return
  }

  parts = (json.unquote(value) else fail Refused {}).split('-').list()
  for index, name in into {
    if index >= parts.size { break }
    row[name] =
      json.quote(if index == into.size - 1 { parts[index..].join("-") } else { parts[index] })
  }
}

fn join_row(edit row: Row, field: Str, into: [Text]) {
  var parts = List<Text>(), has_null = false
  for name in into {
    value = row.swap_remove(name) else continue
    if value == "null" {
      has_null = true
    } else {
      parts.push(json.unquote(value) else fail Refused {})
    }
  }

  if row.has(field) { fail Refused {} }
  if has_null { row[field] = "null" }
  if not parts.is_empty() { row[field] = json.quote(parts.join("-")) }
}

fn has_any(row: Row, fields: [Text]) -> Bool { fields.any(field => row.has(field)) }

// Refuses unless it's clear whose fields they are, and that they overwrite nothing.
fn check_move(sources: [Row], key: Name, targets: [Row], to_key: Name, fields: [Text]) {
  if (sources + targets).any(row => row.has(torn)) { fail Refused {} }
  if targets.any(row => has_any(row, fields)) { fail Refused {} }
  ids: List<Text> =
    sources.filter(row => has_any(row, fields)).map(row => copy row.get(key.name) else "null")
  for id in ids {
    if id == "null" or ids.count(other => other == id) > 1 { fail Refused {} }
    if targets.count(row => row.get(to_key.name) == id) > 1 { fail Refused {} }
  }
}

fn move_rows(edit model: Model, file: File, fields: [Text], keys: Keys) {
  var sources = copy model.get(file) else [], targets = copy model.get(file.other()) else []
  check_move(sources, keys.key, targets, keys.to_key, fields)
  if not sources.any(row => has_any(row, fields)) { return }
  for edit source in sources {
    if not has_any(source, fields) { continue }
    (key, id) = (keys.to_key.name, copy source[keys.key.name])
    if not targets.any(row => row.get(key) == id) { targets.push(Map.of_pairs([(copy key, id)])) }
    edit target = targets.first_where(row => row.get(key) == id) else panic("it was just added")
    for field in fields { target[field] = source.swap_remove(field) else continue }
  }

  model[file] = sources
  model[file.other()] = targets
}

fn move_back(edit model: Model, file: File, fields: [Text], keys: Keys) {
  moved = copy model.get(file.other()) else []
  check_move(moved, keys.to_key, model.get(file) else [], keys.key, fields)
  var left = List<Row>()
  for row in moved {
    if not has_any(row, fields) {
      left.push(row)
      continue
    }

    for_each_row(edit model, file, owner => {
      if owner.get(keys.key.name) != row[keys.to_key.name] { return }
      for field in fields { owner[field] = row.get(field) else continue }
    })

    var rest = copy row
    rest.retain((name, _) => not fields.has(name))
    if rest.count((name, _) => name != tag) > 1 { left.push(rest) }
  }

  if moved.is_empty() { return }
  if left.is_empty() { model.swap_remove(file.other()) } else { model[file.other()] = left }
}

// Returns the files after a step, or none if the records don't fit it.
pub fn applied(step: [Plain], before: Model) -> Model? {
  var model = copy before
  for change in step {
    change.apply(edit model) catch _ { return none }
  }

  model
}

// The same, for undoing it.
pub fn undone(step: [Plain], after: Model) -> Model? {
  var model = copy after
  for change in reverse step {
    change.undo(edit model) catch _ { return none }
  }

  model
}

const tag = "#"  // A field that no step names, which holds the position that its row began at.

// Undoes a step without the rows that don't fit. If that loses anything, it also returns their
// files and positions in order, with those of the rows whose moved values had nowhere to go.
pub fn salvaged(step: [Plain], after: Model) -> (Model, List<(File, Int)>) {
  salvaged_with(step, after, [], (_, _, _) => [])
}

// The same, with some rows left out from the start. `amend` gets each change's index, and the files
// before and after its undo. It returns any more rows whose moved values it has left out.
pub fn salvaged_with(
  step: [Plain],
  after: Model,
  take left_out: List<(File, Int)>,
  amend: fn(Int, Model, edit Model) -> List<Row>,
) -> (Model, List<(File, Int)>) {
  var model = copy after, cut_short = List<(File, Int)>()
  for file, edit rows in model {
    for position, edit row in rows { row[tag] = "{position}" }
    rows.retain(row => not left_out.has((file, position_of(row))))
  }

  for index, change in reverse step {
    // Each row stays if the change can be undone on it and those that stayed before it. A move is
    // undone from the file that it moved to.
    var fitting = copy model
    for _, edit rows in fitting { rows.clear() }
    first: File = if change is :move(file, _, _, _) { file.other() } else { :a }
    for file in [first, first.other()] {
      for row in model.get(file) else [] {
        fitting[file].push(row)
        if undone([change], fitting) is not none { continue }
        _ = fitting[file].pop()
        left_out.push_unique((file, position_of(row)))
      }
    }

    model = undone([change], fitting) else panic("each row fits")
    for row in stranded(change, fitting) + amend(index, fitting, edit model) {
      cut_short.push((first, position_of(row)))
    }
  }

  for _, edit rows in model {
    for edit row in rows { row.swap_remove(tag) }
  }

  // A row that's left out whole is a loss, even if the step would make one just like it.
  if left_out.is_empty() and applied(step, model) == after { return (model, []) }
  for place in cut_short { left_out.push_unique(place) }
  (model, left_out.sorted_by(((file, position)) => (Int(file), position)))
}

pub fn position_of(row: Row) -> Int { row[tag].to_int() else panic("it was tagged") }

fn stranded(change: Plain, model: Model) -> List<Row> {
  :move(file, first, second, keys) = change else return []
  (model.get(file.other()) else []).filter(row => {
    has_any(row, names_of([first, second]))
      and not (model.get(file) else []).any(
        owner => owner.get(keys.key.name) == row[keys.to_key.name]
      )
  })
}

// A row's position counts around its file, so any number names one.
pub type Write =
  | append(File, Cells)
  | set(File, position: u8, Name, Sample?)
  | delete(File, position: u8)
  | tear(File, position: u8)    // puts a torn line there
  | repeat(File, position: u8)  // adds a copy of that row at the end
  | swap(File)
  | remove(File)

pub fn Write.file(self) -> File {
  match self {
    :append(file, _) | :set(file, _, _, _) | :delete(file, _) | :swap(file) | :remove(file) => file
    :tear(file, _) | :repeat(file, _) => file
  }
}

pub fn Write.apply(self, edit model: Model) {
  match self {
    :append(file, cells) => model.get_or_insert(file, []).push(row_of(cells))
    :set(file, position, field, value) => if edit model.get(file) is some(rows) and rows.size > 0 {
      edit row = rows[Int(position) % rows.size]
      if row.has(torn) { return }
      if value is some(sample) {
        row[field.name] = sample.json
      } else {
        row.swap_remove(field.name)
      }
    }
    :delete(file, position) => if edit model.get(file) is some(rows) and rows.size > 0 {
      rows.remove(Int(position) % rows.size)
    }
    :tear(file, position) => {
      edit rows = model.get_or_insert(file, [])
      rows.insert(Int(position) % (rows.size + 1), torn_row())
    }
    :repeat(file, position) => if edit model.get(file) is some(rows) and rows.size > 0 {
      rows.push(copy rows[Int(position) % rows.size])
    }
    :swap(file) => if edit model.get(file) is some(rows) { rows.reverse() }
    :remove(file) => { model.swap_remove(file) }
  }
}

// A row's id, x and y.
pub type Cells = (Sample?, Sample?, Sample?)

pub fn row_of(cells: Cells) -> Row {
  Map.of_pairs(
    [("id", cells.0), ("x", cells.1), ("y", cells.2)].filter_map(
      ((name, value)) => value.map(it => (copy name, copy it.json))
    )
  )
}

pub fn text_of(rows: [Row]) -> Text { rows.map(row => "{line_of(row)}\n").join("") }

fn line_of(row: Row) -> Text {
  if row.has(torn) { return torn }
  "\{{row.map((name, value) => "\"{name}\":{value}").join(",")}}"
}

pub fn rows_in(text: Str) -> List<Row> {
  text.lines().filter(line => not line.is_blank()).map(line => {
    if line == torn { return torn_row() }
    Map.of_pairs(json.parse(line)
      .root()
      .entries()
      .map(member => { (copy member.name, json.normalize(member.value.json())) }))
  })
}
