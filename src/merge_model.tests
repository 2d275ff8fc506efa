// A plain model of what README.md says that a merge does. It keeps the files from between each two
// of a step's changes, in which a row never changes its position.
import ./model { File, Keys, Model, Name, Plain, Row, names_of, position_of }

pub type StepKeys = Map<File, Name>
pub type Unmergeable = no_key | bad_key
pub data Merged { files: Model, left_out: List<(File, Int)>, tallies: List<Text> }

data Replay {
  step: List<Plain>,
  states: List<Model>,                     // before each change, and after the last
  matches: Map<(File, Int), Int> = Map(),  // from today's position to the original one
}

pub fn merged(step: [Plain], keys: StepKeys, kept: Model, today: Model) -> Merged {
  states = List.filled_by(step.size + 1, count => {
    model.applied(step[..count], kept) else panic("the step was applied")
  })

  original = copy states[step.size]
  changed = File.all.filter(file => {
    step.any(change => change.names(file)) and today.get(file) != original.get(file)
  })

  if changed.any(file => not keys.has(file)) { fail Unmergeable.no_key }

  var replay = Replay { step: copy step, states }
  var keyless = List<(File, Int)>(), tallies = List<Text>()
  for file in File.all {
    (then, now) = (copy original.get(file) else [], copy today.get(file) else [])
    if not changed.has(file) {
      for position in 0..then.size { replay.matches[(file, position)] = position }
      continue
    }

    (old_ids, new_ids) = (ids_of(then, keys[file]), ids_of(now, keys[file]))
    if old_ids.has("null") or Set.of(old_ids).size < old_ids.size { fail Unmergeable.bad_key }
    var added = 0, edited = 0
    for position, id in new_ids {
      if id == "null" or new_ids[..position].has(id) {
        keyless.push((file, position))
      } else if old_ids.find(id) is some(old_position) {
        replay.matches[(file, position)] = old_position
        if now[position] != then[old_position] { edited += 1 }
      } else {
        added += 1
      }
    }

    deleted = old_ids.count(id => not new_ids.has(id))
    tallies.push("merged: {file}: {added} added, {edited} changed, {deleted} deleted")
  }

  (files, left_out) = model.salvaged_with(step, today, keyless, (index, newer, older) => {
    replay.amend(index, newer, edit older)
  })

  Merged { files, left_out, tallies }
}

// A torn row has no key either.
fn ids_of(rows: [Row], key: Name) -> List<Text> {
  rows.map(row => copy row.get(key.name) else "null")
}

fn Replay.match_of(self, file: File, row: Row) -> Int? { @matches.get((file, position_of(row))) }

// Returns one of today's rows as it was before a change, if it's matched and existed then.
fn Replay.before(self, index: Int, file: File, row: Row) -> Row? {
  copy (try @states[index].get(file)).get(try @match_of(file, row))
}

// Makes a merge's exceptions to the plain undo of one change, which took `newer` to `older`.
fn Replay.amend(self, index: Int, newer: Model, edit older: Model) -> List<Row> {
  var withheld = List<Row>()
  match @step[index] {
    :drop(file, field) => if edit older.get(file) is some(rows) {
      for edit row in rows {
        row[field.name] =
          copy row.get(field.name) else @before(index, file, row)?.get(field.name) else continue
      }
    }
    :default(file, field, _) => for position, row in newer.get(file) else [] {
      if @before(index, file, row)?.has(field.name) == true { older[file][position] = row }
    }
    :move(file, first, second, keys) => {
      (fields, other) = (names_of([first, second]), file.other())
      var left = List<Row>()
      for row in newer.get(other) else return [] {
        is_left = (older.get(other) else []).any(it => position_of(it) == position_of(row))
        if is_left or @before(index, other, row) is not none {
          left.push(row.filter((name, _) => not fields.has(name)))
        }

        position = @match_of(other, row) else continue
        for field in fields {
          if not row.has(field) or not @is_dropped(index + 1, other, position, field) { continue }
          source = @source_of(index, file, position, field, keys)
          edit owners = older.get(file) else continue
          edit owner =
            owners.first_where(it => it.get(keys.key.name) == row[keys.to_key.name]) else continue
          if source is none or @match_of(file, owner) != source {
            owner.swap_remove(field)
            withheld.push(row)
          }
        }
      }

      if not left.is_empty() or @states[index].has(other) { older[other] = left }
    }
    else => {}
  }

  withheld
}

// Returns the position of the row of `file` whose field this move took to that position, if any.
fn Replay.source_of(self, index: Int, file: File, position: Int, field: Str, keys: Keys) -> Int? {
  id = (try (try @states[index + 1].get(file.other())).get(position))[keys.to_key.name]
  @states[index][file].find_where(it => it.has(field) and it[keys.key.name] == id)
}

// Returns whether the changes from `index` on drop any part of this value. If a later move makes
// the row, the value is the key that it's made with.
fn Replay.is_dropped(self, index: Int, file: File, position: Int, field: Str) -> Bool {
  found = @states[index].get(file)?.get(position)
  if index == @step.size or found?.has(field) == false { return false }
  if @step[index].file() != file {
    is_brought = @step[index] is :move(_, first, second, _) and names_of([first, second]).has(field)
    return not is_brought and @is_dropped(index + 1, file, position, field)
  }

  match @step[index] {
    :drop(_, name) if name.name == field and found is not none => true
    :rename(_, name, to) if name.name == field => @is_dropped(index + 1, file, position, to.name)
    :split(_, name, first, second, third) if name.name == field =>
      names_of([first, second, third]).any(part => @is_dropped(index + 1, file, position, part))
    :move(_, first, second, keys) if names_of([first, second]).has(field) => {
      row = found else return false
      targets = @states[index + 1][file.other()]
      target = targets.find_where(it => it.get(keys.to_key.name) == row[keys.key.name])
      @is_dropped(index + 1, file.other(), target else panic("it was moved"), field)
    }
    else => @is_dropped(index + 1, file, position, field)
  }
}
