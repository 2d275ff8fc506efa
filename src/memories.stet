// Takes the files that a step kept through it again, to note what undoing it can't work out. A step
// never removes or reorders a line, so each keeps one number all the way through.
import ./edits { Edit }
import ./moves { Precedent }
import ./record_files { Files, Sieve }
import ./records { Value }
import ./steps { Change, Step }

// Leads from the line of a record in a step's original result to the line that it has today.
pub type Matches = Map<Int, Int>

// Every line here is one of today's. A step that lost nothing is undone with an empty memory.
pub type Memory {
  formers: Map<(Int, Int, Int), Value> = Map(),  // by the change, the edit in it, and the line
  precedents: Map<Int, Precedent> = Map(),       // by the change
}

pub fn Memory.new() -> Memory { Memory {} }

pub fn Memory.former(self, change: Int, position: Int, line: Int) -> Value? {
  @formers.get((change, position, line))
}

pub fn Memory.precedent(self, change: Int) -> Precedent {
  @precedents.get(change) else Precedent {}
}

// `files` are the kept ones, and `matches` has each file that the step names.
pub fn recall(step: Step, take files: Files, matches: Map<Text, Matches>) -> Memory {
  var memory = Memory(), sieve = Sieve(), sources = Sources()
  for index, change in step.changes {
    match change {
      :edits(file, list) => sieve.rewrite(edit files, file, (record, line) => {
        for position, each in list {
          if each.former(record) is some(value) and matches[file].get(line) is some(today) {
            memory.formers[(index, position, today)] = value
            if each is :drop(field)
                and memory.name_before(index, list[..position], today, field) is some(name) {
              memory.note_owners(
                step.changes[..index],
                Cell { file, line, field: name },
                sources,
                matches,
              )
            }
          }

          each.apply(edit record)
        }

        :keep
      })
      :move(move) => {
        memory.precedents[index] = precedent_of(files, move.to.file, matches[move.to.file])
        move.apply(edit files, edit sieve, trip => { sources[(index, trip.to)] = trip.from })
      }
    }
  }

  memory
}

fn precedent_of(before: Files, name: Str, matches: Matches) -> Precedent {
  file = before.get(name) else return Precedent {}
  lines = file.record_lines().filter_map(line => matches.get(line.number))
  Precedent { had_file: true, had_lines: Set.of(lines) }
}

// Where a value was, by a line of the step's original result.
data Cell { file: Text, line: Int, field: Text }

// By a move's change and the line that it gave fields to, the line that it took them from.
type Sources = Map<(Int, Int), Int>

// Follows a dropped value back through the moves that brought it, whose own keys may lead to other
// records today. `cell` is where these changes left it.
fn Memory.note_owners(
  edit self,
  changes: [Change],
  take cell: Cell,
  sources: Sources,
  matches: Map<Text, Matches>,
) {
  for index, change in reverse changes {
    today = matches[cell.file].get(cell.line) else return
    match change {
      :edits(file, list) => if file == cell.file {
        cell.field = @name_before(index, list, today, cell.field) else return
      }
      :move(move) => if move.to.file == cell.file {
        edit precedent = @precedents[index]
        if move.fields.has(cell.field) {
          (cell.file, cell.line) = (copy move.from.file, sources[(index, cell.line)])
          precedent.owners[(today, copy cell.field)] = matches[cell.file].get(cell.line)
        } else if not precedent.had_lines.has(today) {
          // This move made the record, and the value is the key that it made it with.
          return @note_no_owner(changes[..index], cell.file, today, cell.field)
        }
      }
    }
  }
}

// These changes came before the record at this line was made, so none of them brought or made its
// key. Undoing them renames that field all the same, and it may then have the name of one that a
// move carried. Undoing that move mustn't give it to any record.
fn Memory.note_no_owner(edit self, changes: [Change], file: Str, line: Int, take key: Text) {
  for index, change in reverse changes {
    match change {
      :edits(edited, list) => if edited == file {
        for each in reverse list { key = earlier_name(each, key) }
      }
      :move(move) => if move.to.file == file and move.fields.has(key) {
        @precedents[index].owners[(line, copy key)] = none
      }
    }
  }
}

// Returns the field that a value came from before these edits, or none if one of them made it.
fn Memory.name_before(self, change: Int, list: [Edit], line: Int, name_after: Str) -> Text? {
  var name: Text = name_after
  for position, each in reverse list {
    is_filled = each is :add(field, _) | :default(field, _) and field == name
    if is_filled and @former(change, position, line) is none { return none }
    name = earlier_name(each, name)
  }

  name
}

// Returns the field that undoing this edit puts a field's value in.
fn earlier_name(change: Edit, name: Str) -> Text {
  match change {
    :rename(field, to) if name == to => field
    :split(split) if name == split.first or name == split.rest => split.field
    else => name
  }
}
