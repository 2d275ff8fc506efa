// Takes the files that a step kept through it again, to note what undoing it can't work out. A step
// never removes or reorders a line, so each keeps one number all the way through.
import ./moves { Precedent }
import ./record_files { Files, Sieve }
import ./records { Value }
import ./steps { Step }

// Leads from the line of a record in a step's original result to the line that it has today.
pub type Matches = Map<Int, Int>

// Every line here is one of today's. A step that lost nothing is undone with an empty memory.
pub type Memory {
  formers: Map<(Int, Int, Int), Value> = Map(),  // by the change, the edit in it, and the line
  precedents: Map<Int, Precedent> = Map(),       // by the change
}

pub fn Memory.new() -> Memory { Memory {} }

pub fn Memory.former(self, change: Int, position: Int, line: Int) -> Value? {
  @formers.get((change, position, line))
}

pub fn Memory.precedent(self, change: Int) -> Precedent {
  @precedents.get(change) else Precedent {}
}

// `files` are the kept ones, and `matches` has each file that the step names.
pub fn recall(step: Step, take files: Files, matches: Map<Text, Matches>) -> Memory {
  var memory = Memory(), sieve = Sieve()
  for index, change in step.changes {
    match change {
      :edits(file, list) => sieve.rewrite(edit files, file, (record, line) => {
        for position, each in list {
          if each.former(record) is some(value) and matches[file].get(line) is some(today) {
            memory.formers[(index, position, today)] = value
          }

          each.apply(edit record)
        }

        :keep
      })
      :move(move) => {
        memory.precedents[index] = precedent_of(files, move.to.file, matches[move.to.file])
        move.apply(edit files, edit sieve)
      }
    }
  }

  memory
}

fn precedent_of(before: Files, name: Str, matches: Matches) -> Precedent {
  file = before.get(name) else return Precedent {}
  lines = file.record_lines().filter_map(line => matches.get(line.number))
  Precedent { had_file: true, had_lines: Set.of(lines) }
}
