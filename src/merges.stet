// Carries today's records back through a step that kept files, and gives each what the step
// discarded from the record that it matches.
import ./edits { Matching, Misfit }
import ./memories { Matches }
import ./moves { Side }
import ./record_files { BadLines, BadRecord, Files, Sieve, hold_the_same }
import ./steps { Step }
import ./trials { Loss }

// The files that a step kept, and what it made of them.
pub data Original { before: Files, after: Files }

// How a file's records differ from the step's original result.
pub data Tally { file: Text, added: Int, changed: Int, deleted: Int }

pub fn Tally.text(self) -> Text {
  "{@file}: {@added} added, {@changed} changed, {@deleted} deleted"
}

pub data Merge { tallies: List<Tally>, loss: Loss? }

// A line of the step's original result that its key doesn't identify.
pub data BadKey { record: BadRecord }

// `changed` has the key of each file that has changed since the step.
pub fn merge(
  step: Step,
  original: Original,
  changed: [Side],
  edit files: Files,
  matching: Matching,
  bad_lines: BadLines,
) -> Merge {
  require changed.all(side => step.file_names().has(side.file))

  claim if succeeds and result.loss is none {
    trials.applied(step, files) returns again and hold_the_same(old files, again)
  }

  claim if succeeds {
    every name: Text { step.names(name) or files.get(name) == (old files).get(name) }
  }

  claim if succeeds { result.tallies.size == changed.size }

  // A key that won't do is refused first, since nothing that's done about today's lines can help.
  originals = changed.map(side => index_original(side, copy original.after))

  var matches = Map<Text, Matches>(), tallies = List<Tally>()
  var keyed = copy files, sieve = Sieve(bad_lines)
  for position, side in changed {
    invariant every name: Text { step.names(name) or keyed.get(name) == files.get(name) }

    then = originals[position]
    now = index_by_key(side, edit keyed, edit sieve)
    matches[side.file] = match_by_key(then, now)
    tallies.push(tally(side.file, original.after, then, keyed, now))
  }

  for name in step.file_names() {
    if not matches.has(name) { matches[name] = match_in_order(name, original.after, files) }
  }

  memory = memories.recall(step, copy original.before, matches)
  back = trials.undone(step, keyed, matching, sieve, memory)
  loss = back.loss(step, files)
  files = back.files
  Merge { tallies, loss }
}

// A record's line, and how many of the index's records come before it.
data Entry { line: Int, position: Size }

type Index = Map<Text, Entry>

// Leaves only the records that are in the index.
fn index_by_key(side: Side, edit files: Files, edit sieve: Sieve) -> Index {
  claim every name: Text {
    name == side.file or files.get(name) == (old files).get(name)
  }

  var index = Index()
  sieve.rewrite(edit files, side.file, (record, line) => {
    key = side.key_of(record) else fail Misfit.no_key(side.key)
    if index.has(key) { fail Misfit.repeated_key(side.key) }
    index[key] = Entry { line, position: index.size }
    :keep
  })

  index
}

fn index_original(side: Side, take files: Files) -> Index {
  var sieve = Sieve(:refuse)
  index_by_key(side, edit files, edit sieve) catch record { fail BadKey { record } }
}

fn match_by_key(then: Index, now: Index) -> Matches {
  // Two lines only match if they have the same key.
  claim every line, today in result {
    any key, entry in then { entry.line == line and now.get(key)?.line == today }
  }

  var matches = Matches()
  for key, entry in then { matches[entry.line] = now.get(key)?.line else continue }
  matches
}

// The file has the same records in both, though its blank lines may differ.
fn match_in_order(name: Str, original: Files, today: Files) -> Matches {
  var matches = Matches()
  file = original.get(name) else return matches
  lines = today[name].record_lines()
  for position, line in file.record_lines() { matches[line.number] = lines[position].number }
  matches
}

fn tally(file: Str, original: Files, then: Index, today: Files, now: Index) -> Tally {
  old_lines = original.get(file)?.record_lines() else []
  new_lines = today.get(file)?.record_lines() else []
  var matched = 0, changed = 0
  for key, entry in now {
    was = then.get(key) else continue
    matched += 1
    if not new_lines[entry.position].is_same_as(old_lines[was.position]) { changed += 1 }
  }

  Tally { file, added: now.size - matched, changed, deleted: then.size - matched }
}
