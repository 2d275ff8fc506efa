// Moves fields from the records of one file to the records of another that have the same key.
import ./edits { Misfit }
import ./record_files { Fate, Files, RecordFile, Sieve }
import ./records { Record, Value }

// A file, and the field that identifies its records.
pub data Side { file: Text, key: Text }

pub data Move { fields: List<Text>, from: Side, to: Side }

// What a merge knows of the file that a move went to, by today's lines.
pub data Precedent {
  had_file: Bool = false,       // whether it existed before the move
  had_lines: Set<Int> = Set(),  // the records that did

  // For each line and field that holds a kept value, the line that it came from, if that's there.
  owners: Map<(Int, Text), Int?> = Map(),
}

// The lines that one record's fields left, and arrived at.
pub data Trip { from: Int, to: Int }

fn Precedent.allows(self, trip: Trip, field: Text) -> Bool {
  owner = @owners.get((trip.from, copy field)) else return true
  owner == trip.to
}

// The fields that were taken from one record, after its key. They're kept as a line of JSON, which
// is far smaller than a Record.
type Parcel = waiting(from_line: Int, json: Text) | delivered(Trip, is_whole: Bool)

// By the canonical JSON of their keys, in the order of the records that they came from.
type Parcels = Map<Text, Parcel>

// Fields that no record is waiting for get a new one, at the end of the file.
pub fn Move.apply(self, edit files: Files, edit sieve: Sieve, note: fn(Trip)) {
  claim every name: Text {
    name == @from.file or name == @to.file or files.get(name) == (old files).get(name)
  }

  var parcels = @collect(edit files, edit sieve, @from, @to, emptied: _ => :keep)
  @deliver(edit files, edit sieve, @to, edit parcels, allows: (_, _) => true)
  var added = "", last_line = files.get(@to.file)?.contents.count(byte => byte == '\n') else 0
  for _, parcel in parcels {
    match parcel {
      :delivered(trip, _) => note(trip)
      :waiting(line, json) => {
        added.add("{json}\n")
        last_line += 1
        note(Trip { from: line, to: last_line })
      }
    }
  }

  if parcels.is_empty() { return }
  origin = copy files[@from.file].origin
  edit file = files.get_or_insert(@to.file, RecordFile([], origin))
  file.sources.push_unique(@from.file)
  if not added.is_empty() {
    file.contents = Frozen.of(concat([file.contents[..], added]))
  }
}

// Also removes the records and the file that `apply` would have had to make. Fields that have no
// record to go back to are dropped, and the sieve is told whose they were.
pub fn Move.undo(self, edit files: Files, edit sieve: Sieve, precedent: Precedent = Precedent {}) {
  claim every name: Text {
    name == @from.file or name == @to.file or files.get(name) == (old files).get(name)
  }

  var parcels = @collect(edit files, edit sieve, @to, @from, emptied: line => {
    if precedent.had_lines.has(line) { :keep } else { :remove }
  })

  @deliver(edit files, edit sieve, @from, edit parcels, allows: (trip, field) => {
    precedent.allows(trip, field)
  })

  for _, parcel in parcels {
    match parcel {
      :waiting(line, _) => sieve.strand(@to.file, line)
      :delivered(trip, is_whole) => if not is_whole { sieve.strand(@to.file, trip.from) }
    }
  }

  if precedent.had_file { return }
  if not parcels.is_empty() and files[@to.file].record_count() == 0 { files.swap_remove(@to.file) }
}

// Takes the fields out of the records of `source`. `emptied` says, by its line, what becomes of a
// record that is then left with just its key.
fn Move.collect(
  self,
  edit files: Files,
  edit sieve: Sieve,
  source: Side,
  target: Side,
  emptied: fn(Int) -> Fate,
) -> Parcels {
  var parcels = Parcels()
  sieve.rewrite(edit files, source.file, (record, line) => {
    if not @fields.any(field => record.has(field)) { return :keep }
    key = source.key_of(record) else fail Misfit.no_key(source.key)
    if parcels.has(key) { fail Misfit.repeated_key(source.key) }

    var taken = Map.of_pairs([(target.key, record[source.key])]), json = ""
    for field in @fields {
      taken[field] = record.get(field) else continue
      edits.remove(edit record, field)
    }

    records.write(taken, edit json)
    parcels[key] = :waiting(line, json)
    if record.size == 1 { emptied(line) } else { :keep }
  })

  parcels
}

fn Move.deliver(
  self,
  edit files: Files,
  edit sieve: Sieve,
  target: Side,
  edit parcels: Parcels,
  allows: fn(Trip, Text) -> Bool,
) {
  sieve.rewrite(edit files, target.file, (record, line) => {
    if @fields.first_where(field => record.has(field)) is some(field) { fail Misfit.taken(field) }
    key = target.key_of(record) else return :keep
    edit parcel = parcels.get(key) else return :keep
    :waiting(from, json) = parcel else fail Misfit.repeated_key(target.key)
    taken = records.parse(json) catch _ { panic("`collect` wrote this record") }
    trip = Trip { from, to: line }
    var is_whole = true
    for field in @fields {
      value = taken.get(field) else continue
      if allows(trip, field) { record[field] = value } else { is_whole = false }
    }

    parcel = :delivered(trip, is_whole)
    :keep
  })
}

// Returns none if the key is missing or null.
pub fn Side.key_of(self, record: Record) -> Text? {
  value = try record.get(@key)
  if value.is_null() { return none }
  value.canonical()
}
