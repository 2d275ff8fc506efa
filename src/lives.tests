// Draws a folder's whole life: its steps, its first records, and then upgrades, rollbacks and the
// application's writes. A plain model of the folder says what each of those should leave.
import random { Rng }
import ./merge_model { StepKeys }
import ./model { Cells, File, Keys, Model, Name, Plain, Sample, Write }

pub type Event =
  | write(Write)
  | respell(File)  // the same records, with other spacing, spelling and order of fields
  | note(Text)     // a write to a file that no step names
  | upgrade(to: Int, is_dry_run: Bool)
  | rollback(to: Int, is_dry_run: Bool, may_set_aside: Bool, may_merge: Bool)

// The step at index i leads to version i + 2.
pub data Life {
  steps: List<List<Plain>>,
  start: Model,
  events: List<Event>,
  keys: List<StepKeys> = [],
}

// The files that a step names, from just before and just after it.
pub data Kept { before: Model, after: Model }

pub data Folder {
  files: Model,
  keys: List<StepKeys> = [],  // for each step, if any rollback merges
  note: Text = "",
  version: Int = 1,
  kept: Map<Int, Kept> = Map(),          // by the version that the files are from
  set_aside: Map<Text, Model> = Map(),   // by the name of their folder
  left_out: List<LeftOut> = [],          // by the latest event
  missing: List<(Int, File)> = [],       // each step and file that the latest event warned of
  merged: Map<Int, List<Text>> = Map(),  // what the latest event printed, by the version it led to
}

// A row that a rollback to `version` left out, by its position in a file that was set aside.
pub data LeftOut { version: Int, label: Text, file: File, position: Int }

// What a step or its undo did, or what stopped it.
pub type Outcome =
  | lost_nothing
  | kept
  | carried_back
  | restored
  | set_aside
  | misfit
  | would_lose
  | merged
  | merged_the_rest
  | unmerged
  | no_key
  | bad_key

const merge_outcomes: List<Outcome> = [:merged, :merged_the_rest, :unmerged, :no_key, :bad_key]

// Returns the outcome for each step. A command that's stopped at any step changes nothing.
pub fn Folder.live_through(edit self, event: Event, steps: [List<Plain>]) -> List<Outcome> {
  (@left_out, @missing, @merged) = ([], [], Map())
  var next = copy self, outcomes = List<Outcome>()
  match event {
    :write(write) => write.apply(edit next.files)
    :respell(_) => {}
    :note(text) => next.note = text
    :upgrade(to, is_dry_run) => {
      while next.version < to {
        outcomes.push(next.advance(steps[next.version - 1]) catch stop { return [stop] })
      }

      @missing = next.missing
      if is_dry_run { return [] }
    }
    :rollback(to, is_dry_run, may_set_aside, may_merge) => {
      while next.version > to {
        outcomes.push(next.retreat(steps[next.version - 2], may_set_aside, may_merge) catch stop {
          return [stop]
        })
      }

      @merged = next.merged
      if is_dry_run { return [] }
    }
  }

  self = next
  outcomes
}

fn named_by(step: [Plain], files: Model) -> Model {
  var named = copy files
  named.retain((file, _) => step.any(change => change.names(file)))
  named
}

fn Folder.advance(edit self, step: [Plain]) -> Outcome {
  before = copy @files
  @files = model.applied(step, before) else fail Outcome.misfit
  @version += 1
  for file in step.map(change => change.file()) {
    if not before.has(file) and not @files.has(file) { @missing.push_unique((@version, file)) }
  }

  if model.undone(step, @files) == before { return :lost_nothing }
  @kept[@version - 1] = Kept { before: named_by(step, before), after: named_by(step, @files) }
  :kept
}

fn Folder.retreat(edit self, step: [Plain], may_set_aside: Bool, may_merge: Bool) -> Outcome {
  newer = copy @files
  var left_out = List<(File, Int)>()
  @version -= 1
  if @kept.swap_remove(@version) is some(kept) {
    @files.retain((file, _) => not step.any(change => change.names(file)))
    for file, rows in kept.before { @files[file] = rows }
    if named_by(step, newer) == kept.after { return :restored }
    if may_merge {
      merge = merge_model.merged(step, @keys[@version - 1], kept.before, newer) catch e {
        fail if e == :no_key { Outcome.no_key } else { Outcome.bad_key }
      }

      (@files, left_out) = (merge.files, merge.left_out)
      @merged[@version] = merge.tallies
      _ = @put_aside("kept-{@version}.", kept.before)
      if left_out.is_empty() and model.applied(step, @files) == newer { return :merged }
      if not may_set_aside { fail Outcome.unmerged }
    }
  } else {
    if model.undone(step, newer) is none and not may_set_aside { fail Outcome.misfit }
    (@files, left_out) = model.salvaged(step, newer)
    if model.applied(step, @files) == newer { return :carried_back }
  }

  if not may_set_aside { fail Outcome.would_lose }
  label = @put_aside("version-{@version + 1}.", named_by(step, newer))
  for (file, position) in left_out {
    @left_out.push(LeftOut { version: @version, label, file, position })
  }

  if @merged.has(@version) { :merged_the_rest } else { :set_aside }
}

fn Folder.put_aside(edit self, stem: Str, take files: Model) -> Text {
  label = "{stem}{@set_aside.count((label, _) => label.starts_with(stem)) + 1}"
  @set_aside[label] = files
  label
}

// Stet's own generated steps seldom fit the records, so a life is drawn from a seed, with retries.
pub fn draw(seed: u64) -> Life {
  var rng = random.new(seed), start = Model()
  for file in File.all {
    if file == :b and rng.chance(0.4) { continue }
    ids = rng.sample(Sample.all[1..], rng.between(if file == :a { 1 } else { 0 }, 3))
    start[file] = ids.map(id => model.row_of((id, maybe_sample(edit rng), maybe_sample(edit rng))))
  }

  var steps = List<List<Plain>>(), files = copy start
  for _ in 0..rng.between(2, 5) { steps.push(draw_step(edit rng, edit files)) }

  var folder = Folder { files: start }, events = List<Event>()
  for _ in 0..20 {
    event = draw_event(edit rng, folder.version, steps.size + 1)
    _ = folder.live_through(event, steps)
    events.push(event)
  }

  // Whatever is still kept gets its turn too.
  Life { steps, start, events: events + [Event.rollback(1, false, true, false)] }
}

// The same, with steps that mostly end by dropping a field, keys, and rollbacks that mostly merge.
pub fn draw_merging(seed: u64) -> Life {
  start = draw(seed).start
  var rng = random.new(seed), files = copy start
  var steps = List<List<Plain>>(), keys = List<StepKeys>()
  for _ in 0..rng.between(2, 4) {
    var step = draw_step(edit rng, edit files)
    if rng.chance(0.8) {
      drop = Plain.drop(one_of(edit rng, files.keys()), one_of(edit rng, Name.all[1..]))
      files = model.applied([drop], files) else panic("a drop fits any record")
      step.push(drop)
    }

    keys.push(draw_keys(edit rng, step, files))
    steps.push(step)
  }

  var folder = Folder { files: start, keys }, events = List<Event>()
  while events.size < 20 {
    var event = draw_event(edit rng, folder.version, steps.size + 1)
    if event is :write(_) and folder.version == 1 { continue }
    if event is :rollback(to, is_dry_run, may_set_aside, _) {
      if rng.chance(0.5) { continue }
      target = rng.between(1, to)  // A longer way back is likelier to merge several steps.
      event = :rollback(target, is_dry_run, may_set_aside, rng.chance(0.9))
    }

    _ = folder.live_through(event, steps)
    events.push(event)
  }

  Life { steps, start, events, keys }
}

// One step of several moves into b, so that one's field is often another's key, with other changes
// between them and a drop at the end. The application then writes, and that's merged back.
pub fn draw_entangled(seed: u64) -> Life {
  var rng = random.new(seed), start = draw(seed).start
  if rng.chance(0.7) { start.swap_remove(:b) }

  var step = List<Plain>(), files = copy start
  for _ in 0..rng.between(3, 12) {
    move = Plain.move(:a, one_of(edit rng, Name.all), none, one_of(edit rng, Keys.all))
    change = if rng.chance(0.7) { move } else { draw_change(edit rng) }
    if not change.is_allowed() { continue }
    files = model.applied([change], files) else continue
    step.push(change)
  }

  step.push(:drop(:b, one_of(edit rng, Name.all)))
  files = model.applied(step, start) else panic("a drop fits any record")
  keys = draw_keys(edit rng, step, files)

  var events: List<Event> = [:upgrade(2, false)]
  for _ in 0..rng.between(1, 2) {
    (file, name) = (one_of(edit rng, File.all), one_of(edit rng, Name.all))
    events.push(:write(:set(file, u8(rng.below(6)), name, maybe_sample(edit rng))))
  }

  events.extend([:rollback(1, false, false, true), :rollback(1, false, true, true)])
  Life { steps: [step], start, events, keys: [keys] }
}

// Most keys identify these records.
fn draw_keys(edit rng: Rng, step: [Plain], after: Model) -> StepKeys {
  var keys = StepKeys()
  for file in File.all {
    if not step.any(change => change.names(file)) or rng.chance(0.1) { continue }
    rows = after.get(file) else []
    good = Name.all.filter(name => {
      Set.of(rows.filter_map(row => copy row.get(name.name)).filter(id => id != "null")).size
        == rows.size
    })

    keys[file] = one_of(edit rng, if good.is_empty() { Name.all[..] } else { good[..] })
  }

  keys
}

fn one_of<T: Copy>(edit rng: Rng, items: [T]) -> T { items[rng.below(items.size)] }

fn maybe_sample(edit rng: Rng) -> Sample? {
  if rng.chance(0.3) { none } else { one_of(edit rng, Sample.all) }
}

// Most changes that do nothing to these records are drawn again, as are all that don't fit them.
fn draw_step(edit rng: Rng, edit files: Model) -> List<Plain> {
  var step = List<Plain>()
  size = rng.between(1, 3)
  while step.size < size {
    change = draw_change(edit rng)
    if not change.is_allowed() { continue }
    next = model.applied([change], files) else continue
    if next == files and rng.chance(0.9) { continue }
    files = next
    step.push(change)
  }

  step
}

fn draw_change(edit rng: Rng) -> Plain {
  (file, value) = (one_of(edit rng, File.all), one_of(edit rng, Sample.all))
  names = List.filled_by(4, _ => one_of(edit rng, Name.all))
  more = if rng.chance(0.3) { some(names[3]) } else { none }
  match rng.below(12) {
    0 | 1 => :rename(file, names[0], names[1])
    2 | 3 | 4 => :split(file, names[0], names[1], names[2], more)
    5 => :add(file, names[0], value)
    6 => :default(file, names[0], value)
    7 => :drop(file, names[0])
    else => :move(file, names[0], more, one_of(edit rng, Keys.all))
  }
}

fn draw_event(edit rng: Rng, version: Int, latest: Int) -> Event {
  (file, position) = (one_of(edit rng, File.all), u8(rng.below(6)))
  cells: Cells = (maybe_sample(edit rng), maybe_sample(edit rng), maybe_sample(edit rng))
  is_dry_run = rng.chance(0.1)
  match rng.below(27) {
    0 => :write(:append(file, cells))
    1 | 2 => :write(:set(file, position, one_of(edit rng, Name.all), cells.0))
    3 => :write(:delete(file, position))
    4 => :write(if rng.chance(0.5) { Write.swap(file) } else { Write.remove(file) })
    5 => :respell(file)
    6 => :note("note {rng.below(1000)}")
    7 => :write(:tear(file, position))
    8 | 9 => :write(:repeat(file, position))
    10..=19 if version < latest => :upgrade(rng.between(version + 1, latest), is_dry_run)
    _ if version == 1 => :upgrade(latest, is_dry_run)
    else => :rollback(rng.between(1, version - 1), is_dry_run, rng.chance(0.4), false)
  }
}

// The lives that every run of the tests goes through, beside newly drawn ones.
pub const fixed_lives = 200

test "the fixed lives often reach each outcome, and the cases that take a long life" {
  var seen = Map<Text, Int>()
  for seed in 0..fixed_lives {
    life = draw(u64(seed))
    var folder = Folder { files: life.start }, was_written = false
    for event in life.events {
      kept_two = folder.kept.any((_, kept) => kept.before.size == 2)
      outcomes = folder.live_through(event, life.steps)
      for outcome in outcomes { seen.increment(outcome.name) }
      if outcomes.has(:restored) and not folder.kept.is_empty() { seen.increment("still kept") }
      if outcomes == [:would_lose] and kept_two { seen.increment("refused with two kept") }
      if outcomes.first() == :carried_back and was_written { seen.increment("write carried") }
      if folder.set_aside.any((label, _) => label.ends_with(".2")) and outcomes.has(:set_aside) {
        seen.increment("set aside again")
      }

      if not folder.left_out.is_empty() { seen.increment("left out") }
      if not folder.missing.is_empty() { seen.increment("missing") }
      was_written = event is :write(_)
    }
  }

  expect seen.size == Outcome.all.size - merge_outcomes.size + 6
  expect seen.filter((_, count) => count < 20).is_empty()
}

test "the fixed lives with merges often reach each of a merge's outcomes" {
  var seen = Map<Text, Int>()
  for seed in 0..fixed_lives {
    life = draw_merging(u64(seed))
    var folder = Folder { files: life.start, keys: life.keys }
    for event in life.events {
      for outcome in folder.live_through(event, life.steps) {
        if merge_outcomes.has(outcome) { seen.increment(outcome.name) }
      }

      if folder.merged.size > 1 { seen.increment("two steps") }
      if folder.merged.any((_, lines) => lines.size > 1) { seen.increment("two files") }
    }
  }

  expect seen.size == merge_outcomes.size + 2
  expect seen.filter((_, count) => count < 20).is_empty()
}
