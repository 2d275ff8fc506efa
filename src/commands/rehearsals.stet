// Tries an upgrade's steps on the records. The first trial is the rehearsal, which is the only one
// that the user hears about. In each function, `folder` is none if it's missing, and so has no
// files.
import /src/data_folder { DataFolder, Outline }
import /src/output
import /src/record_files { Difference, Files }
import /src/refusals { Refusal }
import /src/steps { Step }
import /src/trials
import ./messages { misfit, title }
import ./runs { FirstTrial, origins }

type Line = output(Text) | warning(Text)

pub type Rehearsal {
  pub readonly timing: FirstTrial,
  commits: List<Outline> = [],  // one for each step that's been tried

  // Its lines are held back until the folder has been adopted, since one that `init` refuses gets
  // nothing on standard output.
  is_held: Bool,
  lines: List<Line> = [],
}

pub fn Rehearsal.new(timing: FirstTrial, is_held: Bool) -> Rehearsal {
  Rehearsal { timing, is_held }
}

pub fn Rehearsal.try_route(edit self, folder: read DataFolder?, route: [Step]) {
  var files = folder?.read(steps.file_names(route)) else Files()
  for step in route { _ = @try_next(folder, step, edit files) }
  if folder is some(open) { open.foresee(@commits) }
}

// The same for a run's only step, on the files that its commit has read.
pub fn Rehearsal.try_only_step(
  edit self,
  folder: DataFolder,
  step: Step,
  edit files: Files,
) -> Difference? {
  loss = @try_next(folder, step, edit files)
  folder.foresee(@commits)
  loss
}

fn Rehearsal.try_next(
  edit self,
  folder: read DataFolder?,
  step: Step,
  edit files: Files,
) -> Difference? {
  // A step rewrites each of its files, and one that it makes has the permissions of one of those.
  names = step.file_names()
  @commits.push(Outline { version: step.version, replaced: names, models: origins(step, files) })

  count = if @timing == :listed { some(record_count(names, files)) } else { none }
  loss = try_step(folder, step, edit files)
  for name in missing_files(step, files) {
    @add(:warning("{title(step)} names {name}, which doesn't exist"))
  }

  if count is some(records) { @say(trial_line(step, records, loss)) }
  loss
}

// Applies a step. Returns the first place that undoing it wouldn't restore.
pub fn try_step(folder: read DataFolder?, step: Step, edit files: Files) -> Difference? {
  // Each move that carried a value has been found to give it no new reader.
  claim if succeeds {
    every _, file in files {
      every source in file.sources {
        files.get(source) is some(from) and DataFolder.stays_as_private(_, from, file) returned true
      }
    }
  }

  loss = trials.advance(step, edit files) catch bad { fail misfit(title(step), bad) }
  for name, file in files {
    for source in file.sources {
      if folder?.stays_as_private(files[source], file) != true {
        fail would_expose(step, source, name)
      }
    }
  }

  loss
}

fn record_count(names: [Text], files: Files) -> Int {
  names.sum(name => files.get(name)?.record_count() else 0)
}

// A step removes no file, so one that's missing after it was missing before it too.
fn missing_files(step: Step, after: Files) -> Set<Text> {
  Set.of(step.changes.map(change => change.file())).filter(name => not after.has(name))
}

fn trial_line(step: Step, count: Int, loss: Difference?) -> Text {
  outcome = match loss {
    none => "loses nothing"
    some(lost) => "can't be undone at {lost.place()}, so it keeps the previous files"
  }

  "tried {title(step)} on {count.with_noun("record", "records")}: {outcome}"
}

fn would_expose(step: Step, from: Str, to: Str) -> Refusal {
  problem = "{title(step)} would move values from {from} to {to}, where others might read them"
  Refusal(:records, "{problem}. Give {to} the owner, group, mode and ACL of {from} first")
}

pub fn Rehearsal.say(edit self, text: Str) { @add(:output(text)) }

fn Rehearsal.add(edit self, take line: Line) {
  @lines.push(line)
  if not @is_held { @release() }
}

// Prints all that's been held back.
pub fn Rehearsal.release(edit self) {
  for line in @lines {
    match line {
      :output(text) => output.say(text)
      :warning(text) => output.tell(text)
    }
  }

  @lines.clear()
}
