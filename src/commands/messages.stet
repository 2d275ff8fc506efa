// The words that several commands share.
import /src/data_folder { DataFolder }
import /src/output { say }
import /src/record_files { BadRecord }
import /src/refusals { Refusal }
import /src/steps { Step, Version }

pub fn misfit(action: Str, bad: BadRecord) -> Refusal {
  Refusal(:records, "{action} doesn't fit {bad.at.place()}: {bad.reason}")
}

pub fn title(step: Step) -> Text { "step {step.version} ({step.about})" }

pub fn position(version: Version, known: [Step]) -> Text {
  latest = steps.latest(known)
  remaining = match latest - version {
    0 => "up to date"
    1 => "1 step remains"
    else => "{latest - version} steps remain"
  }

  "version {version} of {latest}, {remaining}"
}

pub fn list_set_aside(folder: DataFolder) {
  for path in folder.set_aside_folders() { say("set aside: {path}") }
}
