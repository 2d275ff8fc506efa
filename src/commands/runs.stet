// What an upgrade and a rollback have in common.
import /src/data_folder { DataFolder }
import /src/locks { Access }
import /src/record_files { Files }
import /src/steps { Step }

pub data Request { path: Path, known: List<Step>, wait: Duration, is_dry_run: Bool }

pub fn Request.open(self, access: Access, may_be_plain: Bool = false) -> DataFolder {
  data_folder.open(@path, @known, if @is_dry_run { :look } else { access }, @wait, may_be_plain)
}

// When a run first tries its steps on the records, and checks the folder's permissions. Each commit
// tries its own step in any case.
pub type FirstTrial =
  | listed     // before any commit, with a `tried` line for each step
  | unlisted   // the same, without those lines
  | at_commit  // as its one step is committed, which gets no line either

// Trying every step first keeps a folder from being stranded between two releases. One step can't
// strand it, and so is only tried once, unless that would be too late to stop an adoption.
pub fn Request.first_trial(self, step_count: Int, is_plain: Bool = false) -> FirstTrial {
  if @is_dry_run or step_count != 1 { :listed } else if is_plain { :unlisted } else { :at_commit }
}

// Returns the file that each of the step's files takes its permissions from.
pub fn origins(step: Step, files: Files) -> List<Text> {
  step.file_names().filter_map(name => copy files.get(name)?.origin)
}
