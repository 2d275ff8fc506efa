// What an upgrade and a rollback have in common.
import /src/data_folder { DataFolder }
import /src/locks { Access }
import /src/record_files { Files }
import /src/steps { Step }

pub data Request { path: Path, known: List<Step>, wait: Duration, is_dry_run: Bool }

pub fn Request.open(self, access: Access, may_be_plain: Bool = false) -> DataFolder {
  data_folder.open(@path, @known, if @is_dry_run { :look } else { access }, @wait, may_be_plain)
}

// Returns the file that each of the step's files takes its permissions from.
pub fn origins(step: Step, files: Files) -> List<Text> {
  step.file_names().filter_map(name => copy files.get(name)?.origin)
}
