// The `status` command.
import /src/data_folder
import /src/steps { Step }
import ./messages { list_set_aside, position, title }

pub fn run(path: Path, known: [Step], wait: Duration) {
  claim never uses files except [files.read, data_folder.open]

  folder = data_folder.open(path, known, :look, wait)
  Console.print("at {position(folder.version, known)}")
  for index, receipt in folder.history.receipts {
    way_back = if receipt.kept is none { "lost nothing" } else { "the previous files are kept" }
    Console.print("applied: {title(known[index])}: {way_back}")
  }

  for step in known[folder.version - 1..] {
    Console.print("remains: {title(step)}: {step.outlook().description}")
  }

  list_set_aside(folder)
  for late in folder.written_late_folders() { Console.print("written late: {late}") }
  for spared in folder.spared_folders() { Console.print("spared: {spared}") }
  if folder.was_interrupted() {
    Console.print(
      "an interrupted run left files behind, which the next upgrade or rollback removes"
    )
  }
}
