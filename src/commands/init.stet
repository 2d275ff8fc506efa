// The `init` command.
import io
import /src/adoption
import /src/insides
import /src/locks
import /src/marker

pub fn run(path: Path, wait: Duration) {
  // A folder that already has a marker isn't adopted again, and one past version 1 isn't changed.
  claim before adoption.adopt(_, _) { last io.Folder.exists(_, marker.current) returned false }
  claim before adoption.remove_originals(_) { last marker.read(_, marker.current) returned some(1) }

  // Nothing is made or changed until the folder has been found to be no part of a data folder.
  claim before io.Folder.open_or_create(_) { insides.refuse(path) returned _ }
  claim never uses files except [
    files.read,
    io.Folder.open_or_create,
    io.Folder.lock,
    io.Folder.sync,
    adoption.adopt,
    adoption.remove_originals,
  ]

  insides.refuse(path)
  top = io.Folder.open_or_create(path)
  _lock = locks.lock(top, :change, wait)
  version = adoption.ensure_marker(top, path)
  Console.print("at version {version}")
}
