// `init` moves a folder's files down into version 1. This finds the symbolic links among them that
// would then lead elsewhere.
import file_details
import io
import system
import ./refusals { Refusal }

const max_hops = 40  // Linux gives up after following this many links.

// Follows the link as the kernel would. `top` is the open folder at `path`.
pub fn refuse_if_it_would_break(top: io.Folder, path: Path, link: Str) {
  var behind = List<Text>(), ahead = names_in(link), hops = 0
  while not ahead.is_empty() and hops < max_hops {
    name = ahead.remove(0)
    if name == ".." {
      if behind.pop() is not none { continue }
      fail Refusal(
        :folder,
        "the link {top.name_of(link)} leaves the folder, so make it absolute first",
      )
    }

    behind.push(name)
    here = behind.join("/")
    stat = top.stat(here) catch io.Error { reason: :not_folder | :invalid, .. } { return }
    if stat?.kind != :link { continue }

    _ = behind.pop()
    target = system.decode_file_name(file_details.link_target_in(top, here))
    ahead = names_in(target) + ahead
    hops += 1
    if target.starts_with("/") {
      spellings = [io.real_path(path), top.name]
      if not spellings.any(folder => folder.starts_with("/") and enters(folder, ahead)) { return }
      fail Refusal(
        :folder,
        "the link {top.name_of(link)} leads into the folder, so make it relative first",
      )
    }
  }
}

pub fn names_in(path: Str) -> List<Text> {
  path.split('/').filter(name => name is not "" | ".").map(name => copy name)
}

// Returns whether the absolute path with these names ends at `folder`, or goes below it at any
// point. This follows no link outside the data folder, and so goes by spelling.
fn enters(folder: Str, names: [Text]) -> Bool {
  home = names_in(folder)
  var place = List<Text>()
  for name in names {
    if name == ".." {
      _ = place.pop()
    } else if place == home {
      return true
    } else {
      place.push(name)
    }
  }

  place == home
}
