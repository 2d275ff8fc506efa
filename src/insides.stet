// Tells a data folder's own folders from those that may be adopted. It's the only code that looks
// above the folder that it's given.
//
// There are two checks, and neither covers the other. `refuse` guards an adoption, and goes by the
// markers above the folder. `refuse_files_of_a_version` is for any command that finds no marker,
// and goes by the folder's name alone, so it also knows a version whose data folder has lost its
// marker.
import file_details
import io
import system
import ./links { names_in }
import ./marker
import ./refusals { Refusal }
import ./steps { Version }

// Refuses a data folder's `versions` and all that's in it, whether or not it exists yet, except
// what the application has below `current`.
pub fn refuse(path: Path) {
  names = real_names(path)
  for index, name in names {
    if name != marker.versions { continue }
    home = names[..index].map(above => "/{above}").join("")
    selected = version_at("{home}/{marker.current}")

    // An interrupted adoption has only the pending marker.
    if selected is none and version_at("{home}/{marker.pending}") is none { continue }
    inside = names[index..].join("/")
    if selected is some(version) and inside.starts_with("{marker.files_of(version)}/") { continue }
    fail misnamed("{home}/{inside} is part of a data folder")
  }
}

// What a marker leads to has no marker of its own, so it would pass for a plain folder.
pub fn refuse_files_of_a_version(path: Path) {
  real = io.real_path(path)
  version = marker.version_of(real.split('/').list().last_items(3).join("/")) else return
  fail misnamed("{real} is version {version} of a data folder")
}

fn misnamed(problem: Str) -> Refusal {
  Refusal(:request, "{problem}, so name the folder that has {marker.current} in it")
}

// Returns the names in the absolute path, with no links, that the folder has or would be made at.
fn real_names(path: Path) -> List<Text> {
  spelling = path.display()
  var found: Text = if spelling.starts_with("/") { "/" } else { "." }, missing = List<Text>()
  for name in names_in(spelling) {
    next = if found == "." { copy name } else { "{found.trim_suffix("/")}/{name}" }
    if missing.is_empty() and io.exists(system.any_path(next)) {
      found = next
    } else if name == ".." {
      _ = missing.pop()
    } else {
      missing.push(name)
    }
  }

  names_in(io.real_path(system.any_path(found))) + missing
}

// Returns the version that this link selects, or none if it isn't a marker.
fn version_at(link: Str) -> Version? {
  path = system.any_path(link)
  if file_details.metadata(path, follow: false)?.kind != :link { return none }
  marker.version_of(file_details.link_target(path))
}
