// The version marker is a symbolic link, `current -> versions/3/files`. The application opens its
// files through it, so the one rename that changes the version also changes the files.
import file_details
import io
import ./refusals { Refusal }
import ./steps { Version }

pub const current = "current"
pub const pending = "current.next"  // The next marker, while its version is being built.
pub const versions = "versions"

pub fn root_of(version: Version) -> Text { "{versions}/{version}" }
pub fn files_of(version: Version) -> Text { "{root_of(version)}/files" }

pub fn names_in_versions(top: io.Folder) -> List<Text> { top.list_names(versions) }

// Returns the version whose folder has this name.
pub fn version_named(name: Str) -> Version? {
  version = try Version.of(try name.to_int())
  if name == "{version}" { version } else { none }
}

// Returns each N for which one of these names is N and then this suffix.
pub fn numbered(names: [Text], suffix: Str = "") -> List<Version> {
  names.filter_map(name => { version_named(try name.strip_suffix(suffix)) })
}

// Returns the first of `stem`.1, `stem`.2 and so on that is free in `folder`.
pub fn unused_name(top: io.Folder, folder: Str, stem: Str) -> Text {
  var number = 1
  while top.exists("{folder}/{stem}.{number}") { number += 1 }
  "{stem}.{number}"
}

pub fn version_of(target: [u8]) -> Version? {
  claim if result is some(version) { files_of(version).bytes == target }

  version = try Version.of(try (try target.split('/').get(1)).to_int())
  if files_of(version).bytes == target { version } else { none }
}

// Returns the version that a link selects, or none if nothing has that name.
pub fn read(top: io.Folder, link: Str) -> Version? {
  stat = try top.stat(link)
  if stat.kind == :link and version_of(file_details.link_target_in(top, link)) is some(version) {
    return version
  }

  fail Refusal(:folder, "{top.name_of(link)} isn't a link to {versions}/N/files")
}

// Makes the pending marker, which also shows a later run that this version was never finished.
pub fn announce(top: io.Folder, version: Version) {
  claim if succeeds {
    file_details.make_symlink_below(_, pending, "versions/{version}/files") returned _
  }

  file_details.make_symlink_below(top, pending, files_of(version))
  top.sync()
}

// Returns the version that a run was building, if its pending marker is still there.
pub fn announced(top: io.Folder) -> Version? {
  read(top, pending) catch Refusal(_) { none }
}

// Selects the version that was announced.
pub fn switch(top: io.Folder) { top.rename(pending, current) }

// A run that was killed may have moved the marker or removed a version, without syncing.
pub fn sync(top: io.Folder) {
  top.sync()
  top.sync(versions)
}

expect version_of("versions/12/files") == 12

test "only the exact spelling is a marker" {
  target = each(
    "versions/0/files",
    "versions/01/files",
    "versions/1",
    "/versions/1/files",
    "v/1/files",
    "",
  )
  expect version_of(target) is none
}
