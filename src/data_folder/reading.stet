// Reads the selected version's record files, its kept files, and who may read them.
part of data_folder

// Like `locate`, for a file that's only looked at, which a plain folder still has at its top.
fn DataFolder.source(self, path: Str) -> Text {
  if @is_plain { path.trim_prefix("files/") } else { @locate(path) }
}

fn DataFolder.read_file(self, path: Str) -> RecordFile? {
  if @is_plain and adoption.is_ours(@source(path)) { return none }
  contents = @top.read(@source(path)) catch e {
    if e.reason == :missing { return none }
    fail refusals.unreadable(e)
  }

  RecordFile(contents, origin: path)
}

// Reads those of these record files that exist.
pub fn DataFolder.read(self, names: [Text]) -> Files {
  // A file that was left out would be left out of the next version too, and not be kept.
  claim if succeeds {
    every name in names {
      result.has(name) or DataFolder.read_file(_, "files/{name}") returned none
    }
  }

  var files = Files()
  for name in names { files[name] = @read_file("files/{name}") else continue }
  files
}

// Reads a file that was kept from `version`. Returns none if that version didn't have it.
pub fn DataFolder.read_kept(self, version: Version, kept: KeptFile) -> RecordFile? {
  claim if succeeds { result?.digest() == kept.before }

  path = "{kept_shelf}/{version}/{kept.name}"
  file = @read_file(path)
  if file?.digest() != kept.before {
    fail Refusal(:folder, "{@top.name_of(@locate(path))} has been changed or removed")
  }

  file
}

// Returns whether a value gains no reader by going from one of these files to the other.
pub fn DataFolder.stays_as_private(self, from: RecordFile, to: RecordFile) -> Bool {
  user = users.current()
  var known = @readers_of(from, owner => owner)
  known.users[user.id] = true  // They've just read it.
  known.includes(@readers_of(to, owner => user.owner_of_copy(owner)))
}

fn DataFolder.readers_of(self, file: RecordFile, next_owner: fn(Int) -> Int) -> Readers {
  model = @top.open(@source(file.origin))
  details = file_details.metadata_of(model)
  acl = acls.entries(acls.read(model.handle, model.name, :access))
  Readers.of(Metadata { ..details, user: next_owner(details.user) }, acl)
}
