// A version that's being built. Nothing selects it yet, so a kill at any point harms nothing.
// forecasts.stet has to know each right that's needed here.
import file_details
import io
import unix { FileControl }
import ./acls
import ./forecasts
import ./marker
import ./old_versions
import ./removals
import ./steps { Version }

// `model` is the folder whose permissions it's to have.
data NewFolder { path: Text, model: Text }

// Each method takes a path in the new version, and one in the data folder for what it's made from.
pub type Draft { top: read io.Folder, root: Text, folders: List<NewFolder> = [] }

pub fn Draft.new(top: io.Folder, version: Version, model: Str) -> Draft {
  from top

  var draft = Draft { top, root: marker.root_of(version) }
  draft.make_folder(copy draft.root, model)
  draft
}

pub fn Draft.add_folder(edit self, path: Str, model: Str) { @make_folder("{@root}/{path}", model) }

// A folder stays private until `finish`, when nothing more has to be written in it.
fn Draft.make_folder(edit self, path: Str, model: Str) {
  @top.make_folders(path, mode: 0o700, durable: false)
  @folders.push(NewFolder { path, model })
}

// A file gets a hard link, so it takes no room, and keeps its owner, its mode and its times.
pub fn Draft.carry(edit self, path: Str, from: Str, stat: io.Stat) {
  if stat.kind == :folder { return @add_folder(path, from) }
  file_details.make_hard_link_in(@top, from, "{@root}/{path}")
}

// The file gets the owner, mode and ACL of the file `model`.
pub fn Draft.add_file(self, path: Str, contents: [u8], model: Str) {
  replacing = if @is_refused_for_spared_links(model) { none } else { some(model) }
  file = @top.create_new("{@root}/{path}", replacing, mode: 0o600)

  // If this user can't keep the group, that has shut its members out instead of failing.
  if not file_details.copy_permissions(@top.open(model), file) { fail @top.error(model, :denied) }
  write_all(file, contents)
}

// In a public folder, Stet refuses a model that has a second link, which anyone could have planted.
// Returns whether this is such a model, though all its other links are in spared versions.
fn Draft.is_refused_for_spared_links(self, model: Str) -> Bool {
  links = file_details.metadata_in(@top, model)?.links else return false
  links > 1
    and file_details.metadata_in(@top, forecasts.parent_of(model)) is some(folder)
    and forecasts.is_public(folder)
    and links == 1 + old_versions.links_to(@top, model).size
}

// Unlike a link, a copy can't be changed through the original's other names.
pub fn Draft.add_copy(self, path: Str, from: Str, stat: io.Stat) {
  claim if succeeds {
    last io.Folder.read(_, from) returned contents
      and Draft.add_file(_, path, contents, from) returned _
  }

  @add_file(path, @top.read(from), from)
  file_details.set_metadata(@top, "{@root}/{path}", modified: stat.modified)
}

pub const own_file_mask = 0o644

// Adds a file of the runner's own, to be read by whoever may read the data folder.
pub fn Draft.add_own_file(self, path: Str, contents: [u8]) {
  file = @top.create_new("{@root}/{path}", replacing: none, mode: 0o600)
  if not file_details.copy_permissions(@top, file, mask: own_file_mask) { fail file.error(:denied) }
  write_all(file, contents)
}

fn write_all(file: io.File, contents: [u8]) {
  file.add(contents)
  file.sync()
}

// Makes the whole version durable.
pub fn Draft.finish(take self) {
  claim if succeeds {
    io.Folder.sync_tree(path: (old self).root) returned _
      and io.Folder.sync(path: marker.versions) returned _
  }

  for folder in reverse @folders { copy_permissions(@top, folder.model, folder.path) }
  @top.sync_tree(@root)
  @top.sync(marker.versions)
}

// An empty `from` is the data folder itself.
pub fn copy_permissions(top: io.Folder, from: Str, to: Str) {
  folder = top.subfolder(to)
  if from.is_empty() { imitate(top, folder) } else { imitate(top.subfolder(from), folder) }
}

// The default ACL decides who may read the files that the application makes later. Setting an empty
// one removes the one that the new folder inherited.
fn copy_default_acl(model: io.Folder, folder: io.Folder) {
  acl = acls.read(model.handle, model.name, :default)
  if acl == acls.read(folder.handle, folder.name, :default) { return }
  if FileControl.set_attribute(folder.handle, acls.Kind.default.attribute, acl) is :failed(reason) {
    fail folder.error("", reason)
  }
}

fn imitate(model: io.Folder, folder: io.Folder) {
  copy_default_acl(model, folder)
  if not file_details.copy_permissions(model, folder) { fail model.error("", :denied) }

  // That leaves out the set-group-ID and sticky bits.
  details = file_details.metadata_of(model)
  if details.mode > 0o777 { file_details.set_metadata(folder, mode: details.mode) }
}

// Removes a version that was never finished.
pub fn remove(top: io.Folder, version: Version) {
  claim before io.Folder.remove_tree(_, path, _) { path == "versions/{version}" }

  removals.remove_tree(top, marker.root_of(version))
}
