// Works out from owners and permissions, by only reading, what drafts.stet and removals.stet would
// be denied. That lets a run be refused before it changes anything. Each path is one in the data
// folder.
import file_details
import io
import unix { Access, FileInfo, Metadata }
import ./acls
import ./marker
import ./old_versions
import ./refusals { Refusal }
import ./users { User }

const set_user_bit = 0o4000
const set_group_bit = 0o2000
const sticky_bit = 0o1000

fn has_bits(details: Metadata, bits: Int) -> Bool { (details.mode & bits) == bits }

// In a folder like /tmp, Stet won't take permissions from a file that anyone could have planted.
pub fn is_public(folder: Metadata) -> Bool { has_bits(folder, sticky_bit | 0o002) }

// `top` is the open folder at `home`.
pub type Forecast { top: read io.Folder, home: Path, user: User, are_links_protected: Bool }

pub fn Forecast.new(top: io.Folder, take home: Path) -> Forecast {
  from top

  Forecast { top, home, user: users.current(), are_links_protected: users.are_links_protected() }
}

// All that's made below a set-group-ID folder has its group, even if this user isn't in it.
pub fn Forecast.build_in(edit self, folder: Str) {
  details = @details(folder)
  if has_bits(details, set_group_bit) { @user.groups.push(details.group) }
}

// The same for `versions`, once an adoption has made it. Setting its mode takes the set-group-ID
// bit away, unless this user is in its group or is privileged.
pub fn Forecast.build_in_adopted(edit self) {
  if not @user.can(:set_any_group) { return }
  @build_in(if @top.exists(marker.versions) { marker.versions } else { "" })
}

fn Forecast.denial(self, path: Str, cause: Str) -> Refusal {
  refusals.denial(@top.name_of(path), cause)
}

fn Forecast.details(self, path: Str) -> Metadata {
  if path.is_empty() { return file_details.metadata_of(@top) }
  file_details.metadata_in(@top, path) else fail refusals.interference()
}

fn Forecast.acl(self, path: Str, kind: acls.Kind) -> List<u8> {
  if path.is_empty() { return acls.read(@top.handle, @top.name, kind) }
  if @details(path).kind == :folder {
    acls.read(@top.subfolder(path).handle, @top.name_of(path), kind)
  } else {
    acls.read(@top.open(path).handle, @top.name_of(path), kind)
  }
}

// Asks the kernel, which also knows of ACLs and read-only disks.
fn Forecast.is_denied(self, path: Str, access: Access) -> Bool {
  FileInfo.check_access(@home.inside(path) else @home, access) is :failed(:denied | :read_only)
}

pub fn Forecast.check_writable(self, folder: Str) {
  if @is_denied(folder, :write) { fail @denial(folder, "you may not write to this folder") }
}

// Folders are to be made in this one, and then filled.
pub fn Forecast.check_workplace(self, folder: Str) {
  @check_writable(folder)
  if acls.entries(@acl(folder, :default))
      .any(entry => entry.tag == :owner and entry.rights != 0o7) {
    fail @denial(folder, "its default ACL would keep you from filling a new folder")
  }
}

// This folder, which is there already, is to get the data folder's permissions.
pub fn Forecast.check_imitation(self, folder: Str) {
  (own, model) = (@details(folder), @details(""))
  if @user.acts_as(own.user) { return }
  @check_writable(folder)

  // Nothing has to be set if they're alike, except that the bits above 777 always are.
  is_alike = own.mode == model.mode
    and own.mode <= 0o777
    and acls.Kind.all.all(kind => @acl(folder, kind) == @acl("", kind))
  if not is_alike {
    fail @denial(folder, "another user owns it, so you may not set its permissions")
  }
}

// Each of these names is to be removed, renamed or replaced.
pub fn Forecast.check_removal(self, paths: [Text]) {
  for folder, inside in paths.group_by(path => parent_of(path)) {
    details = @details(folder)

    // A folder that's to be removed too is first made writable, if it's this user's.
    if not @user.acts_as(details.user) or folder.is_empty() or folder == marker.versions {
      @check_writable(folder)
    }

    if @user.acts_as(details.user) or not has_bits(details, sticky_bit) { continue }
    for path in inside {
      if not @user.acts_as(@details(path).user) {
        fail @denial(folder, "it's sticky, and {@top.name_of(path)} is another user's to remove")
      }
    }
  }
}

pub fn parent_of(path: Str) -> Text { path[..path.find_last('/') else 0] }

// A draft is to get a copy of this folder, or a hard link to anything else.
pub fn Forecast.check_carry(self, path: Str) {
  details = @details(path)
  if details.kind == :folder {
    return @check_copy(path, needs: if @is_denied(path, :execute) { 0o400 } else { 0o500 })
  }

  if @user.acts_as(details.user) or not @are_links_protected { return }
  is_plain = details.kind == :file
    and not has_bits(details, set_user_bit)
    and not has_bits(details, set_group_bit | 0o010)
  if not is_plain or @is_denied(path, :read) or @is_denied(path, :write) {
    fail @denial(path, "another user owns it, and you may not make a hard link to it")
  }
}

// A record file is to be written with the permissions of this one, once `leftovers` have gone.
pub fn Forecast.check_rewrite(self, model: Str, leftovers: [Text]) {
  @check_copy(model, needs: 0o400)

  (file, folder) = (@details(model), @details(parent_of(model)))
  if not is_public(folder) { return }

  // A file at the top is still to be adopted, and so will be in this user's copy of the folder.
  keeper = if parent_of(model).is_empty() { @user.owner_of_copy(folder.user) } else { folder.user }
  if file.user != @user.id and file.user != keeper {
    fail @denial(model, "another user owns it, in a sticky folder that everyone may write to")
  }

  ours = Set.of(leftovers + old_versions.links_to(@top, model))
  if file.links > 1 + ours.count(path => @details(path).is_same_file(file)) {
    fail @denial(model, "it has a second hard link, in a sticky folder that everyone may write to")
  }
}

// Something new is to get the permissions of `model`, as far as `mask` has them. This user then
// `needs` these of its owner's rights.
pub fn Forecast.check_copy(self, model: Str, needs: Int, mask: Int = 0o777) {
  details = @details(model)
  mode = details.mode & mask
  if not @user.can(:give_away) and not @user.groups.has(details.group) {
    if ((mode >> 3) & 0o7) != (mode & 0o7) or not @acl(model, :access).is_empty() {
      fail @denial(model, "you aren't in its group, {details.group}, which its copy has to keep")
    }
  }

  changes_hands = @user.owner_of_copy(details.user) != details.user
  if changes_hands and not has_bits(details, needs) and not @user.can(:ignore_modes) {
    fail @denial(
      model,
      "its copy would be yours, and its mode, {details.mode.to_radix(8, 3)}, shuts the owner out",
    )
  }
}
