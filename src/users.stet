// Who runs this program, and what the kernel lets them do beyond what a file's mode says.
import io
import unix { Process }

// By their numbers in Linux. Root usually has them all, but can give them up.
pub table Capability | bit: Int {
  give_away          | 0  // CAP_CHOWN
  ignore_modes       | 1  // CAP_DAC_OVERRIDE
  act_as_owner       | 3  // CAP_FOWNER
  set_any_group      | 4  // CAP_FSETID
}

pub data User { id: Int, groups: List<Int>, capabilities: List<Capability> }

pub fn User.can(self, capability: Capability) -> Bool { @capabilities.has(capability) }

// Returns whether they may do all that this owner may.
pub fn User.acts_as(self, owner: Int) -> Bool { owner == @id or @can(:act_as_owner) }

// Returns who will own the copy that they make of this owner's file or folder.
pub fn User.owner_of_copy(self, owner: Int) -> Int {
  if @can(:give_away) { owner } else { @id }
}

pub fn current() -> User {
  groups = match Process.groups() {
    :ok(list) => list + [Process.group()]
    :failed(reason) => fail io.Error { path: "this user's groups", reason }
  }

  id = Process.user()
  bits = capability_bits(read_if_offered("/proc/self/status") else "")
  capabilities = Capability.all.filter(capability => {
    if bits is some(held) { ((held >> capability.bit) & 1) == 1 } else { id == 0 }
  })

  User { id, groups, capabilities }
}

fn capability_bits(status: Str) -> Int? {
  (_, rest) = status.cut_text("\nCapEff:")
  (try (try rest).words().first()).parse_digits(16)
}

// Returns whether the kernel limits hard links to other users' files, as it nearly always does.
pub fn are_links_protected() -> Bool {
  read_if_offered("/proc/sys/fs/protected_hardlinks") != "0\n"
}

// A sandbox may have no /proc, or hide parts of it.
fn read_if_offered(path: Path) -> Text? {
  (io.read(path) catch io.Error { reason: :missing | :denied, .. } { return none }).utf8_lossy()
}

expect capability_bits("CapPrm:\t01ff\nCapEff:\t000000000000000b\nCapBnd:\t01ff\n") == 11
expect capability_bits("") is none
