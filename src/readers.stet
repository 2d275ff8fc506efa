// Who may read a file, as far as its owner, group, mode and ACL say. They don't say who is in a
// group.
import unix { Metadata }
import ./acls

pub data Readers {
  users: Map<Int, Bool>,  // whether each user that's named may read, whatever their groups
  let_in: List<Int>,      // groups whose other members may
  shut_out: List<Int>,    // groups whose other members may not, unless another group lets them in
  others: Bool,
}

spec fn Readers.has(self, user: Int, groups: [Int]) -> Bool {
  if @users.get(user) is some(reads) { return reads }
  (any group in @let_in { groups.has(group) })
    or (@others and every group in @shut_out { not groups.has(group) })
}

// The owner always counts as a reader, since they can change the mode.
pub fn Readers.of(details: Metadata, acl: [acls.Entry]) -> Readers {
  var readers = Readers {
    users: Map(),
    let_in: [],
    shut_out: [],
    others: (details.mode & 0o004) != 0,
  }

  // With an ACL, the mode's group bits are its mask. If that's empty, Linux goes by the mode alone.
  mask = (details.mode >> 3) & 0o7
  plain = [acls.Entry { tag: :own_group, rights: mask, id: 0 }]
  for entry in if acl.is_empty() or mask == 0 { plain[..] } else { acl } {
    reads = (entry.rights & mask & 0o4) != 0
    edit groups = if reads { readers.let_in } else { readers.shut_out }
    match entry.tag {
      :user => readers.users[entry.id] = reads
      :own_group => groups.push(details.group)
      :group => groups.push(entry.id)
      :owner | :mask | :others => {}
    }
  }

  readers.users[details.user] = true
  readers
}

// Returns whether it's certain that all of `other` are among these.
pub fn Readers.includes(self, other: Readers) -> Bool {
  // Nobody gains the right to read, whoever is in which group.
  claim if result {
    every user: Int {
      every groups: List<Int> {
        if other.has(user, groups) { @has(user, groups) }
      }
    }
  }

  barred = @shut_out.filter(group => not @let_in.has(group))
  is_open = @others and barred.is_empty()  // to each user that it doesn't name
  is_other_closed = not other.others and other.let_in.is_empty()

  other.users.all((user, reads) => not reads or (@users.get(user) else is_open))
    and @users.all((user, reads) => reads or other.users.has(user) or is_other_closed)
    and other.let_in.all(group => is_open or @let_in.has(group))
    and (not other.others or (@others and barred.all(group => other.shut_out.has(group))))
}
