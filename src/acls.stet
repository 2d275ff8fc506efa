// POSIX ACLs, as Linux stores them in extended attributes.
import io
import system { OpenFile }
import unix { FileInfo }

pub table Kind | attribute: Str {
  access       | "system.posix_acl_access"
  default      | "system.posix_acl_default"  // A folder gives this one to what's made in it.
}

// Returns no bytes if the open file or folder, which is called `name`, has no such ACL.
pub fn read(handle: OpenFile, name: Str, kind: Kind) -> List<u8> {
  match FileInfo.get_attribute(handle, kind.attribute) {
    :ok(bytes) => bytes
    :failed(:missing | :unsupported) => []
    :failed(reason) => fail io.Error { path: name, reason }
  }
}

pub table Tag | code: u16 {
  owner       | 0x01
  user        | 0x02
  own_group   | 0x04
  group       | 0x08
  mask        | 0x10
  others      | 0x20
}

// `rights` has a mode's three bits. `id` only counts for a `user` or a `group`.
pub data Entry { tag: Tag, rights: Int, id: Int }

const header_size = 4
const entry_size = 8

pub fn entries(acl: [u8]) -> List<Entry> {
  if acl.is_empty() { return [] }
  acl[header_size..].chunks(entry_size)
    .map(bytes => parse_entry(bytes) else panic("the kernel only stores a valid ACL"))
}

fn parse_entry(bytes: [u8]) -> Entry? {
  tag = try Tag.all.first_where(tag => bytes.le16(0) == tag.code)
  Entry { tag, rights: try bytes.le16(2), id: try bytes.le32(4) }
}
