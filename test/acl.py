#!/usr/bin/env python3
"""Checks that each folder keeps its own ACLs, and gains none, through init and an upgrade."""
import os
import struct
import subprocess

ACCESS, DEFAULT = "system.posix_acl_access", "system.posix_acl_default"


def acl_for(user):
    """Returns an ACL, as the kernel stores it, that lets in the owner and one other user."""
    nobody = 0xFFFFFFFF
    entries = [(1, 7, nobody), (2, 5, user), (4, 0, nobody), (0x10, 5, nobody), (0x20, 0, nobody)]
    return struct.pack("<I", 2) + b"".join(struct.pack("<HHI", *entry) for entry in entries)


def acls_below(top):
    return {
        (path, name): os.getxattr(f"{top}/{path}", name)
        for path in ["", "shared", "plain", "notes"]
        for name in os.listxattr(f"{top}/{path}")
        if name in (ACCESS, DEFAULT)
    }


os.makedirs("data/shared")
os.makedirs("data/plain")
with open("data/notes", "w") as notes:
    notes.write('{"a":1}\n')
with open("steps", "w") as steps:
    steps.write('{"steps":[{"version":2,"about":"","changes":[{"op":"drop","file":"notes","field":"a"}]}]}')

try:
    os.setxattr("data", DEFAULT, acl_for(1001))
    os.setxattr("data/shared", DEFAULT, acl_for(1002))
    os.setxattr("data/shared", ACCESS, acl_for(1003))
    os.setxattr("data/notes", ACCESS, acl_for(1004))
except OSError as error:
    with open(os.environ["SKIP_FILE"], "w") as skip:
        skip.write(f"this disk has no ACLs: {error}")
    raise SystemExit(0)

before = acls_below("data")
for arguments in [["init", "data"], ["upgrade", "data", "steps"]]:
    subprocess.run([os.environ["PROGRAM"], *arguments], check=True)
    assert acls_below("data/current") == before, arguments
