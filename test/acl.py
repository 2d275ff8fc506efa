#!/usr/bin/env python3
"""Checks that each folder keeps its own ACLs, and gains none, through init and an upgrade."""
import os
import subprocess

from helpers import PROGRAM, set_acl, skip

ACCESS, DEFAULT = "system.posix_acl_access", "system.posix_acl_default"


def let_in(user, path, kind):
    """Gives a path an ACL that lets in the owner and one other user."""
    set_acl(path, kind, owner=7, users={user: 5}, group=0, mask=5, others=0)


def acls_below(top):
    return {
        (path, name): os.getxattr(f"{top}/{path}", name)
        for path in ["", "shared", "plain", "notes"]
        for name in os.listxattr(f"{top}/{path}")
        if name in (ACCESS, DEFAULT)
    }


os.makedirs("data/shared")
os.makedirs("data/plain")
with open("data/notes", "w") as notes:
    notes.write('{"a":1}\n')
with open("steps", "w") as steps:
    steps.write('{"steps":[{"version":2,"about":"","changes":[{"op":"drop","file":"notes","field":"a"}]}]}')

try:
    let_in(1001, "data", "default")
    let_in(1002, "data/shared", "default")
    let_in(1003, "data/shared", "access")
    let_in(1004, "data/notes", "access")
except OSError as error:
    skip(f"this disk has no ACLs: {error}")

before = acls_below("data")
for arguments in [["init", "data"], ["upgrade", "data", "steps"]]:
    subprocess.run([PROGRAM, *arguments], check=True)
    assert acls_below("data/current") == before, arguments
