"""What the scripts share. Each works out the records that it expects for itself."""
import os
import struct
import time

PROGRAM = os.environ["PROGRAM"]
EXAMPLE = os.path.join(os.path.dirname(os.path.abspath(__file__)), "../example")
STEPS = f"{EXAMPLE}/steps.json"
IS_ROOT = os.geteuid() == 0


def skip(reason):
    """Ends a script that can't run on this machine."""
    with open(os.environ["SKIP_FILE"], "w") as file:
        file.write(reason)
    raise SystemExit(0)


def selected_version(folder):
    return int(os.readlink(f"{folder}/current").split("/")[1])


def set_acl(path, kind, *, owner, group, mask, others, users={}, groups={}):
    """Sets an "access" or a "default" ACL. Each right is a mode's three bits."""
    entries = [
        (0x01, owner, -1),
        *((0x02, rights, user) for user, rights in users.items()),
        (0x04, group, -1),
        *((0x08, rights, named) for named, rights in groups.items()),
        (0x10, mask, -1),
        (0x20, others, -1),
    ]
    acl = struct.pack("<I", 2) + b"".join(struct.pack("<HHi", *entry) for entry in entries)
    os.setxattr(path, f"system.posix_acl_{kind}", acl)


class Killer:
    """Kills runs at random moments, within the time that `whole_run` takes."""

    def __init__(self, rng, whole_run):
        began = time.monotonic()
        whole_run()
        self.rng, self.duration = rng, time.monotonic() - began

    def kill(self, process):
        time.sleep(self.rng.uniform(0, self.duration))
        process.kill()
        process.communicate()
