"""Runs the built program with an ordinary user's rights, so that the kernel enforces permissions.

Under root it stays the same user, and gives up every capability.
"""
import collections
import contextlib
import errno
import os
import shutil
import stat
import subprocess

from helpers import EXAMPLE, IS_ROOT, PROGRAM, set_acl, skip

UNPRIVILEGED = ["setpriv", "--bounding-set=-all", "--inh-caps=-all"] if IS_ROOT else []
STRANGER = 54321  # a user and a group that only own files


def are_permissions_enforced():
    os.close(os.open("closed", os.O_CREAT, 0))
    if IS_ROOT and not shutil.which("setpriv"):
        return False
    return subprocess.run([*UNPRIVILEGED, "test", "!", "-r", "closed"]).returncode == 0


@contextlib.contextmanager
def enforced_permissions():
    """Skips the script unless they are enforced, and afterward lets its folder be removed."""
    if not are_permissions_enforced():
        skip("root's capabilities can't be given up here")
    try:
        yield
    finally:
        shell(".", "chmod -R u+rwX .")


def run(*arguments, umask=0o022, rights=UNPRIVILEGED):
    command = [*rights, PROGRAM, *arguments]
    return subprocess.run(command, capture_output=True, text=True, umask=umask)


def migrate(*arguments, code=0, words="", umask=0o022):
    result = run(*arguments, umask=umask)
    assert result.returncode == code and words in result.stderr, result
    assert len(result.stderr.splitlines()) == (0 if code == 0 else 1), result


def shell(folder, commands):
    subprocess.run(["sh", "-ec", commands], cwd=folder, check=True)


def create(folder, commands=""):
    os.mkdir(folder)
    shutil.copyfile(f"{EXAMPLE}/data/people.jsonl", f"{folder}/people.jsonl")
    shell(folder, commands)


def paths_in(folder):
    below = [f"{at}/{name}" for at, folders, files in os.walk(folder) for name in folders + files]
    return [folder, *sorted(below)]


# `contents` are a file's bytes, if they can be read, or a link's target. A folder has no `size`.
Entry = collections.namedtuple("Entry", "mode owner group links attributes size contents")


def entry_at(path):
    info = os.lstat(path)
    names = os.listxattr(path, follow_symlinks=False)
    contents = os.readlink(path) if stat.S_ISLNK(info.st_mode) else None
    if stat.S_ISREG(info.st_mode) and os.access(path, os.R_OK):
        with open(path, "rb") as file:
            contents = file.read()
    return Entry(
        mode=stat.filemode(info.st_mode),
        owner=info.st_uid,
        group=info.st_gid,
        links=info.st_nlink,
        attributes={name: os.getxattr(path, name, follow_symlinks=False) for name in names},
        size=None if stat.S_ISDIR(info.st_mode) else info.st_size,
        contents=contents,
    )


def describe(folder):
    """Returns the entry of a folder and of all that's in it, by their paths in it."""
    return {os.path.relpath(path, folder): entry_at(path) for path in paths_in(folder)}


def change_times(folder):
    return {path: os.lstat(path).st_ctime_ns for path in paths_in(folder)}


def expect_version(folder, version):
    assert os.readlink(f"{folder}/current") == f"versions/{version}/files"
    assert sorted(os.listdir(folder)) == ["current", "versions"]
    assert os.listdir(f"{folder}/versions") == [str(version)]


def draw_permissions(rng, path):
    os.lchown(path, rng.choice([0, STRANGER]), rng.choice([os.getegid(), os.getegid(), STRANGER]))
    if os.path.islink(path):
        return
    is_folder = os.path.isdir(path)
    rights = [7, 7, 7, 7, 7, 7, 5, 5, 6, 3, 0] if is_folder else [6, 6, 6, 7, 4, 4, 2, 0]
    owner, group, other, named = rng.choices(rights, k=4)
    os.chmod(path, rng.choice([0, 0, 0, 1, 1, 2, 4]) << 9 | owner << 6 | group << 3 | other)
    if rng.random() < 0.15:
        kind = rng.choice(["access", "default"]) if is_folder else "access"
        try:
            set_acl(path, kind, owner=owner, users={0: named}, group=group, mask=7, others=other)
        except OSError as error:
            assert error.errno == errno.EOPNOTSUPP, error
