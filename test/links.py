#!/usr/bin/env python3
"""Checks that init refuses just those working links that moving the files would break.

The kernel is the model: each link is followed before and after its folder is moved by hand.
"""
import itertools
import os
import shutil
import subprocess

from helpers import PROGRAM

ROOT = os.path.abspath("case")
NAMES = ["..", "data", "alias", "inward", "note", "sub", "up", "away"]


def create():
    shutil.rmtree(ROOT, ignore_errors=True)
    for folder in ["", "data", "data/sub", "other"]:
        os.makedirs(f"{ROOT}/{folder}")
        with open(f"{ROOT}/{folder}/note", "w") as note:
            note.write(folder)
    os.symlink("link", f"{ROOT}/link")
    os.symlink("data", f"{ROOT}/alias")
    os.symlink("data/sub", f"{ROOT}/inward")
    os.symlink("..", f"{ROOT}/data/sub/up")
    os.symlink(f"{ROOT}/other", f"{ROOT}/data/away")


def read(path):
    try:
        with open(path) as file:
            return file.read()
    except OSError:
        return None


def survives_the_move(target):
    create()
    os.symlink(target, f"{ROOT}/data/link")
    before = read(f"{ROOT}/data/link")
    os.rename(f"{ROOT}/data", f"{ROOT}/moving")
    os.renames(f"{ROOT}/moving", f"{ROOT}/data/versions/1/files")
    return read(f"{ROOT}/data/versions/1/files/link") == before


def first_way_in(names):
    """Returns the name by which a path from outside first gets to something in the folder."""
    for name, following in zip(names, names[1:]):
        if name == "inward" or (name in ["data", "alias"] and following != ".."):
            return name


def expect_init(folder, target, code):
    create()
    os.symlink(target, f"{ROOT}/data/link")
    result = subprocess.run([PROGRAM, "init", folder], capture_output=True)
    assert result.returncode == code and (result.stderr == b"") == (code == 0), (target, result)
    assert os.path.exists(f"{ROOT}/data/versions") == (code == 0), target


create()
spellings = [
    start + "/".join([*names, "note"])
    for start in ["", f"{ROOT}/"]
    for count in range(4)
    for names in itertools.product(NAMES, repeat=count)
]
working = [it for it in spellings if read(os.path.join(f"{ROOT}/data", it)) is not None]

dead_ends = ["nowhere/at/all", "note/below", "link", "x" * 300, os.fsdecode(b"\xff")]
others = ["/dev/null", *dead_ends, *(f"{ROOT}/{it}" for it in dead_ends)]

codes = []
for target in working + others:
    # init follows no link outside the folder, so it doesn't see where alias and inward lead.
    names = target.removeprefix(f"{ROOT}/").split("/")
    is_hidden = (target.startswith("/") or names[0] == "away") and first_way_in(names) != "data"
    codes.append(0 if is_hidden or survives_the_move(target) else 5)
    expect_init("case/data", target, codes[-1])

assert min(codes.count(0), codes.count(5)) >= 10

# It knows the folder by the name that it was given, as well as by its real one.
for name in ["alias", "data"]:
    expect_init(f"{ROOT}/alias", f"{ROOT}/{name}/note", 5)
    expect_init(f"{ROOT}/alias", f"{ROOT}/{name}", 5)
