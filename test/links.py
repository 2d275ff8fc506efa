#!/usr/bin/env python3
"""Checks that init refuses just those working links that moving the files would break.

The kernel is the model: each link is followed before and after its folder is moved by hand.
"""
import itertools
import os
import shutil
import subprocess

ROOT = os.path.abspath("case")
NAMES = ["..", "data", "alias", "inward", "note", "sub", "up", "away"]


def create():
    shutil.rmtree(ROOT, ignore_errors=True)
    for folder in ["", "data", "data/sub", "other"]:
        os.makedirs(f"{ROOT}/{folder}")
        with open(f"{ROOT}/{folder}/note", "w") as note:
            note.write(folder)
    os.symlink("data", f"{ROOT}/alias")
    os.symlink("data/sub", f"{ROOT}/inward")
    os.symlink("..", f"{ROOT}/data/sub/up")
    os.symlink(f"{ROOT}/other", f"{ROOT}/data/away")


def read(path):
    try:
        with open(path) as file:
            return file.read()
    except OSError:
        return None


def survives_the_move(target):
    create()
    os.symlink(target, f"{ROOT}/data/link")
    before = read(f"{ROOT}/data/link")
    os.rename(f"{ROOT}/data", f"{ROOT}/moving")
    os.renames(f"{ROOT}/moving", f"{ROOT}/data/versions/1/files")
    return read(f"{ROOT}/data/versions/1/files/link") == before


create()
spellings = [
    start + "/".join([*names, "note"])
    for start in ["", f"{ROOT}/"]
    for count in range(4)
    for names in itertools.product(NAMES, repeat=count)
]
working = [it for it in spellings if read(os.path.join(f"{ROOT}/data", it)) is not None]

codes = []
for target in working + ["nowhere", "link", "/nowhere/at/all", f"{ROOT}/note/below", "/dev/null"]:
    codes.append(0 if survives_the_move(target) else 5)
    create()
    os.symlink(target, f"{ROOT}/data/link")
    result = subprocess.run([os.environ["PROGRAM"], "init", "case/data"], capture_output=True)
    assert result.returncode == codes[-1], (target, result)
    assert os.path.exists(f"{ROOT}/data/versions") == (codes[-1] == 0), target

assert min(codes.count(0), codes.count(5)) >= 10
