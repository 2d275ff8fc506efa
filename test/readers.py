#!/usr/bin/env python3
"""Draws two files' permissions, and checks that a move is refused just if it could gain a reader.

The model tries every user, in every set of groups. Only root can also draw the owners and groups.
"""
import errno
import itertools
import os
import random
import subprocess

from helpers import IS_ROOT, PROGRAM, set_acl, skip

USERS, GROUPS = [1001, 1002], [2001, 2002]


def draw(rng):
    """Returns permissions, in which each right says whether it lets someone read."""
    has_acl = rng.random() < 0.5
    return {
        "owner": rng.choice(USERS) if IS_ROOT else os.geteuid(),
        "group": rng.choice(GROUPS) if IS_ROOT else os.getegid(),
        "members": rng.random() < 0.6,
        "others": rng.random() < 0.5,
        "users": {user: rng.random() < 0.5 for user in USERS if has_acl and rng.random() < 0.5},
        "groups": {group: rng.random() < 0.5 for group in GROUPS if has_acl and rng.random() < 0.5},
        "mask": rng.choice([6, 6, 6, 2, 0]),
    }


def give(path, file):
    os.chown(path, file["owner"], file["group"])
    os.chmod(path, 0o600 | 0o40 * file["members"] | 0o4 * file["others"])
    if file["users"] or file["groups"]:
        set_acl(
            path,
            "access",
            owner=6,
            users={user: 4 * reads for user, reads in file["users"].items()},
            group=4 * file["members"],
            groups={group: 4 * reads for group, reads in file["groups"].items()},
            mask=file["mask"],
            others=4 * file["others"],
        )


def may_read(file, user, groups):
    """The check in acl(5), except that an owner can always let themselves in."""
    if user == file["owner"]:
        return True
    if not (file["users"] or file["groups"]) or file["mask"] == 0:  # Linux then skips the ACL.
        is_masked = bool(file["users"] or file["groups"])
        return file["members"] and not is_masked if file["group"] in groups else file["others"]
    if user in file["users"]:
        return file["users"][user] and file["mask"] >= 4
    entries = [(file["group"], file["members"]), *file["groups"].items()]
    matches = [reads for group, reads in entries if group in groups]
    return any(matches) and file["mask"] >= 4 if matches else file["others"]


def gains_a_reader(source, target):
    return any(
        may_read(target, user, groups) and not may_read(source, user, groups)
        for user in [*USERS, 1003]
        for count in range(4)
        for groups in itertools.combinations([*GROUPS, os.getegid()], count)
    )


def expect_verdict(seed):
    rng, folder = random.Random(seed), f"case-{seed}"
    source = draw(rng)
    target = {key: rng.choice([source[key], value]) for key, value in draw(rng).items()}
    os.makedirs(f"{folder}/versions/1/files")
    os.symlink("versions/1/files", f"{folder}/current")
    for name, text, file in [("source", '{"id":1,"x":2}\n', source), ("target", "", target)]:
        with open(f"{folder}/current/{name}", "w") as opened:
            opened.write(text)
        give(f"{folder}/current/{name}", file)

    code = 1 if gains_a_reader(source, target) else 0
    for options in [["--dry-run"], []]:
        command = [PROGRAM, "upgrade", folder, "steps", *options]
        result = subprocess.run(command, capture_output=True, text=True)
        assert result.returncode == code, (source, target, result)
        assert ("from source to target" in result.stderr) == (code == 1), result
    assert os.listdir(f"{folder}/versions") == ["1" if code == 1 else "2"]
    return code


with open("steps", "w") as steps:
    move = '{"op":"move","file":"source","fields":["x"],"key":"id","to_file":"target"}'
    steps.write('{"steps":[{"version":2,"about":"","changes":[' + move + "]}]}")

try:
    codes = [expect_verdict(seed) for seed in range(600)]
except OSError as error:
    if error.errno != errno.EOPNOTSUPP:
        raise
    skip(f"this disk has no ACLs: {error}")

assert min(codes.count(0), codes.count(1)) >= 150
