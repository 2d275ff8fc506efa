#!/usr/bin/env python3
"""Runs the built program as an ordinary user, on folders with drawn owners, modes and ACLs."""
import os
import random
import re
import shutil
import subprocess

from helpers import IS_ROOT, STEPS, skip
from ordinary_user import (
    STRANGER,
    UNPRIVILEGED,
    change_times,
    create,
    draw_permissions,
    enforced_permissions,
    expect_version,
    migrate,
    paths_in,
    run,
    shell,
)


def draw_folder(rng, folder):
    """Makes a folder, which an interrupted run may have left, and returns a command for it."""
    create(folder, "mkdir -p album/2020 empty; echo photo > album/2020/1.png; ln -s album latest")
    if rng.random() < 0.5:
        shell(folder, "touch contacts.jsonl; chmod 600 contacts.jsonl")
    version, target = rng.randint(0, 4), rng.randint(1, 4)
    if version == 0:
        return ["init", folder]

    migrate("init", folder)
    migrate("upgrade", folder, STEPS, "--to", str(version))
    if rng.random() < 0.3:
        shell(folder, f"cp -al versions/{version} versions/5; ln -s versions/5/files current.next")
    if rng.random() < 0.2:
        shell(folder, f"cp -a versions/{version} versions/1-written-late.1")
    if version == 1 and rng.random() < 0.3:
        shell(folder, "cp -al current/* .")
    if target >= version:
        return ["upgrade", folder, STEPS, "--to", str(target)]
    if rng.random() < 0.5:
        shell(folder, "echo torn >> current/people.jsonl")
    return ["rollback", folder, STEPS, "--to", str(target), "--set-aside"]


def draw_merge(rng, folder):
    """Makes a folder that has kept files and newer records, and returns a merge for it."""
    create(folder)
    migrate("init", folder)
    for _ in range(rng.randint(0, 1)):  # so that it may have set-aside files already
        migrate("upgrade", folder, STEPS)
        shell(folder, "echo '{\"id\":4,\"language\":\"en\"}' >> current/people.jsonl")
        migrate("rollback", folder, STEPS, "--to", "2", "--merge")
    migrate("upgrade", folder, STEPS, "--to", str(rng.randint(3, 4)))
    shell(folder, rng.choice(["sed -i 3d", "echo torn >>"]) + " current/people.jsonl")
    return ["rollback", folder, STEPS, "--to", str(rng.randint(1, 2)), "--merge", "--set-aside"]


def readable_files(folder):
    home = f"{folder}/current" if os.path.islink(f"{folder}/current") else folder
    return {
        name
        for name in ["people.jsonl", "album/2020/1.png"]
        if subprocess.run([*UNPRIVILEGED, "test", "-r", f"{home}/{name}"]).returncode == 0
    }


def open_other_users_records(folder):
    paths = [f"{folder}/current/{name}" for name in ["people.jsonl", "contacts.jsonl"]]
    return [open(it, "a") for it in paths if os.path.exists(it) and os.stat(it).st_uid == STRANGER]


def expect_to_be_spared(theirs, result):
    """Expects these open files to be there still, and removes the folders that were spared for them."""
    assert all(os.fstat(file.fileno()).st_nlink > 0 for file in theirs), result
    for name, spared in re.findall(r"whether (\S+) is open .* spared as (\S+)", result.stderr):
        info = os.stat(f"{spared}/files/{name}")
        assert any(os.path.samestat(info, os.fstat(file.fileno())) for file in theirs), result
        shutil.rmtree(spared)


def expect_all_or_nothing(draw, seed):
    """Whatever the permissions, a run finishes or touches nothing, and its dry run says which."""
    rng, folder = random.Random(seed), f"{draw.__name__}-{seed}"
    command = draw(rng, folder)
    for path in rng.sample(paths_in(folder), rng.randint(1, 3)):
        draw_permissions(rng, path)

    before, readable = change_times(folder), readable_files(folder)
    theirs = open_other_users_records(folder)
    dry_run = run(*command, "--dry-run") if command[0] != "init" else None
    assert change_times(folder) == before, dry_run
    result = run(*command)
    assert dry_run is None or dry_run.returncode == result.returncode, (dry_run, result)
    if result.returncode == 0:
        shutil.rmtree(f"{folder}/versions/1-written-late.1", ignore_errors=True)
        expect_to_be_spared(theirs, result)
        expect_version(folder, command[command.index("--to") + 1] if dry_run else 1)
        assert readable_files(folder) >= readable, result
        migrate("status", folder, STEPS)
    else:
        assert result.returncode == 5 and change_times(folder) == before, result
        assert re.fullmatch(f"migrate: {folder}.*: access is denied.*\n", result.stderr), result
    for file in theirs:
        file.close()
    return result.returncode


if not IS_ROOT:
    skip("only root can give files to another user")

with enforced_permissions():
    for draw, count in [(draw_folder, 300), (draw_merge, 200)]:
        codes = [expect_all_or_nothing(draw, seed) for seed in range(count)]
        assert min(codes.count(0), codes.count(5)) >= count / 4, codes
