#!/usr/bin/env python3
"""Runs the built program as an ordinary user, on folders with drawn owners, modes and ACLs."""
import errno
import os
import random
import re
import shutil
import subprocess

from helpers import IS_ROOT, STEPS, set_acl, skip
from ordinary_user import (
    STRANGER,
    UNPRIVILEGED,
    change_times,
    create,
    describe,
    enforced_permissions,
    expect_version,
    migrate,
    paths_in,
    run,
    shell,
)


def draw_folder(rng, folder):
    """Makes a folder, which an interrupted run may have left, and returns a command for it."""
    create(folder, "mkdir -p album/2020 empty; echo photo > album/2020/1.png; ln -s album latest")
    if rng.random() < 0.5:
        shell(folder, "touch contacts.jsonl; chmod 600 contacts.jsonl")
    version, target = rng.randint(0, 4), rng.randint(1, 4)
    if version == 0:
        return ["init", folder]

    migrate("init", folder)
    migrate("upgrade", folder, STEPS, "--to", str(version))
    if rng.random() < 0.3:
        shell(folder, f"cp -al versions/{version} versions/5; ln -s versions/5/files current.next")
    if rng.random() < 0.2:
        shell(folder, f"cp -a versions/{version} versions/1-written-late.1")
    if version == 1 and rng.random() < 0.3:
        shell(folder, "cp -al current/* .")
    if target >= version:
        return ["upgrade", folder, STEPS, "--to", str(target)]
    if rng.random() < 0.5:
        shell(folder, "echo torn >> current/people.jsonl")
    return ["rollback", folder, STEPS, "--to", str(target), "--set-aside"]


def draw_merge(rng, folder):
    """Makes a folder that has kept files and newer records, and returns a merge for it."""
    create(folder)
    migrate("init", folder)
    for _ in range(rng.randint(0, 1)):  # so that it may have set-aside files already
        migrate("upgrade", folder, STEPS)
        shell(folder, "echo '{\"id\":4,\"language\":\"en\"}' >> current/people.jsonl")
        migrate("rollback", folder, STEPS, "--to", "2", "--merge")
    migrate("upgrade", folder, STEPS, "--to", str(rng.randint(3, 4)))
    shell(folder, rng.choice(["sed -i 3d", "echo torn >>"]) + " current/people.jsonl")
    return ["rollback", folder, STEPS, "--to", str(rng.randint(1, 2)), "--merge", "--set-aside"]


def draw_permissions(rng, path):
    os.lchown(path, rng.choice([0, STRANGER]), rng.choice([os.getegid(), os.getegid(), STRANGER]))
    if os.path.islink(path):
        return
    is_folder = os.path.isdir(path)
    rights = [7, 7, 7, 7, 7, 7, 5, 5, 6, 3, 0] if is_folder else [6, 6, 6, 7, 4, 4, 2, 0]
    owner, group, other, named = rng.choices(rights, k=4)
    os.chmod(path, rng.choice([0, 0, 0, 1, 1, 2, 4]) << 9 | owner << 6 | group << 3 | other)
    if rng.random() < 0.15:
        kind = rng.choice(["access", "default"]) if is_folder else "access"
        try:
            set_acl(path, kind, owner=owner, users={0: named}, group=group, mask=7, others=other)
        except OSError as error:
            assert error.errno == errno.EOPNOTSUPP, error


def readable_files(folder):
    home = f"{folder}/current" if os.path.islink(f"{folder}/current") else folder
    return {
        name
        for name in ["people.jsonl", "album/2020/1.png"]
        if subprocess.run([*UNPRIVILEGED, "test", "-r", f"{home}/{name}"]).returncode == 0
    }


def open_other_users_records(folder):
    paths = [f"{folder}/current/{name}" for name in ["people.jsonl", "contacts.jsonl"]]
    return [open(it, "a") for it in paths if os.path.exists(it) and os.stat(it).st_uid == STRANGER]


def expect_to_be_spared(theirs, result):
    """Expects these open files to be there still, and removes the folders that were spared for them."""
    assert all(os.fstat(file.fileno()).st_nlink > 0 for file in theirs), result
    for name, spared in re.findall(r"whether (\S+) is open .* spared as (\S+)", result.stderr):
        info = os.stat(f"{spared}/files/{name}")
        assert any(os.path.samestat(info, os.fstat(file.fileno())) for file in theirs), result
        shutil.rmtree(spared)


def expect_all_or_nothing(draw, seed):
    """Whatever the permissions, a run finishes or touches nothing, and its dry run says which."""
    rng, folder = random.Random(seed), f"{draw.__name__}-{seed}"
    command = draw(rng, folder)
    for path in rng.sample(paths_in(folder), rng.randint(1, 3)):
        draw_permissions(rng, path)

    before, readable = change_times(folder), readable_files(folder)
    theirs = open_other_users_records(folder)
    dry_run = run(*command, "--dry-run") if command[0] != "init" else None
    assert change_times(folder) == before, dry_run
    result = run(*command)
    assert dry_run is None or dry_run.returncode == result.returncode, (dry_run, result)
    if result.returncode == 0:
        shutil.rmtree(f"{folder}/versions/1-written-late.1", ignore_errors=True)
        expect_to_be_spared(theirs, result)
        expect_version(folder, command[command.index("--to") + 1] if dry_run else 1)
        assert readable_files(folder) >= readable, result
        migrate("status", folder, STEPS)
    else:
        assert result.returncode == 5 and change_times(folder) == before, result
        assert re.fullmatch(f"migrate: {folder}.*: access is denied.*\n", result.stderr), result
    for file in theirs:
        file.close()
    return result.returncode


def draw_plain_folder(seed, folder):
    """Makes a folder with no marker, and returns a version for it and the rights to run with."""
    rng = random.Random(seed)
    create(folder, "mkdir -p album/2020 empty; echo photo > album/2020/1.png; ln -s album latest")
    if rng.random() < 0.5:
        shell(folder, "touch contacts.jsonl; chmod 600 contacts.jsonl")
    if rng.random() < 0.2:
        shell(folder, "ln people.jsonl album/twin")
    if rng.random() < 0.3:
        shell(folder, "chmod 1777 .")
    if rng.random() < 0.2:  # as a killed init leaves it
        shell(folder, "mkdir -p versions/1/files; ln people.jsonl versions/1/files")
        shell(folder, "ln -s versions/1/files current.next")

    paths = rng.sample(paths_in(folder), rng.randint(0, 2))
    for path in paths + rng.sample([folder, f"{folder}/people.jsonl"], rng.randint(0, 2)):
        draw_permissions(rng, path)
    cannot_give_away = ["setpriv", "--bounding-set=-chown", "--inh-caps=-all"]
    return str(rng.randint(1, 4)), rng.choice([UNPRIVILEGED] * 4 + [[], cannot_give_away])


def expect_like_two_commands(seed):
    """--init leaves what init and then upgrade do, or touches nothing if either is refused."""
    one, two = f"one-{seed}", f"two-{seed}"
    target, rights = draw_plain_folder(seed, one)
    draw_plain_folder(seed, two)
    adoption = run("init", two, rights=rights)
    upgrade = ["upgrade", two, STEPS, "--to", target]
    expected = adoption if adoption.returncode else run(*upgrade, rights=rights)

    before = change_times(one)
    command = ["upgrade", one, STEPS, "--to", target, "--init"]
    dry_run = run(*command, "--dry-run", rights=rights)
    assert change_times(one) == before, dry_run
    result = run(*command, rights=rights)
    assert dry_run.returncode == result.returncode == expected.returncode, (dry_run, expected)
    assert result.stdout == expected.stdout, (result, expected)

    # A refused upgrade names a file where it is.
    message = expected.stderr.replace(two, one)
    if adoption.returncode == 0:
        message = message.replace("/versions/1/files", "")
    assert result.stderr == message, (result, expected)
    if result.returncode == 0:
        assert describe(one) == describe(two), result
        return "done"
    assert change_times(one) == before, result
    return "init refused" if adoption.returncode else "upgrade refused"


if not IS_ROOT:
    skip("only root can give files to another user")

with enforced_permissions():
    rare = [508, 1666, 1713, 1799, 2014, 2131, 2455]  # Each once showed a wrong forecast.
    outcomes = [expect_like_two_commands(seed) for seed in [*range(400), *rare]]
    counts = [outcomes.count(it) for it in ["done", "init refused", "upgrade refused"]]
    assert min(counts) >= 25, counts

    for draw, count in [(draw_folder, 300), (draw_merge, 200)]:
        codes = [expect_all_or_nothing(draw, seed) for seed in range(count)]
        assert min(codes.count(0), codes.count(5)) >= count / 4, codes
