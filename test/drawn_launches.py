#!/usr/bin/env python3
"""Compares `upgrade --init` with `init` and then `upgrade`, on drawn owners, modes and ACLs."""
import random

from helpers import IS_ROOT, STEPS, skip
from ordinary_user import (
    UNPRIVILEGED,
    change_times,
    create,
    describe,
    draw_permissions,
    enforced_permissions,
    paths_in,
    run,
    shell,
)


def draw_plain_folder(seed, folder):
    """Makes a folder with no marker, and returns a version for it and the rights to run with."""
    rng = random.Random(seed)
    create(folder, "mkdir -p album/2020 empty; echo photo > album/2020/1.png; ln -s album latest")
    if rng.random() < 0.5:
        shell(folder, "touch contacts.jsonl; chmod 600 contacts.jsonl")
    if rng.random() < 0.2:
        shell(folder, "ln people.jsonl album/twin")
    if rng.random() < 0.3:
        shell(folder, "chmod 1777 .")
    if rng.random() < 0.2:  # as a killed init leaves it
        shell(folder, "mkdir -p versions/1/files; ln people.jsonl versions/1/files")
        shell(folder, "ln -s versions/1/files current.next")

    paths = rng.sample(paths_in(folder), rng.randint(0, 2))
    for path in paths + rng.sample([folder, f"{folder}/people.jsonl"], rng.randint(0, 2)):
        draw_permissions(rng, path)
    cannot_give_away = ["setpriv", "--bounding-set=-chown", "--inh-caps=-all"]
    return str(rng.randint(1, 4)), rng.choice([UNPRIVILEGED] * 4 + [[], cannot_give_away])


def expect_like_two_commands(seed):
    """--init leaves what init and then upgrade do, or touches nothing if either is refused."""
    one, two = f"one-{seed}", f"two-{seed}"
    target, rights = draw_plain_folder(seed, one)
    draw_plain_folder(seed, two)
    adoption = run("init", two, rights=rights)
    upgrade = ["upgrade", two, STEPS, "--to", target]
    expected = adoption if adoption.returncode else run(*upgrade, rights=rights)

    before = change_times(one)
    command = ["upgrade", one, STEPS, "--to", target, "--init"]
    dry_run = run(*command, "--dry-run", rights=rights)
    assert change_times(one) == before, dry_run
    result = run(*command, rights=rights)
    assert dry_run.returncode == result.returncode == expected.returncode, (dry_run, expected)
    assert result.stdout == expected.stdout, (result, expected)

    # A refused upgrade names a file where it is.
    message = expected.stderr.replace(two, one)
    if adoption.returncode == 0:
        message = message.replace("/versions/1/files", "")
    assert result.stderr == message, (result, expected)
    if result.returncode == 0:
        assert describe(one) == describe(two), result
        return "done"
    assert change_times(one) == before, result
    return "init refused" if adoption.returncode else "upgrade refused"


if not IS_ROOT:
    skip("only root can give files to another user")

with enforced_permissions():
    rare = [508, 1666, 1713, 1799, 2014, 2131, 2455]  # Each once showed a wrong forecast.
    outcomes = [expect_like_two_commands(seed) for seed in [*range(400), *rare]]
    counts = [outcomes.count(it) for it in ["done", "init refused", "upgrade refused"]]
    assert min(counts) >= 25, counts
