#!/usr/bin/env python3
"""Runs a launcher's `upgrade --init` for real: killed, several at once, and on a large folder.

Each time, it has to end with what `init` and then `upgrade` make of the same files.
"""
import fcntl
import json
import os
import random
import signal
import subprocess
import time

from helpers import PROGRAM, STEPS, Killer


def create(folder, count):
    os.makedirs(f"{folder}/photos")
    for n in range(20):
        with open(f"{folder}/photos/{n}.png", "w") as photo:
            photo.write(f"picture {n}")
    with open(f"{folder}/people.jsonl", "w") as file:
        for n in range(count):
            person = {"id": n, "name": f"Given{n} Family", "mail": f"{n}@example.org", "fax": n}
            file.write(json.dumps(person) + "\n")


def create_reference(folder, count):
    create(folder, count)
    for arguments in [["init", folder], ["upgrade", folder, STEPS]]:
        subprocess.run([PROGRAM, *arguments], check=True, stdout=subprocess.DEVNULL)


def launch(folder, wait="1m"):
    command = [PROGRAM, "upgrade", folder, STEPS, "--init", "--wait", wait]
    return subprocess.Popen(command, stdout=subprocess.PIPE, text=True)


def finish(process):
    output, _ = process.communicate()
    assert process.returncode == 0, output
    return output


def open_window(folder):
    """Takes the application's shared lock, which lasts until the result is closed."""
    window = os.open(folder, os.O_RDONLY)
    fcntl.flock(window, fcntl.LOCK_SH)
    return window


def expect_same(folder, reference):
    subprocess.run(["diff", "-rq", "--no-dereference", folder, reference], check=True)


SMALL, LARGE = 200, 100_000
create_reference("small", SMALL)
create("timed", SMALL)
killer = Killer(random.Random(1), lambda: finish(launch("timed")))
for attempt in range(30):
    folder = f"killed-{attempt}"
    create(folder, SMALL)
    killer.kill(launch(folder))
    finish(launch(folder))
    expect_same(folder, "small")

# Whichever launcher gets the lock first does all the work.
create("crowded", SMALL)
outputs = [finish(process) for process in [launch("crowded") for _ in range(5)]]
assert outputs.count("at version 4 of 4, up to date\n") == 4, outputs
expect_same("crowded", "small")

# Each launcher opens a window once it's done, which doesn't keep out those that are still waiting.
create("windows", SMALL)
first = open_window("windows")
waiting = [launch("windows") for _ in range(5)]
time.sleep(0.5)
assert all(process.poll() is None for process in waiting) and not os.path.lexists("windows/current")
for process in waiting:
    process.send_signal(signal.SIGSTOP)
    os.waitpid(process.pid, os.WUNTRACED)
try:
    os.close(first)
    finish(launch("windows"))
    open_window("windows")
finally:
    for process in waiting:
        process.send_signal(signal.SIGCONT)
for process in waiting + [launch("windows", wait="0s") for _ in range(5)]:
    assert finish(process) == "at version 4 of 4, up to date\n"
expect_same("windows", "small")

create_reference("large", LARGE)
create("launched", LARGE)
finish(launch("launched"))
expect_same("launched", "large")
