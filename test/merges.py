#!/usr/bin/env python3
"""Merges many newer records by the example's steps, with kills at random moments, and at size."""
import json
import os
import random
import shutil
import subprocess

from helpers import PROGRAM, STEPS, Killer, selected_version


def person(n):
    """Returns a record of version 1. Some have the default's own value, and some no fax number."""
    record = {"id": n, "name": f"Given{n} Family", "mail": f"{n}@example.org"}
    if n % 2:
        record["fax"] = f"555 {n}"
    if n % 3:
        record["language"] = ["en", "fr"][n % 3 - 1]
    return record


def upgraded(people):
    """Returns the files of version 4, worked out without the program."""
    files = {"people.jsonl": [], "contacts.jsonl": []}
    for old in people:
        given, family = old["name"].split()
        language = old.get("language", "en")
        files["people.jsonl"].append(dict(id=old["id"], given=given, family=family, language=language))
        files["contacts.jsonl"].append(dict(person=old["id"], email=old["mail"], verified=False))
    return files


def write(folder, files):
    for name, records in files.items():
        with open(f"{folder}/{name}", "w") as file:
            file.writelines(json.dumps(record) + "\n" for record in records)


def read(folder):
    return {name: list(map(json.loads, lines_of(f"{folder}/{name}"))) for name in os.listdir(folder)}


def lines_of(path):
    with open(path, "rb") as file:
        return file.readlines()


def migrate(*arguments):
    return subprocess.run([PROGRAM, *arguments], check=True, capture_output=True, text=True).stdout


def create(folder, count, changes):
    """Upgrades some people, adds, edits and deletes `changes` each, and returns what's to be merged."""
    people = [person(n) for n in range(count)]
    os.mkdir(folder)
    write(folder, {"people.jsonl": people})
    migrate("init", folder)
    migrate("upgrade", folder, STEPS)

    rng.shuffle(people)
    del people[:changes]
    for record in people[:changes]:
        record["name"] += "-Married"
    people += [{"id": count + n, "name": "New Comer", "mail": "new"} for n in range(changes)]
    rng.shuffle(people)
    write(f"{folder}/current", upgraded(people))
    return people


def merge(folder):
    return ["rollback", folder, STEPS, "--to", "1", "--merge"]


def expect_kept(folder, kept):
    version = selected_version(folder)
    shelf = "kept/2" if version > 2 else "set-aside/kept-2.1"
    assert lines_of(f"{folder}/versions/{version}/{shelf}/people.jsonl") == kept


rng = random.Random(1)
people = create("small", 1_000, 50)
kept = lines_of("small/versions/4/kept/2/people.jsonl")
shutil.copytree("small", "timed", symlinks=True)
killer = Killer(rng, lambda: migrate(*merge("timed")))
for attempt in range(30):
    folder = shutil.copytree("small", f"killed-{attempt}", symlinks=True)
    killer.kill(subprocess.Popen([PROGRAM, *merge(folder)], stdout=subprocess.DEVNULL))
    expect_kept(folder, kept)
    migrate(*merge(folder))
    expect_kept(folder, kept)
    assert read(f"{folder}/current") == {"people.jsonl": people}
    assert os.listdir(f"{folder}/versions/1/set-aside") == ["kept-2.1"]

people = create("large", 100_000, 5_000)
assert "merged: people.jsonl: 5000 added, 5000 changed, 5000 deleted\n" in migrate(*merge("large"))
assert read("large/current") == {"people.jsonl": people}
migrate("upgrade", "large", STEPS)
assert read("large/current") == upgraded(people)
