#!/usr/bin/env python3
"""Kills real upgrades and rollbacks at random moments, and then takes a large folder both ways."""
import json
import os
import random
import subprocess

from helpers import PROGRAM, STEPS, Killer, selected_version


def files_at(version, count):
    """Returns the records that the example's steps should give, worked out without the program."""
    people, contacts = [], []
    for n in range(count):
        person = {"id": n, "tags": [n, None]}
        if version == 1:
            person.update(name=f"Given{n} de Family", mail=f"{n}@example.org")
        else:
            person.update(given=f"Given{n}", family="de Family")
        if version in (2, 3):
            person["email"] = f"{n}@example.org"
        person.update({"fax": n} if version <= 2 else {"language": "en"})
        people.append(person)
        contacts.append({"person": n, "email": f"{n}@example.org", "verified": False})
    return {"people.jsonl": people, **({"contacts.jsonl": contacts} if version == 4 else {})}


def create(folder, count):
    os.mkdir(folder)
    with open(f"{folder}/people.jsonl", "w") as file:
        file.writelines(json.dumps(person) + "\n" for person in files_at(1, count)["people.jsonl"])
    subprocess.run([PROGRAM, "init", folder], check=True, stdout=subprocess.DEVNULL)


def whole_version(folder, count):
    """Checks that the files are those of the marker's version, and returns that version."""
    version = selected_version(folder)
    found = {}
    for name in os.listdir(f"{folder}/current"):
        with open(f"{folder}/current/{name}") as file:
            found[name] = [json.loads(line) for line in file]
    assert found == files_at(version, count), f"the files aren't those of version {version}"
    return version


def start(folder, target):
    command = "upgrade" if target == 4 else "rollback"
    arguments = [PROGRAM, command, folder, STEPS, "--to", str(target)]
    return subprocess.Popen(arguments, stdout=subprocess.DEVNULL)


def finish(folder, count, target):
    assert start(folder, target).wait() == 0
    assert whole_version(folder, count) == target
    assert os.listdir(f"{folder}/versions") == [str(target)]


SMALL, LARGE = 1_000, 200_000
create("small", SMALL)
killer = Killer(random.Random(1), lambda: finish("small", SMALL, 4))
for target in [1, 4] * 20:
    killer.kill(start("small", target))
    version = whole_version("small", SMALL)
    status = subprocess.run([PROGRAM, "status", "small", STEPS], check=True, capture_output=True)
    assert status.stdout.startswith(f"at version {version} of 4".encode())
    assert status.stdout.count(b"remains: ") == 4 - version
    finish("small", SMALL, target)

create("large", LARGE)
finish("large", LARGE, 4)
finish("large", LARGE, 1)
