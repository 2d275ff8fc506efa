#!/usr/bin/env python3
"""Runs the built program with an ordinary user's rights, so that the kernel enforces permissions.

Under root it stays the same user, and gives up every capability. That's also the only way to set
up the cases with another user's files, so anyone else runs just the first part.
"""
import errno
import os
import random
import re
import shutil
import stat
import subprocess

from helpers import EXAMPLE, IS_ROOT, PROGRAM, STEPS, set_acl, skip

UNPRIVILEGED = ["setpriv", "--bounding-set=-all", "--inh-caps=-all"] if IS_ROOT else []
STRANGER = 54321  # a user and a group that only own files


def are_permissions_enforced():
    os.close(os.open("closed", os.O_CREAT, 0))
    if IS_ROOT and not shutil.which("setpriv"):
        return False
    return subprocess.run([*UNPRIVILEGED, "test", "!", "-r", "closed"]).returncode == 0


def run(*arguments, umask=0o022, rights=UNPRIVILEGED):
    command = [*rights, PROGRAM, *arguments]
    return subprocess.run(command, capture_output=True, text=True, umask=umask)


def migrate(*arguments, code=0, words="", umask=0o022):
    result = run(*arguments, umask=umask)
    assert result.returncode == code and words in result.stderr, result
    assert len(result.stderr.splitlines()) == (0 if code == 0 else 1), result


def shell(folder, commands):
    subprocess.run(["sh", "-ec", commands], cwd=folder, check=True)


def create(folder, commands=""):
    os.mkdir(folder)
    shutil.copyfile(f"{EXAMPLE}/data/people.jsonl", f"{folder}/people.jsonl")
    shell(folder, commands)


def describe(path):
    """Returns the permissions and contents of a file, or of a folder and all that's in it."""
    info = os.lstat(path)
    contents = None
    if stat.S_ISLNK(info.st_mode):
        contents = os.readlink(path)
    elif stat.S_ISDIR(info.st_mode) and info.st_mode & 0o400:
        contents = {name: describe(f"{path}/{name}") for name in os.listdir(path)}
    elif stat.S_ISREG(info.st_mode) and info.st_mode & 0o400:
        with open(path, "rb") as file:
            contents = file.read()
    return (stat.filemode(info.st_mode), info.st_uid, info.st_gid, info.st_size > 0, contents)


def expect_version(folder, version):
    assert os.readlink(f"{folder}/current") == f"versions/{version}/files"
    assert sorted(os.listdir(folder)) == ["current", "versions"]
    assert os.listdir(f"{folder}/versions") == [str(version)]


def expect_round_trip(folder, umask=0o022):
    before = describe(f"{folder}/current/")
    migrate("upgrade", folder, STEPS, umask=umask)
    expect_version(folder, 4)
    migrate("rollback", folder, STEPS, "--to", "1", umask=umask)
    expect_version(folder, 1)
    assert describe(f"{folder}/current/") == before, folder


def expect_denial(folder, commands, name, cause=""):
    """Expects an upgrade and its dry run to be refused, and change nothing, after these commands."""
    create(folder)
    migrate("init", folder)
    shell(f"{folder}/current", commands)
    before = describe(folder)
    for options in [[], ["--dry-run"]]:
        migrate("upgrade", folder, STEPS, *options, code=5, words=f"{name}: access is denied{cause}")
        assert describe(folder) == before, folder


def with_own_files():
    for umask in [0o000, 0o077]:
        folder = f"awkward-{umask}"
        create(folder, r"""
            mkdir -p album/2020 shared; echo photo > album/2020/1.png; echo key > secret
            echo odd > "$(printf 'not\377utf8')"; ln -s nowhere dangling; mkfifo pipe
            chmod 440 people.jsonl album/2020/1.png; chmod 555 album/2020 album
            chmod 0 secret; chmod 3770 shared
        """)
        before = describe(folder)
        migrate("init", folder, umask=umask)
        assert describe(f"{folder}/current/") == before
        expect_round_trip(folder, umask)

    # Kept and set-aside files go in folders that are as read-only as the one that they came from.
    create("frozen")
    migrate("init", "frozen")
    os.chmod("frozen/current", 0o555)
    expect_round_trip("frozen")
    migrate("upgrade", "frozen", STEPS, "--to", "3")
    shell("frozen/current", "echo '{\"id\":4}' >> people.jsonl")
    newer = describe("frozen/current/")
    migrate("rollback", "frozen", STEPS, "--to", "1", "--set-aside")
    expect_round_trip("frozen")
    assert describe("frozen/versions/1/set-aside/version-3.1") == newer

    # A version that's read-only all the way up can still be cleared away.
    create("sealed")
    migrate("init", "sealed")
    shell("sealed", "chmod -R a-w versions/1")
    expect_round_trip("sealed")

    # A status needs no right to write, but a dry run says that the upgrade would.
    create("backup")
    migrate("init", "backup")
    shell("backup", "chmod -R a-w .")
    before = describe("backup")
    migrate("status", "backup", STEPS)
    migrate("upgrade", "backup", STEPS, "--dry-run", code=5, words="access is denied")
    migrate("upgrade", "backup", STEPS, code=5, words="access is denied")
    assert describe("backup") == before

    # What can't be read isn't taken to be missing.
    expect_denial("closed-records", "chmod 0 people.jsonl", "people.jsonl", ", because you may not")
    expect_denial("closed-folder", "mkdir mine; echo text > mine/note; chmod 0 mine", "mine")

    # init could adopt this folder, but --init doesn't, since it couldn't then be upgraded.
    create("closed-plain", "chmod 0 people.jsonl")
    before = change_times("closed-plain")
    migrate("upgrade", "closed-plain", STEPS, "--init", code=5, words="plain/people.jsonl: access")
    assert change_times("closed-plain") == before

    # --init needs no more rights to the folder above than an upgrade does.
    os.mkdir("above")
    create("above/data")
    migrate("init", "above/data")
    os.chmod("above", 0o100)
    migrate("upgrade", "above/data", STEPS, "--init")

    # What a killed init left is removed by way of versions, even by a run with no step to commit.
    create("parked")
    migrate("init", "parked")
    shell("parked", "ln current/people.jsonl .; chmod 555 versions")
    migrate("upgrade", "parked", STEPS, "--to", "1", "--dry-run", code=5, words="versions: access")


def with_other_users_files():
    # Only the last step rewrites this file.
    contacts = f"touch contacts.jsonl; chgrp {STRANGER} contacts.jsonl; chmod 640 contacts.jsonl"
    expect_denial("last-step", contacts, "contacts.jsonl", ", because you aren't in its group")

    # As this user's own, the folder would have no rights for them.
    team = f"mkdir team; echo text > team/note; chown {STRANGER} team; chmod 070 team"
    expect_denial("locked-out", team, "team", ", because its copy would be yours")

    expect_denial("other-group", f"mkdir team; chgrp {STRANGER} team; chmod 750 team", "team")

    # The rewritten file couldn't keep its group, whose members could then no longer read it.
    readers = f"chgrp {STRANGER} people.jsonl; chmod 640 people.jsonl"
    expect_denial("lost-readers", readers, "people.jsonl")

    # The old version couldn't be removed afterward, and that would stop every later run.
    theirs = f"mkdir theirs; echo text > theirs/note; chown {STRANGER} theirs"
    expect_denial("their-folder", f"{theirs}; chmod 755 theirs", "theirs")
    sticky = f"chown {STRANGER} theirs/note; chmod 666 theirs/note; chmod 1777 theirs"
    expect_denial("their-sticky-folder", f"{theirs}; {sticky}", "theirs")

    # A user can't give a file away, so one that's rewritten becomes theirs, with the same mode.
    create("teamwork", f"""
        chown {STRANGER} people.jsonl; chmod 660 people.jsonl
        touch contacts.jsonl; chown {STRANGER + 1} contacts.jsonl; chmod 660 contacts.jsonl
        {theirs}; chmod 1777 theirs; mkdir empty; chown {STRANGER} empty
    """)
    migrate("init", "teamwork")
    assert run("upgrade", "teamwork", STEPS).returncode == 0
    assert sorted(os.listdir("teamwork/versions")) == ["1-spared.1", "3-spared.1", "4"]
    assert describe("teamwork/current/people.jsonl")[:3] == ("-rw-rw----", 0, os.getegid())

    # A run needs no rights to what another user wrote late.
    create("late")
    migrate("init", "late")
    shell("late/versions", "mkdir 1-written-late.1")
    shell("late/versions/1-written-late.1", f"touch note; chmod 600 note; chown {STRANGER} note")
    migrate("upgrade", "late", STEPS)

    # Nor to what's in a version that it spares, though it does to rename it.
    create("restored")
    migrate("init", "restored")
    shell("restored/versions", f"mkdir 4; touch 4/note; chmod 700 4; chown {STRANGER} 4; chmod 555 .")
    for options in [[], ["--dry-run"]]:
        migrate("upgrade", "restored", STEPS, "--to", "1", *options, code=5, words="versions: access")
    os.chmod("restored/versions", 0o755)
    assert run("upgrade", "restored", STEPS).returncode == 0
    assert os.listdir("restored/versions/4-spared.1") == ["note"]

    # Another user's init was killed, and this user couldn't build in what it left.
    for mode in ["755", "1777"]:
        folder = f"half-adopted-{mode}"
        create(folder, f"""
            mkdir -p versions/1; ln -s versions/1/files current.next
            chown {STRANGER} versions; chmod {mode} . versions
        """)
        for options in [[], ["--dry-run"]]:
            migrate("upgrade", folder, STEPS, "--init", *options, code=5, words="versions: access")

    # A set-group-ID folder hands its group down, so this user needn't be in it.
    create("inherited")
    migrate("init", "inherited")
    shell("inherited", f"chgrp -R {STRANGER} .; chmod -R o= .; chmod g+s versions")
    migrate("upgrade", "inherited", STEPS)
    assert describe("inherited/current/contacts.jsonl")[2] == STRANGER

    # If root does use its rights on a user's folder, all that it makes belongs to that user.
    create("sudo", f"chown -R {STRANGER}:{STRANGER} .")
    for arguments in [["init", "sudo"], ["upgrade", "sudo", STEPS]]:
        subprocess.run([PROGRAM, *arguments], check=True, stdout=subprocess.DEVNULL)
    for parent, folders, files in os.walk("sudo/versions"):
        for name in [".", *folders, *files]:
            assert describe(f"{parent}/{name}")[1:3] == (STRANGER, STRANGER), (parent, name)


def with_other_users_open_files():
    """The kernel doesn't say whether they're open, so a later write has to be spared."""
    create("open", f"chown {STRANGER} people.jsonl; chmod 664 people.jsonl")
    with open("open/people.jsonl", "a") as file:
        result = run("upgrade", "open", STEPS, "--init")
        file.write('{"id":9,"name":"Late"}\n')
    assert result.returncode == 0 and "open/versions/1-spared.1" in result.stderr, result
    assert b"Late" in describe("open/versions/1-spared.1/files/people.jsonl")[4]

    shell("open/current", f"chown {STRANGER} contacts.jsonl")
    with open("open/current/contacts.jsonl", "a") as file:
        result = run("rollback", "open", STEPS, "--to", "1")
        file.write('{"person":9,"email":"Late"}\n')
    assert result.returncode == 0 and "open/versions/4-spared.1" in result.stderr, result
    assert b"Late" in describe("open/versions/4-spared.1/files/contacts.jsonl")[4]

    # Root in a container can't tell either. In a folder like /tmp, the spared versions' links to a
    # file don't keep a later step or run from rewriting it, though any other link does.
    cannot_tell = ["setpriv", "--bounding-set=-lease", "--inh-caps=-all"]
    create("public", f"touch contacts.jsonl; chown -R {STRANGER} .; chmod 1777 .")
    for arguments in [["upgrade", "--init"], ["rollback", "--to", "1"], ["upgrade", "--to", "3"]]:
        result = run(arguments[0], "public", STEPS, *arguments[1:], rights=cannot_tell)
        assert result.returncode == 0, result
    assert describe("public/current/contacts.jsonl")[:2] == describe("public/current/people.jsonl")[:2]
    os.link("public/current/contacts.jsonl", "planted")
    result = run("upgrade", "public", STEPS, rights=cannot_tell)
    assert result.returncode == 5 and "it has a second hard link" in result.stderr, result


def paths_in(folder):
    below = [f"{at}/{name}" for at, folders, files in os.walk(folder) for name in folders + files]
    return [folder, *sorted(below)]


def draw_folder(rng, folder):
    """Makes a folder, which an interrupted run may have left, and returns a command for it."""
    create(folder, "mkdir -p album/2020 empty; echo photo > album/2020/1.png; ln -s album latest")
    if rng.random() < 0.5:
        shell(folder, "touch contacts.jsonl; chmod 600 contacts.jsonl")
    version, target = rng.randint(0, 4), rng.randint(1, 4)
    if version == 0:
        return ["init", folder]

    migrate("init", folder)
    migrate("upgrade", folder, STEPS, "--to", str(version))
    if rng.random() < 0.3:
        shell(folder, f"cp -al versions/{version} versions/5; ln -s versions/5/files current.next")
    if rng.random() < 0.2:
        shell(folder, f"cp -a versions/{version} versions/1-written-late.1")
    if version == 1 and rng.random() < 0.3:
        shell(folder, "cp -al current/* .")
    if target >= version:
        return ["upgrade", folder, STEPS, "--to", str(target)]
    if rng.random() < 0.5:
        shell(folder, "echo torn >> current/people.jsonl")
    return ["rollback", folder, STEPS, "--to", str(target), "--set-aside"]


def draw_merge(rng, folder):
    """Makes a folder that has kept files and newer records, and returns a merge for it."""
    create(folder)
    migrate("init", folder)
    for _ in range(rng.randint(0, 1)):  # so that it may have set-aside files already
        migrate("upgrade", folder, STEPS)
        shell(folder, "echo '{\"id\":4,\"language\":\"en\"}' >> current/people.jsonl")
        migrate("rollback", folder, STEPS, "--to", "2", "--merge")
    migrate("upgrade", folder, STEPS, "--to", str(rng.randint(3, 4)))
    shell(folder, rng.choice(["sed -i 3d", "echo torn >>"]) + " current/people.jsonl")
    return ["rollback", folder, STEPS, "--to", str(rng.randint(1, 2)), "--merge", "--set-aside"]


def draw_permissions(rng, path):
    os.lchown(path, rng.choice([0, STRANGER]), rng.choice([os.getegid(), os.getegid(), STRANGER]))
    if os.path.islink(path):
        return
    is_folder = os.path.isdir(path)
    rights = [7, 7, 7, 7, 7, 7, 5, 5, 6, 3, 0] if is_folder else [6, 6, 6, 7, 4, 4, 2, 0]
    owner, group, other, named = rng.choices(rights, k=4)
    os.chmod(path, rng.choice([0, 0, 0, 1, 1, 2, 4]) << 9 | owner << 6 | group << 3 | other)
    if rng.random() < 0.15:
        kind = rng.choice(["access", "default"]) if is_folder else "access"
        try:
            set_acl(path, kind, owner=owner, users={0: named}, group=group, mask=7, others=other)
        except OSError as error:
            assert error.errno == errno.EOPNOTSUPP, error


def change_times(folder):
    return {path: os.lstat(path).st_ctime_ns for path in paths_in(folder)}


def readable_files(folder):
    home = f"{folder}/current" if os.path.islink(f"{folder}/current") else folder
    return {
        name
        for name in ["people.jsonl", "album/2020/1.png"]
        if subprocess.run([*UNPRIVILEGED, "test", "-r", f"{home}/{name}"]).returncode == 0
    }


def open_other_users_records(folder):
    paths = [f"{folder}/current/{name}" for name in ["people.jsonl", "contacts.jsonl"]]
    return [open(it, "a") for it in paths if os.path.exists(it) and os.stat(it).st_uid == STRANGER]


def expect_to_be_spared(theirs, result):
    """Expects these open files to be there still, and removes the folders that were spared for them."""
    assert all(os.fstat(file.fileno()).st_nlink > 0 for file in theirs), result
    for name, spared in re.findall(r"whether (\S+) is open .* spared as (\S+)", result.stderr):
        info = os.stat(f"{spared}/files/{name}")
        assert any(os.path.samestat(info, os.fstat(file.fileno())) for file in theirs), result
        shutil.rmtree(spared)


def expect_all_or_nothing(draw, seed):
    """Whatever the permissions, a run finishes or touches nothing, and its dry run says which."""
    rng, folder = random.Random(seed), f"{draw.__name__}-{seed}"
    command = draw(rng, folder)
    for path in rng.sample(paths_in(folder), rng.randint(1, 3)):
        draw_permissions(rng, path)

    before, readable = change_times(folder), readable_files(folder)
    theirs = open_other_users_records(folder)
    dry_run = run(*command, "--dry-run") if command[0] != "init" else None
    assert change_times(folder) == before, dry_run
    result = run(*command)
    assert dry_run is None or dry_run.returncode == result.returncode, (dry_run, result)
    if result.returncode == 0:
        shutil.rmtree(f"{folder}/versions/1-written-late.1", ignore_errors=True)
        expect_to_be_spared(theirs, result)
        expect_version(folder, command[4] if dry_run else 1)
        assert readable_files(folder) >= readable, result
        migrate("status", folder, STEPS)
    else:
        assert result.returncode == 5 and change_times(folder) == before, result
        assert re.fullmatch(f"migrate: {folder}.*: access is denied.*\n", result.stderr), result
    for file in theirs:
        file.close()
    return result.returncode


def draw_plain_folder(seed, folder):
    """Makes a folder with no marker, and returns a version for it and the rights to run with."""
    rng = random.Random(seed)
    create(folder, "mkdir -p album/2020 empty; echo photo > album/2020/1.png; ln -s album latest")
    if rng.random() < 0.5:
        shell(folder, "touch contacts.jsonl; chmod 600 contacts.jsonl")
    if rng.random() < 0.2:
        shell(folder, "ln people.jsonl album/twin")
    if rng.random() < 0.3:
        shell(folder, "chmod 1777 .")
    if rng.random() < 0.2:  # as a killed init leaves it
        shell(folder, "mkdir -p versions/1/files; ln people.jsonl versions/1/files")
        shell(folder, "ln -s versions/1/files current.next")

    paths = rng.sample(paths_in(folder), rng.randint(0, 2))
    for path in paths + rng.sample([folder, f"{folder}/people.jsonl"], rng.randint(0, 2)):
        draw_permissions(rng, path)
    cannot_give_away = ["setpriv", "--bounding-set=-chown", "--inh-caps=-all"]
    return str(rng.randint(1, 4)), rng.choice([UNPRIVILEGED] * 4 + [[], cannot_give_away])


def full_description(folder):
    """Returns all that `describe` does, for any mode, with the extended attributes."""
    found = {}
    for path in paths_in(folder):
        info = os.lstat(path)
        names = os.listxattr(path, follow_symlinks=False)
        attributes = {name: os.getxattr(path, name) for name in names}
        contents = os.readlink(path) if os.path.islink(path) else None
        if stat.S_ISREG(info.st_mode):
            with open(path, "rb") as file:
                contents = file.read()
        details = (info.st_mode, info.st_uid, info.st_gid, info.st_nlink, attributes, contents)
        found[path.removeprefix(folder)] = details
    return found


def expect_like_two_commands(seed):
    """--init leaves what init and then upgrade do, or touches nothing if either is refused."""
    one, two = f"one-{seed}", f"two-{seed}"
    target, rights = draw_plain_folder(seed, one)
    draw_plain_folder(seed, two)
    adoption = run("init", two, rights=rights)
    upgrade = ["upgrade", two, STEPS, "--to", target]
    expected = adoption if adoption.returncode else run(*upgrade, rights=rights)

    before = change_times(one)
    command = ["upgrade", one, STEPS, "--to", target, "--init"]
    dry_run = run(*command, "--dry-run", rights=rights)
    assert change_times(one) == before, dry_run
    result = run(*command, rights=rights)
    assert dry_run.returncode == result.returncode == expected.returncode, (dry_run, expected)
    assert result.stdout == expected.stdout, (result, expected)

    # A refused upgrade names a file where it is.
    message = expected.stderr.replace(two, one)
    if adoption.returncode == 0:
        message = message.replace("/versions/1/files", "")
    assert result.stderr == message, (result, expected)
    if result.returncode == 0:
        assert full_description(one) == full_description(two), result
        return "done"
    assert change_times(one) == before, result
    return "init refused" if adoption.returncode else "upgrade refused"


def with_drawn_permissions():
    rare = [508, 1666, 1713, 1799, 2014, 2131, 2455]  # Each once showed a wrong forecast.
    outcomes = [expect_like_two_commands(seed) for seed in [*range(400), *rare]]
    counts = [outcomes.count(it) for it in ["done", "init refused", "upgrade refused"]]
    assert min(counts) >= 25, counts

    for draw, count in [(draw_folder, 300), (draw_merge, 200)]:
        codes = [expect_all_or_nothing(draw, seed) for seed in range(count)]
        assert min(codes.count(0), codes.count(5)) >= count / 4, codes


if not are_permissions_enforced():
    skip("root's capabilities can't be given up here")

try:
    with_own_files()
    if IS_ROOT:
        with_other_users_files()
        with_other_users_open_files()
        with_drawn_permissions()
finally:
    shell(".", "chmod -R u+rwX .")  # so that the folder can be removed
