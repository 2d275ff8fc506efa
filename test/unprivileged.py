#!/usr/bin/env python3
"""Runs the built program as an ordinary user, on folders whose permissions could get in its way.

Only root can set up the cases with another user's files, so anyone else runs just the first part.
"""
import os

from helpers import IS_ROOT, STEPS
from ordinary_user import (
    STRANGER,
    change_times,
    create,
    describe,
    enforced_permissions,
    entry_at,
    expect_version,
    migrate,
    run,
    shell,
)

CASES = []
THEIR_FOLDER = f"mkdir theirs; echo text > theirs/note; chown {STRANGER} theirs"


def case(function):
    CASES.append(function)


def case_for_root(function):
    if IS_ROOT:
        CASES.append(function)


def expect_round_trip(folder, umask=0o022):
    before = describe(f"{folder}/current/")
    migrate("upgrade", folder, STEPS, umask=umask)
    expect_version(folder, 4)
    migrate("rollback", folder, STEPS, "--to", "1", umask=umask)
    expect_version(folder, 1)
    assert describe(f"{folder}/current/") == before, folder


def expect_denial(folder, commands, name, cause=""):
    """Expects an upgrade and its dry run to be refused, and change nothing, after these commands."""
    create(folder)
    migrate("init", folder)
    shell(f"{folder}/current", commands)
    before = describe(folder)
    for options in [[], ["--dry-run"]]:
        migrate("upgrade", folder, STEPS, *options, code=5, words=f"{name}: access is denied{cause}")
        assert describe(folder) == before, folder


@case
def awkward_files_are_carried_under_any_umask():
    for umask in [0o000, 0o077]:
        folder = f"awkward-{umask}"
        create(folder, r"""
            mkdir -p album/2020 shared; echo photo > album/2020/1.png; echo key > secret
            echo odd > "$(printf 'not\377utf8')"; ln -s nowhere dangling; mkfifo pipe
            chmod 440 people.jsonl album/2020/1.png; chmod 555 album/2020 album
            chmod 0 secret; chmod 3770 shared
        """)
        before = describe(folder)
        migrate("init", folder, umask=umask)
        assert describe(f"{folder}/current/") == before
        expect_round_trip(folder, umask)


@case
def files_are_kept_and_set_aside_in_folders_as_read_only_as_their_own():
    create("frozen")
    migrate("init", "frozen")
    os.chmod("frozen/current", 0o555)
    expect_round_trip("frozen")
    migrate("upgrade", "frozen", STEPS, "--to", "3")
    shell("frozen/current", "echo '{\"id\":4}' >> people.jsonl")
    newer = describe("frozen/current/")
    migrate("rollback", "frozen", STEPS, "--to", "1", "--set-aside")
    expect_round_trip("frozen")
    assert describe("frozen/versions/1/set-aside/version-3.1") == newer


@case
def a_version_that_is_read_only_all_the_way_up_is_cleared_away():
    create("sealed")
    migrate("init", "sealed")
    shell("sealed", "chmod -R a-w versions/1")
    expect_round_trip("sealed")


@case
def a_status_needs_no_right_to_write_but_a_dry_run_says_that_the_upgrade_would():
    create("backup")
    migrate("init", "backup")
    shell("backup", "chmod -R a-w .")
    before = describe("backup")
    migrate("status", "backup", STEPS)
    migrate("upgrade", "backup", STEPS, "--dry-run", code=5, words="access is denied")
    migrate("upgrade", "backup", STEPS, code=5, words="access is denied")
    assert describe("backup") == before


@case
def what_cannot_be_read_is_not_taken_to_be_missing():
    expect_denial("closed-records", "chmod 0 people.jsonl", "people.jsonl", ", because you may not")
    expect_denial("closed-folder", "mkdir mine; echo text > mine/note; chmod 0 mine", "mine")


@case
def a_launcher_does_not_adopt_a_folder_that_it_could_not_then_upgrade():
    create("closed-plain", "chmod 0 people.jsonl")
    before = change_times("closed-plain")
    migrate("upgrade", "closed-plain", STEPS, "--init", code=5, words="plain/people.jsonl: access")
    assert change_times("closed-plain") == before


@case
def a_launcher_needs_no_more_rights_to_the_folder_above_than_an_upgrade():
    os.mkdir("above")
    create("above/data")
    migrate("init", "above/data")
    os.chmod("above", 0o100)
    migrate("upgrade", "above/data", STEPS, "--init")


@case
def removing_what_a_killed_init_left_needs_versions_even_with_no_step_to_commit():
    create("parked")
    migrate("init", "parked")
    shell("parked", "ln current/people.jsonl .; chmod 555 versions")
    migrate("upgrade", "parked", STEPS, "--to", "1", "--dry-run", code=5, words="versions: access")


@case_for_root
def a_file_that_only_the_last_step_rewrites_stops_the_first():
    contacts = f"touch contacts.jsonl; chgrp {STRANGER} contacts.jsonl; chmod 640 contacts.jsonl"
    expect_denial("last-step", contacts, "contacts.jsonl", ", because you aren't in its group")


@case_for_root
def a_folder_whose_copy_would_shut_this_user_out_is_refused():
    team = f"mkdir team; echo text > team/note; chown {STRANGER} team; chmod 070 team"
    expect_denial("locked-out", team, "team", ", because its copy would be yours")


@case_for_root
def a_folder_or_a_file_that_could_not_keep_its_group_is_refused():
    expect_denial("other-group", f"mkdir team; chgrp {STRANGER} team; chmod 750 team", "team")
    readers = f"chgrp {STRANGER} people.jsonl; chmod 640 people.jsonl"
    expect_denial("lost-readers", readers, "people.jsonl")


@case_for_root
def a_version_that_could_not_be_removed_afterward_is_refused():
    expect_denial("their-folder", f"{THEIR_FOLDER}; chmod 755 theirs", "theirs")
    sticky = f"chown {STRANGER} theirs/note; chmod 666 theirs/note; chmod 1777 theirs"
    expect_denial("their-sticky-folder", f"{THEIR_FOLDER}; {sticky}", "theirs")


@case_for_root
def a_rewritten_file_becomes_this_users_with_the_same_mode():
    create("teamwork", f"""
        chown {STRANGER} people.jsonl; chmod 660 people.jsonl
        touch contacts.jsonl; chown {STRANGER + 1} contacts.jsonl; chmod 660 contacts.jsonl
        {THEIR_FOLDER}; chmod 1777 theirs; mkdir empty; chown {STRANGER} empty
    """)
    migrate("init", "teamwork")
    assert run("upgrade", "teamwork", STEPS).returncode == 0
    assert sorted(os.listdir("teamwork/versions")) == ["1-spared.1", "3-spared.1", "4"]
    people = entry_at("teamwork/current/people.jsonl")
    assert (people.mode, people.owner, people.group) == ("-rw-rw----", 0, os.getegid())


@case_for_root
def a_run_needs_no_rights_to_what_another_user_wrote_late():
    create("late")
    migrate("init", "late")
    shell("late/versions", "mkdir 1-written-late.1")
    shell("late/versions/1-written-late.1", f"touch note; chmod 600 note; chown {STRANGER} note")
    migrate("upgrade", "late", STEPS)


@case_for_root
def sparing_a_version_needs_the_right_to_rename_it_and_none_to_what_is_in_it():
    create("restored")
    migrate("init", "restored")
    shell("restored/versions", f"mkdir 4; touch 4/note; chmod 700 4; chown {STRANGER} 4; chmod 555 .")
    for options in [[], ["--dry-run"]]:
        migrate("upgrade", "restored", STEPS, "--to", "1", *options, code=5, words="versions: access")
    os.chmod("restored/versions", 0o755)
    assert run("upgrade", "restored", STEPS).returncode == 0
    assert os.listdir("restored/versions/4-spared.1") == ["note"]


@case_for_root
def what_another_users_killed_init_left_is_refused_if_it_cannot_be_built_in():
    for mode in ["755", "1777"]:
        folder = f"half-adopted-{mode}"
        create(folder, f"""
            mkdir -p versions/1; ln -s versions/1/files current.next
            chown {STRANGER} versions; chmod {mode} . versions
        """)
        for options in [[], ["--dry-run"]]:
            migrate("upgrade", folder, STEPS, "--init", *options, code=5, words="versions: access")


@case_for_root
def a_set_group_id_folder_hands_down_a_group_that_this_user_is_not_in():
    create("inherited")
    migrate("init", "inherited")
    shell("inherited", f"chgrp -R {STRANGER} .; chmod -R o= .; chmod g+s versions")
    migrate("upgrade", "inherited", STEPS)
    assert entry_at("inherited/current/contacts.jsonl").group == STRANGER


@case_for_root
def all_that_root_makes_in_a_users_folder_belongs_to_that_user():
    create("sudo", f"chown -R {STRANGER}:{STRANGER} .")
    for arguments in [["init", "sudo"], ["upgrade", "sudo", STEPS]]:
        result = run(*arguments, rights=[])
        assert result.returncode == 0, result
    for path, entry in describe("sudo/versions").items():
        assert (entry.owner, entry.group) == (STRANGER, STRANGER), path


@case_for_root
def a_later_write_to_another_users_open_file_is_spared():
    """The kernel doesn't tell this user whether it's open."""
    create("open", f"chown {STRANGER} people.jsonl; chmod 664 people.jsonl")
    with open("open/people.jsonl", "a") as file:
        result = run("upgrade", "open", STEPS, "--init")
        file.write('{"id":9,"name":"Late"}\n')
    assert result.returncode == 0 and "open/versions/1-spared.1" in result.stderr, result
    assert b"Late" in entry_at("open/versions/1-spared.1/files/people.jsonl").contents

    shell("open/current", f"chown {STRANGER} contacts.jsonl")
    with open("open/current/contacts.jsonl", "a") as file:
        result = run("rollback", "open", STEPS, "--to", "1")
        file.write('{"person":9,"email":"Late"}\n')
    assert result.returncode == 0 and "open/versions/4-spared.1" in result.stderr, result
    assert b"Late" in entry_at("open/versions/4-spared.1/files/contacts.jsonl").contents


@case_for_root
def only_a_spared_versions_links_let_a_file_in_a_public_folder_be_rewritten():
    """Root in a container can't tell whether a file is open either, and so spares each version."""
    cannot_tell = ["setpriv", "--bounding-set=-lease", "--inh-caps=-all"]
    create("public", f"touch contacts.jsonl; chown -R {STRANGER} .; chmod 1777 .")
    for command, *options in [["upgrade", "--init"], ["rollback", "--to", "1"], ["upgrade", "--to", "3"]]:
        result = run(command, "public", STEPS, *options, rights=cannot_tell)
        assert result.returncode == 0, result
    contacts, people = (entry_at(f"public/current/{name}.jsonl") for name in ["contacts", "people"])
    assert (contacts.mode, contacts.owner) == (people.mode, people.owner)
    os.link("public/current/contacts.jsonl", "planted")
    result = run("upgrade", "public", STEPS, rights=cannot_tell)
    assert result.returncode == 5 and "it has a second hard link" in result.stderr, result


with enforced_permissions():
    for each_case in CASES:
        each_case()
