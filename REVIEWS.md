# Reviews

## 2027-01-07, of 7ca3905

Five bugs, each seen in the built program. STEPS is example/steps.json, and `d` starts as a copy of
example/data, unless it says otherwise. An "ordinary user" is root under
`setpriv --bounding-set=-all --inh-caps=-all`, as in test/unprivileged.py.

### What I tried

- Odd records: a byte-order mark, CR LF, half a surrogate pair, huge numbers and 5,000 levels of nesting.
- Records, kept files and a history cut short. A link, a pipe or a folder as a record file. Steps from a pipe.
- A missing folder, a file as the folder, folders inside a data folder, and writers that ignore the lock.
- About 21,000 drawn steps of up to seven changes over three files, each upgraded, written to and merged
  back. Ten panicked (bug 3). Each merge that said it lost nothing upgraded to the same records again.
- 300 rounds of `upgrade --init` and a merge, with two kills at random moments in each. All ended as an
  uninterrupted run does.
- Size: 100,000 files took 13 s, 300 steps 6 s, and a merge of 300,000 lines, half of them torn, 4 s.
  Folders nested 1,200 deep weren't adopted in two minutes, but no real user has those.

### Bugs, worst first

**1. An ordinary user's run loses what's written to another user's open record file.**

    chown 54321:0 d/people.jsonl; chmod 664 d/people.jsonl    # the user is in group 0
    exec 7>>d/people.jsonl                                    # an application that ignores the lock
    migrate upgrade d STEPS --init 7>&-                       # as an ordinary user
    echo '{"id":9,"name":"Late"}' >&7

- Right: exit 4, with no step applied. NOTES.md says that a commit is refused if an application has a
  record file open for writing, and it is refused if the file is the user's own. The file was open before
  the run began, so README.md's limit on the last look doesn't excuse it.
- Seen: it commits up to version 4, and exits 0 with no warning. Record 9 is then nowhere in `d`, and
  there's no written-late folder. A plain `upgrade` and a `rollback` lose it too.

**2. A data folder's own version is adopted again, which breaks the data folder.**

    migrate upgrade d STEPS --init
    migrate upgrade d/current/.. STEPS --init

A launcher that takes the parent of the application's folder, `d/current`, would give that path. It leads to
`d/versions/4`.

- Right: refuse and change nothing, as for `d/current`. These files already have a version (rules 1 and 15).
- Seen: it prints `at version 1 of 4`, warns that the record files don't exist, commits three steps and exits 0.
  `d/current` then leads nowhere, and `status d` and `upgrade d --init` exit 5. The records are in
  `d/versions/4/versions/4/files/files`, and have to be put back by hand.
  `upgrade d/versions STEPS --init` and `init d/versions/4` break `d` too.

**3. A merge panics on a step that moves a field, moves another by it, and then drops it.**

`d/people.jsonl` is `{"id":1,"email":"a@x"}`, `d/phones.jsonl` is `{"email":"b@x","phone":"555"}`, and STEPS is:

    {"steps": [{"version": 2, "about": "contacts", "keys": {"people.jsonl": "id"}, "changes": [
      {"op": "move", "file": "people.jsonl", "fields": ["email"], "key": "id", "to_file": "contacts.jsonl"},
      {"op": "move", "file": "phones.jsonl", "fields": ["phone"], "key": "email", "to_file": "contacts.jsonl"},
      {"op": "drop", "file": "contacts.jsonl", "field": "email"}]}]}

Run `upgrade d STEPS --init`, add the line `{"id":2}` to `d/current/people.jsonl`, and run
`rollback d STEPS --to 1 --merge`.

- Right: version 1, with both original records and `{"id":2}`. Upgrading those gives today's records, so
  README.md has no ground to refuse the merge.
- Seen: `stopped: MissingKey at src/memories.stet:91`, and exit 101, with `--dry-run` or `--set-aside` too.
  The folder stays at version 2, and the user can only go back without the new record.

**4. A move's readers can stop an upgrade halfway, though its trial and its dry run passed.**

people.jsonl has owner 54321, group 0 and mode 660. contacts.jsonl holds `{"person":9}`, has owner 0 and group 0,
and has the ACL `u::rw-,u:54321:rw-,g::rw-,m::rw-,o::---`. An ordinary user runs `upgrade d STEPS --init`.

- Right: finish, or else refuse before changing anything, with a dry run that agrees (rules 6 and 10).
  Nobody touched the permissions during the run.
- Seen: the dry run exits 0. The real run tries all three steps, commits versions 2 and 3, and exits 1 with
  `step 4 (keep contacts apart) would move values from people.jsonl to contacts.jsonl, where others might read them`.
  The folder is left at version 3, between two releases.

**5. Two wrong forecasts after a killed `init`.** The last session reported both, and neither loses data. Each
starts with `ln -s versions/1/files d/current.next; mkdir d/versions`, as a kill leaves it, and then odd permissions.

- Link people.jsonl into `d/versions/1/files`, and give `d` mode 1777 and `d/versions` mode 600. For an ordinary
  user, `init` and then `upgrade` succeed, so `upgrade --init` should. It exits 5, with `it has a second hard link`.
- Give `d` mode 750, and `d/versions` mode 755 and the owner and group 54321. For a root without CAP_CHOWN,
  `upgrade --init` exits 5 with `d: access is denied`, so its dry run should too. That exits 0.

### For the owner to decide

These look deliberate, and README.md or NOTES.md gives most of them. I saw each, and each could hurt a user.

1. **A rollback can make private values public.** With contacts.jsonl at 600 and people.jsonl at 644,
   `rollback --to 3` puts the addresses in the 644 file without a word. Should it check readers, as an upgrade does?
2. **Kept files don't follow a later `chmod`.** After `chmod 600 current/people.jsonl`, the copy in `kept/2`
   is still 644, with the dropped fax numbers. Should README.md warn of that?
3. **Records beside `current` are ignored in silence.** The release from before this program, or a save just
   after a killed adoption, writes `d/people.jsonl`. `upgrade --init` and `status` then say `up to date`, and the
   application never sees those records. Should they mention the file?
4. **A merge gives a reused key the old record's values.** Bob, who took over id 1, got Ada's fax number, and
   the run only said `1 changed`. Should it list the records that changed and got a kept value?
5. **The launcher's command fails while the application is running.** With the advised shared lock held,
   `upgrade --init` on an up-to-date folder waits and exits 4, so a second window can't start. Should it pass?
6. **A steps file inside a plain folder works just once.** It's moved behind `current`, so the same command
   then exits 2, and couldn't resume after a kill either. Should `--init` refuse it?
7. **Adoption breaks an absolute link that comes back in through an outside link,** and exits 0. Should it
   warn of absolute links that it can't follow?
8. **A dry run with `--init` passes for a missing folder that can't be made.** Below a read-only folder it
   exits 0, and the real run exits 5. May the program look at the folder above?

## 2027-01-07, again, of 20559c5

Three more bugs, each seen in the built program. None loses a record. The code hasn't changed since the review
above, so I didn't try its findings again. STEPS, `d` and an "ordinary user" are as they are there.

### What I tried

- About 14,000 runs of `upgrade --init` and of a merge, by an ordinary user on tmpfs, each with SIGKILL or EIO
  at one file system call (`strace -e inject`). The folders were plain, read-only, sticky, shared or
  set-group-ID, though the last had no merge. Then 2,500 more, with SIGTERM or SIGINT. Each time the dry run
  passed, and the same command left the files, owners and modes of an uninterrupted run.
- 20,000 drawn histories of up to three steps, with each value tagged by its record. Records were added or
  deleted, or their `move` keys swapped, and then merged back. 1,600 were refused with exit code 1. In the rest,
  an addition never kept an original record from coming back, and the dry run's counts agreed. In those of one
  step whose `keys` weren't the ones swapped, no kept value went to another record.
- Names that aren't UTF-8 or have a newline, a socket and a pipe among the files, looping links, and links in
  place of `versions` and its folders. Extended attributes, times from 1902 to 2440, and the largest user id.
- Running from inside the folder, closed or full output, limits on open files and file size, odd umasks, and a
  program that keeps opening a record file for writing.
- Size: a step with 4,000 files took 5 s, and its merge 6 s. A record with 300,000 fields took 7 s.

### Bugs, worst first

**1. If the folder is replaced while a run waits for the lock, the run succeeds on the folder that's gone.**

    migrate init d; cp -a d backup; migrate upgrade d STEPS
    flock --shared d sh -c 'sleep 1; mv d d.old; mv backup d' &    # a restore, under the advised lock
    sleep 0.3; migrate upgrade d STEPS --init

- Right: upgrade the folder that's named `d` once the lock is free, or else exit 4. A launcher takes exit
  code 0 to mean that `d/current` has the latest layout.
- Seen: it prints `at version 4 of 4, up to date` and exits 0. But `d` is at version 1, so the launcher starts
  the new release on records that still have `name` and `mail`. If the replaced folder wasn't up to date, the run
  commits its steps in `d.old`, which the user had just put aside, and exits 0 with `d` still at version 1.

**2. An append-only or immutable record file strands the folder between releases, though the dry run passed.**

    migrate init d; chattr +a d/current/people.jsonl    # as for an audit log; +i does the same
    migrate upgrade d STEPS --dry-run
    migrate upgrade d STEPS

- Right: finish, or else refuse before changing anything, naming the file and the cause, with a dry run that
  agrees (rule 10). The flag was there before the run, and NOTES.md has a run refused if it couldn't remove the
  old version.
- Seen: the dry run exits 0. The real run commits version 2, and exits 5 with `d/versions/1: access is denied`.
  So does every later upgrade, and `rollback --to 1`, so the folder can go neither forward nor back. No message
  names the file, and `status` says that the next run will remove the leftovers. It takes
  `chattr -a d/versions/1/files/people.jsonl` to go on.
- In a plain folder, with the flag on any file, the dry run of `upgrade --init` exits 0 too. The real run exits 5
  with `the disk or system doesn't support that`, and leaves `current.next` and `versions` behind.

**3. With `umask 177`, an ordinary user can't adopt, upgrade or roll back, though the dry run passes.**

    (umask 177; migrate upgrade d STEPS --init --dry-run; migrate upgrade d STEPS --init)

A launcher might set that so that the application's files get mode 600.

- Right: finish, as with `umask 077`, since each new folder takes its mode from an old one. Or else refuse before
  changing anything, with a dry run that agrees.
- Seen: the dry run exits 0. The real run exits 5 with `d/versions/1/files: access is denied`, and leaves
  `current.next` and `versions` behind. A folder that has a version fails in the same way, and stays as it was.

### For the owner to decide

These look deliberate, or follow from a rule in README.md or NOTES.md. I saw each, and each could hurt a user.

1. **Copying an old backup over the folder gets the newer records deleted.** `cp -aT backup d`, with a backup of
   version 1, moves the marker back and leaves `versions/4` whole. `status` calls that an interrupted run. The next
   `upgrade --init` removes it, with all that was written since the backup, and exits 0. Should it keep a version
   that no run was building or replacing?
2. **Undoing a `move` can remove a record, and a file, that were there before it.** people.jsonl has only Hypatia,
   who has no address, and contacts.jsonl is `{"person":3}`, with mode 600. Step 4 loses nothing, and the
   application then gives that contact an address. `rollback --to 3` exits 0, even with `--merge`, and the record
   and its file are gone. Does rule 3 allow that?
3. **A file that's open for writing stops an upgrade halfway.** With contacts.jsonl open before the run starts,
   versions 2 and 3 are committed under the running application, and only then does step 4 exit 4. Should the run
   look at all its steps' files first?
4. **An upgrade breaks a link to a file's real path.** A link in `current` to `$(realpath d/current/people.jsonl)`
   names `versions/N`, and leads nowhere after the next commit. `init` refuses links that it would break. Should
   an upgrade warn of them?
5. **Upgrading a folder cancels the lock on a data folder inside it.** With the lock on `d/current/inner` held,
   `upgrade d/current/inner` exits 4. After `upgrade d` it goes ahead, though that lock is still held. Should
   README.md say that the application has to lock the outer folder too?
6. **A merge can take far more memory than README.md's seven times.** For 200,000 records of ten short fields
   (16 MB), through a step that moves all ten and drops eight, it took 381 MB, and the upgrade 104 MB. Should
   README.md say that it depends on how many values were dropped?
