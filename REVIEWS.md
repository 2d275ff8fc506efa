# Reviews

## 2027-01-07, of 7ca3905

Five bugs, each seen in the built program. STEPS is example/steps.json, and `d` starts as a copy of
example/data, unless it says otherwise. An "ordinary user" is root under
`setpriv --bounding-set=-all --inh-caps=-all`, as in test/unprivileged.py.

### What I tried

- Odd records: a byte-order mark, CR LF, half a surrogate pair, huge numbers and 5,000 levels of nesting.
- Records, kept files and a history cut short. A link, a pipe or a folder as a record file. Steps from a pipe.
- A missing folder, a file as the folder, folders inside a data folder, and writers that ignore the lock.
- About 21,000 drawn steps of up to seven changes over three files, each upgraded, written to and merged
  back. Ten panicked (bug 3). Each merge that said it lost nothing upgraded to the same records again.
- 300 rounds of `upgrade --init` and a merge, with two kills at random moments in each. All ended as an
  uninterrupted run does.
- Size: 100,000 files took 13 s, 300 steps 6 s, and a merge of 300,000 lines, half of them torn, 4 s.
  Folders nested 1,200 deep weren't adopted in two minutes, but no real user has those.

### Bugs, worst first

**1. An ordinary user's run loses what's written to another user's open record file.**

    chown 54321:0 d/people.jsonl; chmod 664 d/people.jsonl    # the user is in group 0
    exec 7>>d/people.jsonl                                    # an application that ignores the lock
    migrate upgrade d STEPS --init 7>&-                       # as an ordinary user
    echo '{"id":9,"name":"Late"}' >&7

- Right: exit 4, with no step applied. NOTES.md says that a commit is refused if an application has a
  record file open for writing, and it is refused if the file is the user's own. The file was open before
  the run began, so README.md's limit on the last look doesn't excuse it.
- Seen: it commits up to version 4, and exits 0 with no warning. Record 9 is then nowhere in `d`, and
  there's no written-late folder. A plain `upgrade` and a `rollback` lose it too.

**2. A data folder's own version is adopted again, which breaks the data folder.**

    migrate upgrade d STEPS --init
    migrate upgrade d/current/.. STEPS --init

A launcher that takes the parent of the application's folder, `d/current`, would give that path. It leads to
`d/versions/4`.

- Right: refuse and change nothing, as for `d/current`. These files already have a version (rules 1 and 15).
- Seen: it prints `at version 1 of 4`, warns that the record files don't exist, commits three steps and exits 0.
  `d/current` then leads nowhere, and `status d` and `upgrade d --init` exit 5. The records are in
  `d/versions/4/versions/4/files/files`, and have to be put back by hand.
  `upgrade d/versions STEPS --init` and `init d/versions/4` break `d` too.

**3. A merge panics on a step that moves a field, moves another by it, and then drops it.**

`d/people.jsonl` is `{"id":1,"email":"a@x"}`, `d/phones.jsonl` is `{"email":"b@x","phone":"555"}`, and STEPS is:

    {"steps": [{"version": 2, "about": "contacts", "keys": {"people.jsonl": "id"}, "changes": [
      {"op": "move", "file": "people.jsonl", "fields": ["email"], "key": "id", "to_file": "contacts.jsonl"},
      {"op": "move", "file": "phones.jsonl", "fields": ["phone"], "key": "email", "to_file": "contacts.jsonl"},
      {"op": "drop", "file": "contacts.jsonl", "field": "email"}]}]}

Run `upgrade d STEPS --init`, add the line `{"id":2}` to `d/current/people.jsonl`, and run
`rollback d STEPS --to 1 --merge`.

- Right: version 1, with both original records and `{"id":2}`. Upgrading those gives today's records, so
  README.md has no ground to refuse the merge.
- Seen: `stopped: MissingKey at src/memories.stet:91`, and exit 101, with `--dry-run` or `--set-aside` too.
  The folder stays at version 2, and the user can only go back without the new record.

**4. A move's readers can stop an upgrade halfway, though its trial and its dry run passed.**

people.jsonl has owner 54321, group 0 and mode 660. contacts.jsonl holds `{"person":9}`, has owner 0 and group 0,
and has the ACL `u::rw-,u:54321:rw-,g::rw-,m::rw-,o::---`. An ordinary user runs `upgrade d STEPS --init`.

- Right: finish, or else refuse before changing anything, with a dry run that agrees (rules 6 and 10).
  Nobody touched the permissions during the run.
- Seen: the dry run exits 0. The real run tries all three steps, commits versions 2 and 3, and exits 1 with
  `step 4 (keep contacts apart) would move values from people.jsonl to contacts.jsonl, where others might read them`.
  The folder is left at version 3, between two releases.

**5. Two wrong forecasts after a killed `init`.** The last session reported both, and neither loses data. Each
starts with `ln -s versions/1/files d/current.next; mkdir d/versions`, as a kill leaves it, and then odd permissions.

- Link people.jsonl into `d/versions/1/files`, and give `d` mode 1777 and `d/versions` mode 600. For an ordinary
  user, `init` and then `upgrade` succeed, so `upgrade --init` should. It exits 5, with `it has a second hard link`.
- Give `d` mode 750, and `d/versions` mode 755 and the owner and group 54321. For a root without CAP_CHOWN,
  `upgrade --init` exits 5 with `d: access is denied`, so its dry run should too. That exits 0.

### For the owner to decide

These look deliberate, and README.md or NOTES.md gives most of them. I saw each, and each could hurt a user.

1. **A rollback can make private values public.** With contacts.jsonl at 600 and people.jsonl at 644,
   `rollback --to 3` puts the addresses in the 644 file without a word. Should it check readers, as an upgrade does?
2. **Kept files don't follow a later `chmod`.** After `chmod 600 current/people.jsonl`, the copy in `kept/2`
   is still 644, with the dropped fax numbers. Should README.md warn of that?
3. **Records beside `current` are ignored in silence.** The release from before this program, or a save just
   after a killed adoption, writes `d/people.jsonl`. `upgrade --init` and `status` then say `up to date`, and the
   application never sees those records. Should they mention the file?
4. **A merge gives a reused key the old record's values.** Bob, who took over id 1, got Ada's fax number, and
   the run only said `1 changed`. Should it list the records that changed and got a kept value?
5. **The launcher's command fails while the application is running.** With the advised shared lock held,
   `upgrade --init` on an up-to-date folder waits and exits 4, so a second window can't start. Should it pass?
6. **A steps file inside a plain folder works just once.** It's moved behind `current`, so the same command
   then exits 2, and couldn't resume after a kill either. Should `--init` refuse it?
7. **Adoption breaks an absolute link that comes back in through an outside link,** and exits 0. Should it
   warn of absolute links that it can't follow?
8. **A dry run with `--init` passes for a missing folder that can't be made.** Below a read-only folder it
   exits 0, and the real run exits 5. May the program look at the folder above?
