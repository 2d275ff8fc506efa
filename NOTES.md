# Notes

## Rules that must always hold
1. The version that my folder says it has is the version of the files that I open, whenever the
   runner is killed or the power fails.
2. After an interruption, the same command finishes the job. No step is applied twice, and I lose no
   write that an uninterrupted run would have saved.
3. An upgrade never costs me anything: either its step can be undone on my records, or my previous
   files are kept.
4. A rollback gives me back the records that I had, and never throws away what I wrote since. After it,
   merge or not, upgrading again gives exactly my newer records, or else my newer files are set aside.
   Every line that it leaves out is in a set-aside file, and I'm told where.
5. A merge never destroys a kept value, even when it's killed, and only gives one back to the record that
   matches the one it came from.
6. My folder is left exactly as it is by a status, by a dry run, and by a run that's refused because the
   folder is from a newer release, because my records don't fit, or for its existing permissions.
7. What a step doesn't name stays as it was: other fields, other files, and who may read them.
8. A folder that `upgrade --init` brings up to date has the same files, history and permissions as `init`
   and then `upgrade` would have given it.
9. What already has a version is never adopted again: not a data folder, and not its own versions or
   kept files.
10. A version is only removed if a run was building or replacing it.
11. No version is committed, removed or spared while my application holds the folder's lock.

## Other rules

### Records and steps
- Information is every field and value, the order of the records, and whether a file exists. Spacing,
  escapes and the order of an object's fields aren't.
- A step names only top-level fields, and only regular files that are directly in `current`.
- A step's changes can't be edited once a folder has had them, though its `about` can.
- A record file that doesn't exist has no records, and a record without the field is left alone by a
  `rename`, `split`, `drop` or `move`.
- A line that isn't one JSON object, or that repeats a field's name, can't be read.
- A file that a step names is rewritten as compact JSON with LF endings. Numbers keep their spelling.
  Any other hard link to it keeps the old records.
- A `split` gives a null to its first field, and refuses anything else that isn't a string, or has
  half a surrogate pair. Its undo skips a part that's missing or null.
- A `default`'s undo removes its value however it's spelled. Where the first release applied the step,
  it removes only the step's own spelling. That release can't read the history of a step applied since.
- A `move` refuses a record that has something to move if its key is missing, null or repeated. The
  keys 1 and 1.0 are the same, and "1" is another.

### Adoption
- `init` makes a missing folder, as an empty version 1.
- `init` refuses a folder that already has something else named `current`, `current.next` or
  `versions`, or a link that would lead elsewhere afterward: a relative one that leaves the folder, or
  an absolute one that enters it.
- A folder counts as a data folder if its `current` or `current.next` is a link to `versions/N/files`.
  `init` and `--init` refuse a path inside its `versions` even if that's missing, or has a marker of its own.
  Every command refuses a folder with no marker whose real path ends in `versions/N/files`, with exit code 2.
- `upgrade --init` prints nothing until it has adopted the folder or been refused. A refusal names a file
  where it still is, and not in `versions/1/files`. A wrong steps file or `--to` leaves the folder
  unadopted, and the steps file is checked first.
- An adoption exits with 4, and applies no step, if a file is saved or made while it runs. If the marker
  hadn't been made yet, the next one adopts that file. Otherwise it stays beside `current`, or as
  `versions/original-N` if the run is killed just then.

### Rollbacks and merges
- Restoring kept files takes back all the files that the step names, so a write to any of them since
  needs `--merge` or `--set-aside`. Other files keep their newer contents.
- For a merge, a file has changed if it was made or removed, or if its records or their order differ. A
  file that was removed stays removed, and its records count as deleted.
- A merge judges whether a record has a field, had it or existed at the change that it's undoing. So if
  a step drops a field and then adds it anew, the old value comes back.
- A moved and dropped value that can't go back to its own record stays in the set-aside files. The dropped
  key of a record that a move made goes back to that record, and undoing an earlier move gives it to no other.
- `--merge --set-aside` only sets the newer files aside if the merge would otherwise be refused.

### What's printed
- A failed run keeps the versions that it had committed, and has printed what remains after each. A rollback
  that stops early prints no `set aside:` lines, but `status` and the next rollback do.
- `merged:` and `left out:` lines are printed just before the marker moves, and a spared folder's path just
  before it's renamed. So a run that's killed then has printed them without doing it, and the next prints
  them again.
- A dry run prints no `left out:` lines, and doesn't mention a version that's to be spared. A step that
  restores kept files prints no `left out:` lines either.
- A line whose moved value has no record to go back to is listed once, and only if its step sets the
  newer files aside. It isn't listed if the value did go back, to a line that another change then left out.
  `tried undoing` names the first line that's left out whole, or else the first difference.

### Permissions
- A file that a `move` makes gets the permissions of the file that it moves from. One that exists keeps
  its own, and a merged file has those of today's. `set-aside/kept-N.K` and its files have those of `kept/N`
  and its files. Folders keep their owner, mode and ACLs, but not their times or other extended attributes.
- Only root can give files away, so for anyone else each folder, and each file that's rewritten, kept
  or set aside, becomes their own. A run, `init` included, is refused if that user can't keep a group
  that has rights of its own, couldn't read or enter their own copy, can't link another user's file, or
  couldn't remove the old version or an interrupted run's leftovers, or build in the `versions` that an
  interrupted `init` left.
- In a sticky folder that everyone may write to, a record file is refused if it has a second hard link,
  or belongs to neither the user nor the folder's owner. A spared version's link doesn't count, but such a
  file is rewritten with no extended attributes except its ACL.

### Other programs, and interrupted runs
- An upgrade of a folder that's past its target, with nothing to clear away, is refused without waiting for
  shared locks.
- A commit is refused if, before the marker moves, it finds that an application has changed the files or
  has a record file open for writing.
- A run was building the version that `current.next` leads to. It was replacing one that has an
  `N-seen.json`, if `current.next` has gone. What an earlier release left with neither is spared.
- The next upgrade or rollback ends an interrupted commit, and makes its last look before it tries any step.
  It asks again, with its own user's rights, whether a replaced file is open. Until then, `status` calls the
  old version an interrupted run's. A folder that was copied in between has other inodes, and so counts as
  written late.
- The K in the name of a written-late, spared or set-aside folder is the first that's free.
