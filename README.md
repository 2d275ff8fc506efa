# migrate

When an application changes the layout of its files, every user's data folder has to follow. You describe
each change as a step, and `migrate` carries the folder through those steps, one whole version at a time. It
can also take the folder back again. If a step discards something, the previous files are kept, and if a run
is killed, the same command finishes the job.

Record files are JSON Lines, with one JSON object on each line. The program runs on Linux, on a disk with
hard and symbolic links.

It's proved that an upgrade keeps the previous files unless it can undo its step on them, and that a rollback
only replaces newer records if it carries them back or sets them aside. What then happens on the disk, such
as surviving a kill, is only tested. [What's proved](#whats-proved) has the details.

## A first upgrade

Run `stet build`, which writes the program to tmp/main. The example is a folder with three people in it:

```console
$ cp -r example/data tmp/demo
$ cat tmp/demo/people.jsonl
{"id":1,"name":"Ada Lovelace","mail":"ada@example.org","fax":"555 0101"}
{"id":2,"name":"Émilie du Châtelet","mail":"emilie@example.org","language":"fr"}
{"id":3,"name":"Hypatia"}
```

example/steps.json has three steps. This is the first, which takes a folder from version 1 to version 2:

```json
{
  "version": 2,
  "about": "split names",
  "changes": [
    {"op": "rename", "file": "people.jsonl", "field": "mail", "to": "email"},
    {"op": "split", "file": "people.jsonl", "field": "name", "separator": " ", "into": ["given", "family"]}
  ]
}
```

One command brings the folder up to date. From then on, the application opens its files through `current`.

```console
$ tmp/main upgrade tmp/demo example/steps.json --init
at version 1 of 4, 3 steps remain
tried step 2 (split names) on 3 records: loses nothing
tried step 3 (forget fax numbers) on 3 records: can't be undone at people.jsonl line 1, so it keeps the previous files
tried step 4 (keep contacts apart) on 3 records: loses nothing
committed version 2 of 4, 2 steps remain
committed version 3 of 4, 1 step remains
committed version 4 of 4, up to date
$ cat tmp/demo/current/people.jsonl
{"id":1,"given":"Ada","family":"Lovelace","language":"en"}
{"id":2,"given":"Émilie","language":"fr","family":"du Châtelet"}
{"id":3,"given":"Hypatia","language":"en"}
$ cat tmp/demo/current/contacts.jsonl
{"person":1,"email":"ada@example.org","verified":false}
{"person":2,"email":"emilie@example.org","verified":false}
```

Say that the application adds a person, and then you have to go back to the first layout. With `--merge`,
the new record comes along, and Ada gets her fax number back.

```console
$ echo '{"id":4,"given":"Grace","family":"Hopper","language":"en"}' >> tmp/demo/current/people.jsonl
$ tmp/main rollback tmp/demo example/steps.json --to 1 --merge
at version 4 of 4, up to date
tried undoing step 4 (keep contacts apart): loses nothing
tried undoing step 3 (forget fax numbers): loses nothing
tried undoing step 2 (split names): loses nothing
committed version 3 of 4, 1 step remains
merged: people.jsonl: 1 added, 0 changed, 0 deleted
committed version 2 of 4, 2 steps remain
committed version 1 of 4, 3 steps remain
set aside: tmp/demo/versions/1/set-aside/kept-2.1
$ cat tmp/demo/current/people.jsonl
{"id":1,"name":"Ada Lovelace","mail":"ada@example.org","fax":"555 0101"}
{"id":2,"name":"Émilie du Châtelet","language":"fr","mail":"emilie@example.org"}
{"id":3,"name":"Hypatia"}
{"id":4,"name":"Grace Hopper"}
```

## Everyday use

| Command | What it does |
|-|-|
| `upgrade FOLDER STEPS` | It applies the steps that remain, or those up to `--to VERSION`. |
| `rollback FOLDER STEPS --to VERSION` | It goes back to an earlier version. |
| `status FOLDER STEPS` | It shows the folder's version, the steps that remain, and any folders for you to look at. |
| `init FOLDER` | It adopts a plain folder, which means that its files move behind `current` as version 1. |

Add `--dry-run` to an upgrade or a rollback to try it on the records without changing anything. After an
interruption, run the same command again.

**Launching an application.** A launcher needs the same two lines, whether the folder is missing, has no
version yet, or has one:

    tmp/main upgrade FOLDER STEPS --init &&
      flock --shared FOLDER app

`--init` first makes or adopts the folder if it has to. Keep the steps file outside the folder, or it moves
behind `current` with the rest. The shared lock keeps the folder from being changed while the application
runs. A run that needs to change it waits 10 seconds for the lock to end, or as long as `--wait` says. An
upgrade with nothing to do doesn't wait, so a second window can start.

**Upgrading.** An upgrade tries every step on the records before it commits any, so a record that doesn't fit
stops it with nothing changed. Each step is also undone on a copy. If that doesn't give the records back,
the step keeps the previous files.

**Going back.** A rollback undoes each step, or restores the files that it kept. Records that were written
since the upgrade are carried back where that loses nothing. Otherwise the rollback is refused, and you have
two options, which can be combined:

- `--merge` carries the newer records back through a step that kept files, and gives them what it discarded.
- `--set-aside` goes back anyway, and keeps a copy of the newer files, byte for byte.

**Exit codes.** A command that does its job exits with 0. Otherwise it exits with one of these:

| Exit code | Meaning |
|-|-|
| 1 | A record doesn't fit a step, a move might give a value new readers, or a rollback would lose something |
| 2 | The command line or the steps file is wrong, or a merge has no key for a file |
| 3 | The folder is newer than any step |
| 4 | Another program is using the folder |
| 5 | The folder is damaged, or can't be read or written |
| 101 | The output couldn't be written, or the program has a bug. `status` says how far it got |
| 141 | The output was a pipe that closed. That interrupts the run, as a kill does |

## The steps file

The steps file is a JSON object with a list of `steps`, as in example/steps.json. Each step has the
`version` that it leads to, counting from 2, a few words `about` it, and a list of `changes`. For a merge, it
also needs `keys`, as in `"keys": {"people.jsonl": "id"}`. That gives the field that identifies the records of
a file that the step names, as that field is named after the step.

Each change has an `op`, the name of a `file`, and these members:

| op | Members | What it does to each record | Reversible |
|-|-|-|-|
| `rename` | `field`, `to` | Renames the field | always |
| `split` | `field`, `separator`, `into` | Cuts a string into two or more fields. The last gets the rest, and those with no part are left out | always |
| `add` | `field`, `value` | Adds a new field | always |
| `default` | `field`, `value` | Fills in an optional field where it's missing | unless a record already had that value |
| `drop` | `field` | Removes the field | only if no record had it |
| `move` | `fields`, `key`, `to_file`, and `to_key` if it differs | Moves the fields to the record of `to_file` with the same key, which is made if there's none | if it's clear which records were made, and where the fields came from |

Nothing is overwritten: a record that already has a field which a `rename`, `split`, `add` or `move`
would create stops the run. If a change's `file` exists neither before nor after its step, `upgrade` and
its dry run warn of that on standard error, and go ahead.

## What's in the folder

    current -> versions/4/files   the version marker, through which the application opens its files
    versions/4/files/             the record files, and whatever else the application has
    versions/4/history.json       the steps that were applied

A run may leave four other kinds of folder. `status` lists the last three by their paths, and the program
never removes those, so that's up to you.

- **Kept,** as in `versions/4/kept/2/`. It has version 2's files, because step 3 discarded something. Leave it
  as it is. A rollback through that step uses it up, and is refused if you've changed or removed it.
- **Set aside,** as in `versions/1/set-aside/version-4.1/`. It has the files as they were at version 4, when a
  rollback couldn't carry all of them back. Find the lines that the run listed as `left out:`, or compare the
  files with today's, and enter again what you still want. Then you can remove the folder. One that's named
  `kept-2.1` has the kept files that a merge used. You only need it for old values that the merge didn't
  give back, such as a deleted record's.
- **Written late,** as in `versions/3-written-late.1/`. An application that ignored the lock wrote to version 3
  as it was being replaced, so the run exited with 4. That write is in this folder's `files`, and not in
  `current`. Close the application, run the command again, and enter the write again. Then remove the folder.
- **Spared,** as in `versions/3-spared.1/`. This version may have records that no other has. Either it was left
  when you copied a backup over the folder, or a commit couldn't tell whether an application had one of its
  files open. Look in its `files` for anything that `current` lacks, enter that again, and remove the folder.

The records in these folders have the layout of the version in the folder's name, so don't copy them into
`current` unless it's at that version. A written-late or spared folder may also share files with `current`,
through hard links, so don't edit it in place.

An interrupted run can leave `current.next`, `versions/N-seen.json`, `versions/N-discarded` or a half-built
version. Leave those for the next upgrade or rollback to clear away.

## Fine points

### Adopting a folder

`upgrade --init` adopts a folder as `init` does, and upgrades it under the same lock. It prints what `upgrade`
would after `init`, and refuses what `init` refuses. With `--to 1` it only adopts the folder. The steps are
tried first, so a dry run, or a run that's refused for the records or permissions, leaves the folder unadopted.

`init` and `--init` refuse a data folder's `versions` and every folder inside it, with exit code 2, except
the application's own folders below `current`. To tell, they look for a marker in the folders above.

### Lines that are left out

A line that a change can't read or undo stops a rollback, unless you give `--set-aside`. The change then
leaves that line out. Of the records that repeat a `move`'s key, the first stays. Each line is listed before
its step is committed, as `left out: FILE line N`, by its number in the set-aside copy. So is a line whose
moved value has no record to go back to, though its other fields stay.

### Merging

`rollback --merge` only affects a step that kept files, and only if one of its files has changed since.

Today's records, as carried back through any later steps, are matched with the step's original result. A
changed file is matched by the field that the step's `keys` give, which can be added or edited at any
time. Keys compare as a `move`'s do. An unchanged file needs no key, and matches record for record. The
records then go back in today's order, change by change, as for a step that lost nothing, except that:

- A `drop` gives a matched record its old value, unless it has that field today.
- A `default` leaves the field in a matched record that had it before.
- A `move` doesn't remove a matched record, or a file, that existed before it.

So deleted records stay deleted, and new ones get nothing from the kept files. Those are then set aside,
byte for byte, as `set-aside/kept-N.K`. Each changed file gets a line such as
`merged: people.jsonl: 1 added, 1 changed, 1 deleted`, in a dry run too. The counts ignore order,
unreadable lines and lines that are left out for their key.

If the step moved a field and then dropped it, or a part of it, that field only goes back to the match of
the record that it was moved from. If the move's own key now leads to another, it has no record to go back to.

A merge is refused, with exit code 1, if a line can't be read or undone, if its key is missing, null or
repeated, or if applying the step again wouldn't give today's records. With `--set-aside` too, it leaves
out and lists such lines, keeping the first of a repeated key, merges the rest, and sets the newer files
aside as well. A key that's missing, null or repeated in the step's original result is always refused.

### Permissions

Before an upgrade or a rollback changes anything, it works out whether the folder's owners and permissions
allow the whole run. If they don't, it exits with 5, and names the file and the cause. So does its dry run,
even on a read-only copy. To know the user's rights, the program reads /proc/self/status and
/proc/sys/fs/protected_hardlinks. Without them, it assumes that only root is privileged, and that hard
links are protected.

An upgrade whose `move` would carry a value is refused, with exit code 1, unless everyone who may read
`to_file` is sure to be able to read `file`. That goes by the two files' owners, groups, modes and ACLs,
and has to hold whoever is in which group. So 644 to 640 is fine, and so is 640 to 640 with the same
owner and group. 600 to 640 is refused, and so are 604 to 644, and 640 to 640 in another group or with
one more reader in its ACL. An owner always counts as a reader, and so does whoever runs the upgrade.
The owner of `to_file` is the one that it will have afterward, which is that user unless they're root.
A rollback makes no such check.

### Commits, and applications that ignore the lock

A version is built and synced beside the current one, and then one rename of the marker commits it. An
upgrade only needs the folder to itself if it has a step to apply, or something to clear away or spare. It
stops waiting for the lock if another run does all that work.

A commit looks for an application that ignores the lock, before the marker moves and once more afterward. If
that last look finds a write, the old version is renamed `versions/N-written-late.K`, and the run names it and
exits with 4. If the run is killed or fails first, the next upgrade or rollback does that, and the one after
carries on. If a commit can't tell whether a record file that it replaces is open for writing, it renames the
old version `versions/N-spared.K`, says why, and still exits with 0.

A version is only removed if a run was building or replacing it. Any other that the marker doesn't select is
spared. The next upgrade or rollback renames it, says so on standard error, and carries on. `status` lists it
as `spared:` whether or not it's been renamed yet.

### Time and memory

The files that the steps name are held in memory, at about five times their size. A million records
(110 MB) take 20 to 40 seconds to go through the example's three steps. Going back with a merge takes
about twice as long, and seven times their size.

## Limits

**Backups, and other programs**

- A backup that was made after an interrupted run brings back its `current.next`. The version that this
  leads to then counts as unfinished, and is removed. So finish the run before you make a backup.
- If the folder is replaced by another while a run waits for its lock, the run goes on with the one that was
  moved away. It can then exit with 0, though the folder that now has the name wasn't upgraded.
- Records that are written beside `current`, as by a release from before this program, are ignored. Neither
  `status` nor a later upgrade mentions them.
- Linux only says whether a file is open for writing to its owner, or to root with CAP_LEASE, and only on a
  local disk. Otherwise an application that ignores the lock doesn't stop a commit. What it writes to its open
  file afterward lands in `versions/N-spared.K` and not in `current`, and nothing reports that write. Each
  such commit leaves one of those folders, until you remove it.
- Apart from that, only the lock protects a write that comes after a commit's last look.
- A record file that's open for writing is only noticed by a step that names it. So an upgrade can commit the
  earlier steps under a running application, and then stop with exit code 4.
- Upgrading a folder cancels the lock on any data folder inside it, so that folder's application has to lock
  the outer one too.

**Going back**

- A merge knows a record only by its key. A changed key counts as a deletion and an addition, so that
  record gets no old values. A reused key counts as the same record, which gets the old one's values.
- Undoing a `move` that kept no files removes each record that it leaves with only its key, and the file if
  that empties it. That includes a record and a file that were there before the move, if the application has
  since given that record one of the moved fields.
- A number's spelling isn't information, so a rollback may give back 1.1 where the application has
  written 1.10.
- A merge's memory grows with the number of values that its step dropped, and can be far more than seven times
  the files' size. One of 16 MB, whose step moved ten short fields and dropped eight, takes 380 MB.

**Privacy**

- A rollback doesn't check who may read a file, so undoing a `move` can put values from a private file in a
  public one, with no warning.
- Kept files don't follow a later `chmod` of the current ones, so the values that a step dropped stay as
  readable as they were.

**Links and paths**

- `init` doesn't follow a folder's links outside it. So it accepts, and breaks, an absolute link that
  comes back in through another, unless that's the name that it was given for the folder.
- A link to a file's real path, which has `versions/N` in it, leads nowhere after the next commit, and nothing
  warns of that. Link through `current` instead.
- A data folder's `versions` is recognized by its real path, and so not where it's mounted a second time.

**What a dry run gets wrong**

- A dry run with `--init` assumes that a missing folder could be made.
- A file that's append-only or immutable (`chattr +a` or `+i`) passes a dry run, but stops the real one with
  exit code 5, possibly after a commit. Later upgrades and rollbacks fail too, until you clear the flag on
  that file, which may by then be in `versions/N-discarded`.
- With a umask that takes rights from a folder's owner, such as 177, an ordinary user's dry run passes, but
  the real run exits with 5. A umask of 077 works.
- If an early step makes another user's file your own, a later `move` from it can be refused for its readers,
  though the dry run passed. The folder is then left between two releases, with exit code 1.
- After a killed `init`, unusual permissions on the `versions` that it left can mislead the check of
  permissions. `upgrade --init` may refuse a folder that `init` and then `upgrade` would accept, or its dry
  run may pass where the real run exits with 5.

## What's proved

The proofs cover what the program decides, and the order in which it acts. They stop at the calls that list,
read, link and write files. So what happens on the disk, including permissions and surviving kills and power
cuts, is only tested. So is reading the command line, the steps file, the history and the JSON of each record.
Nothing proves that a run finishes.

- **Records.** A rename, split or add can be undone on every record that it accepts. So can a drop or a
  default, given the record's old value. None of these touches a field that it doesn't name. A default, a
  rename and a drop's undo never overwrite a value. What a move does to records is only tested.
- **Files.** A step, its undo or its merge changes no record file that it doesn't name.
- **Losing nothing** means that the same files exist, with the same records in the same order. The
  comparison passes exactly then. Telling whether two lines are the same record is only tested. So is that a
  file's digest, the hash that the history saves for it, changes whenever its records do.
- **An upgrade** commits the step's result on the files that it read. Unless undoing the step gives those
  files back, it keeps each file that the step names, and lists them all in the history.
- **A rollback** only commits if it loses nothing, or if you have the newer files set aside. Either applying
  the step again gives your newer records, or the step kept files, and today's still have the digests that
  it left. Each restored file has the digest that it was kept with. If an undo reports a left-out line, the
  newer files are set aside. Which lines are left out, their numbers, and printing them are only tested.
- **A merge** is only made if you asked for it, the step kept files, and one of today's has another digest
  than the step left. The rule for a rollback holds for it too, and the kept files are copied to `set-aside`
  before the marker moves. It matches today's records against files with the digests that the upgrade saved,
  and in a changed file it only pairs lines with the same key. Reading those keys, giving each old value to
  the right record, and the counts are only tested.
- **Readers.** Two sets of permissions only pass the comparison if nobody gains the right to read, whoever
  is in which group. A step's trial only succeeds if each move that reports carrying a value has passed a
  check. The rest is only tested: that a move reports it, that the check compares the right owners, modes
  and ACLs, that each commit has had this trial, and that no safe move is refused. A rollback makes no
  such check.
- **Permissions.** An upgrade or a rollback builds and removes no version until its check of permissions
  has passed. That the check foresees each denial is only tested, and Limits has cases that it gets wrong.
- **Adoption.** `init` and `upgrade --init` only adopt a folder if their latest look found no marker
  directly in it. They only make or adopt one once it has passed the check for being part of a data folder.
  Which folders pass is only tested. An upgrade only makes or adopts a folder if you gave `--init`, and only
  adopts it once the steps and permissions have been tried. That the result is that of `init` and then
  `upgrade` is only tested.
- **The history** is only accepted if it has one entry for each applied step, with the hash of that step's
  changes. Each entry either lists all of the step's files as kept, or has no folder of kept files.
- **A new version** gets each file that was listed in the old one: the application's, the set-aside ones
  and the kept ones. The exceptions are the files that the step rewrites or removes, and the kept files that
  a rollback restores or merges. A file that's newly kept or set aside is a copy, and never a link. That
  the list is complete, and which files `init` adopts, are only tested.
- **The marker** is only made or moved once the new version has been synced. The cleanup after an upgrade or
  a rollback never removes or spares the version that the marker selects.
- **Removing.** That cleanup only removes the version that `current.next` leads to, and folders named
  `N-discarded`. It only gives a version that name if it's listed as replaced, and the system has said that
  none of the files that its note lists as replaced is open for writing. Making that list, and that the
  other versions are spared, are only tested.
- **The lock.** An upgrade or a rollback only adopts a folder, or commits, removes or spares a version, once it
  has taken the exclusive lock. That it keeps the lock until it ends, and that an upgrade with nothing to do
  doesn't wait, are only tested.
- **Late writes.** An upgrade or a rollback syncs a note about the old version before it moves the marker, and
  looks for late writes before it removes any version. What the note holds, and that the look finds a write,
  are only tested.
- **Looking.** A status or a dry run only reads. A folder that's newer than the steps is only read and
  locked, and then refused. `init` neither adopts nor removes anything in a folder that's past version 1. That a
  run which the records don't fit changes nothing is only tested.

## What's checked on every run

Whether a step, its undo or its merge loses anything is decided by carrying the actual records there and
back, or by the digests of the files that it kept. A merge also checks the kept files, and what the step
makes of them, against the history. The proofs say that these checks are made and obeyed, and not that
they pass. Each step is checked to be the next one in order.

Each commit, including `init`'s, also looks for an application that ignores the lock, before and after the
marker moves. Where it can't tell, it spares the old version.

## What's tested

- All six changes and their undos, against a plain model, on generated steps, records and later writes.
- The comparison and the digest, on values that are easily confused. The hashes in a saved history are
  pinned, so that a later release can still read it.
- Whole lives of a folder, through the real commands on a simulated disk: up to five steps, the
  application's writes, torn lines, dry runs, and rollbacks with and without `--set-aside` and
  `--merge`. After each, the current, kept and set-aside records, the left-out lines, a merge's counts and
  the warnings have to be those of a plain model. So do merges of long steps whose moves use each other's fields.
- That a merge gives no record another's kept value, on generated later writes.
- `init`, `upgrade`, `rollback` and a merge on a simulated disk, with kills, power cuts and disk faults at
  their file operations, two commands at once, and an application that ignores the lock. A commit also
  meets each fault together with a late write.
- `upgrade --init` against `init` and then `upgrade`: the same output, files and permissions, on drawn steps
  and records, and on a real disk with drawn owners, modes and ACLs. Where those are refused, it has to
  change nothing. It also meets the faults, second commands and writers above, real kills, and five
  launchers at once.
- The built program, with real locks, ACLs, SIGKILL at random moments, and 200,000 records, or 100,000 for
  a merge.
- Restoring a backup of each version over each other one, also with faults, and after a kill at each file
  operation.
- That another user's open record file is still there after each upgrade and rollback, also with faults.
- That the application's lock stops an upgrade just if that would change something, after a kill at each
  file operation, and with real locks and launchers that wait for another.
- Adopting each kind of folder that a data folder has, by seven spellings of its path.
- Which symbolic links `init` refuses, against where the kernel says that they lead.
- The built program with an ordinary user's rights, on read-only and unreadable files. Under root, the
  scripts give up every capability instead of changing user, and also try another user's files, and
  drawn owners, modes and ACLs. Each run has to finish or touch nothing, and its dry run has to agree.
- Which moves are refused, on drawn permissions, against a model that tries every user and group.
