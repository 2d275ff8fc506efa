# migrate

Carries an application's data folder through ordered format changes, one whole version at a time,
and back again. Record files are JSON Lines. It runs on Linux, on a disk with hard and symbolic links.

    stet build                  # writes tmp/main
    cp -r example/data tmp/demo
    tmp/main init tmp/demo      # the folder's files become version 1
    tmp/main status tmp/demo example/steps.json
    tmp/main upgrade tmp/demo example/steps.json --dry-run
    tmp/main upgrade tmp/demo example/steps.json
    cat tmp/demo/current/contacts.jsonl
    tmp/main rollback tmp/demo example/steps.json --to 1

`upgrade` tries every remaining step on the records, or those up to `--to VERSION`, and then commits
them one by one. Each step is also undone on a copy. If that doesn't give the records back, the step
keeps the previous files. After an interruption, run the same command again.

`rollback` undoes each step, or restores the files that it kept. If that would lose something written
since the upgrade, it refuses. With `--set-aside` it goes back anyway, and keeps the newer files.

| Exit code | Meaning |
|-|-|
| 1 | A record doesn't fit a step, or a rollback would lose something |
| 2 | The command line or the steps file is wrong |
| 3 | The folder is newer than any step |
| 4 | Another program is using the folder |
| 5 | The folder is damaged, or can't be read or written |

## The folder

    current -> versions/4/files   the version marker, through which the application opens its files
    versions/4/files/             the record files, and whatever else the application has
    versions/4/history.json       the steps that were applied
    versions/4/kept/2/            version 2's files, if step 3 lost something
    versions/4/set-aside/         newer files that a rollback couldn't carry back

A version is built and synced beside the current one, and then one rename of the marker commits it.
The application should hold a shared `flock` on the folder while it runs, as with
`flock --shared FOLDER app`. The runner waits 10 seconds for that to end, or as long as `--wait` says.

## The steps file

See example/steps.json. Steps are numbered from 2, and each has an `about` and a list of `changes`.
Each change has an `op`, the name of a `file`, and these:

| op | Members | What it does to each record | Reversible |
|-|-|-|-|
| `rename` | `field`, `to` | Renames the field | always |
| `split` | `field`, `separator`, `into` | Cuts a string into two or more fields. The last gets the rest, and those with no part are left out | always |
| `add` | `field`, `value` | Adds a new field | always |
| `default` | `field`, `value` | Fills in an optional field where it's missing | unless a record already had that value |
| `drop` | `field` | Removes the field | only if no record had it |
| `move` | `fields`, `key`, `to_file`, and `to_key` if it differs | Moves the fields to the record of `to_file` with the same key, which is made if there's none | if it's clear which records were made, and where the fields came from |

Nothing is overwritten: a record that already has a field which a `rename`, `split`, `add` or `move`
would create stops the run.

The files that the steps name are held in memory, at about five times their size. A million records
(110 MB) take about 20 seconds to go through the example's three steps.

## What's proved

- A rename, split or add can be undone on every record that it accepts. A change to one record
  leaves alone each field that it doesn't name, a default never replaces a value, and a rename never
  overwrites one. These are about one parsed record. Reading and writing JSON, and moves, are only
  tested.
- A folder that's newer than the steps can't be opened, and opening only reads and locks it. A status
  or a dry run does nothing more than read.
- An upgrade or a rollback only moves the marker once the new version has been built and synced, and
  its cleanup never picks the selected version. That the right files were built is only tested.

## What's checked on every run

Whether a step loses anything is decided by carrying the records there and back, and comparing them.
It's proved that an upgrade asks for the previous files to be kept unless that check passed, and that
a rollback only goes ahead if its own check passed or the newer files are to be set aside. The
comparison, and the keeping itself, are only tested.

## What's tested

- All six changes, against a plain model, on generated steps and records.
- `init`, `upgrade` and `rollback` on a simulated disk, with kills, power cuts and disk faults at their
  file operations, two commands at once, and an application that ignores the lock.
- The built program, with real locks, ACLs, SIGKILL at random moments, and 200,000 records.
