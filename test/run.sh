#!/bin/sh
# Tries the built program, $PROGRAM, on a real disk, with the README's example and real locks. It
# runs in an empty folder.
set -eu
example=$(dirname "$0")/../example
steps=$example/steps.json

# Runs a command, saves what it prints in the file out, and checks its exit code and some words.
expect() {
  expected_code=$1
  words=$2
  shift 2
  code=0
  "$@" > out 2>&1 || code=$?
  if [ "$code" != "$expected_code" ] || ! grep -qF -- "$words" out; then
    echo "$*: expected exit code $expected_code and '$words', but got $code: $(cat out)"
    exit 1
  fi
}

cp -R "$example/data" data
chmod -R u+w data
mkfifo data/pipe
expect 0 'at version 1' "$PROGRAM" init data
expect 0 'step 3 (forget fax numbers): discards information' "$PROGRAM" status data "$steps"

# An application's shared lock lets a look in, and keeps an upgrade out.
expect 0 '3 steps remain' flock --shared data "$PROGRAM" upgrade data "$steps" --dry-run
expect 4 'has locked' flock --shared data "$PROGRAM" upgrade data "$steps" --wait 100ms
[ "$(readlink data/current)" = versions/1/files ]

expect 0 'committed version 4 of 4, up to date' "$PROGRAM" upgrade data "$steps"
[ "$(readlink data/current)" = versions/4/files ]
[ -p data/current/pipe ]

# Once there's nothing to do, a second window's launcher isn't kept out by the first.
expect 0 'at version 4 of 4, up to date' flock --shared data "$PROGRAM" upgrade data "$steps" --init
diff - data/current/people.jsonl <<'END'
{"id":1,"given":"Ada","family":"Lovelace","language":"en"}
{"id":2,"given":"Émilie","language":"fr","family":"du Châtelet"}
{"id":3,"given":"Hypatia","language":"en"}
END
diff - data/current/contacts.jsonl <<'END'
{"person":1,"email":"ada@example.org","verified":false}
{"person":2,"email":"emilie@example.org","verified":false}
END

echo '{"steps":[]}' > old-steps.json
expect 3 'is at version 4, but the steps only go up to 1' "$PROGRAM" upgrade data old-steps.json

expect 0 'committed version 1 of 4' "$PROGRAM" rollback data "$steps" --to 1
cmp "$example/data/people.jsonl" data/current/people.jsonl
[ ! -e data/current/contacts.jsonl ]

# A writer with no lock is noticed while it has a record file open.
exec 3>> data/current/people.jsonl
expect 4 'has people.jsonl open for writing' "$PROGRAM" upgrade data "$steps"
exec 3>&-
[ "$(ls data/versions)" = 1 ]

# That goes for each file that a step names, and for a rollback too.
expect 0 'up to date' "$PROGRAM" upgrade data "$steps"
exec 3>> data/current/contacts.jsonl
expect 4 'has contacts.jsonl open for writing' "$PROGRAM" rollback data "$steps" --to 3
exec 3>&-
[ "$(ls data/versions)" = 4 ]

# A data folder's versions aren't adopted, even from inside them, or by a name that isn't UTF-8.
odd=$(printf 'not\377utf8')
cp -a data "$odd"
expect 2 'is part of a data folder' "$PROGRAM" upgrade "$odd/current/.." "$steps" --init
(cd "$odd/versions/4" && expect 2 'is part of a data folder' "$PROGRAM" init kept/new)
[ "$(ls "$odd/versions/4/kept")" = 2 ]

# Copying a backup over the folder moves the marker back, and the newer version is spared.
cp -R "$example/data" restored
chmod -R u+w restored
expect 0 'at version 1' "$PROGRAM" init restored
cp -a restored backup
expect 0 'up to date' "$PROGRAM" upgrade restored "$steps"
echo '{"id":9}' >> restored/current/people.jsonl
cp -aT backup restored
expect 0 'restored/versions/4-spared.1' "$PROGRAM" upgrade restored "$steps"
grep -qF '{"id":9}' restored/versions/4-spared.1/files/people.jsonl

# An absolute link to one of the folder's own files would lead nowhere once init had moved them.
mkdir linked
echo text > linked/note
ln -s "$PWD/linked/note" linked/latest
expect 5 'make it relative' "$PROGRAM" init linked
[ "$(cat linked/latest)" = text ]
