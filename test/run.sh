#!/bin/sh
# Tries the built program, $PROGRAM, on a real disk. It runs in an empty folder.
set -eu

mkdir -p data/photos
echo '{"id":1}' > data/people.jsonl
"$PROGRAM" init data
[ "$(readlink data/current)" = versions/1/files ]
[ "$(cat data/current/people.jsonl)" = '{"id":1}' ]
