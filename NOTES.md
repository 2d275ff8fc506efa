# Notes

## Open questions
- The spec names no record format. Record files are taken to be JSON Lines: one object on each line.
- The spec doesn't say what a rollback does with records that were written after the upgrade. They
  are carried back where that loses nothing. Otherwise the rollback is refused, unless the user asks
  for the newer files to be set aside.
- The spec doesn't say what counts as information. Here it is every field and value, the order of
  the records, and whether a file exists. Spacing, escapes and the order of a record's fields aren't.

## Rules that must always hold
1. The version that my folder says it has is the version of the files that I open, whenever the
   runner is killed or the power fails.
2. An upgrade never costs me anything: either its step can be undone on my records, or my previous
   files are kept.
3. A rollback gives me back the records that I had, and never throws away what I wrote since.
4. After an interruption, the same command finishes the job, and no step is applied twice.
5. A folder from a newer release is left exactly as it is.
6. Looking changes nothing: not a status, not a dry run, and not a run that my records don't fit.
7. What a step doesn't name stays as it was: other fields, other files, and who may read them.
