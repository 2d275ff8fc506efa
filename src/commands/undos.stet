// Takes a step's files back to before it, in memory. There are three ways: undoing its changes,
// restoring the files that it kept, and merging today's records with those.
import /src/data_folder { DataFolder }
import /src/edits { Matching }
import /src/history { KeptFile }
import /src/merges { BadKey, Original, Tally }
import /src/moves { Side }
import /src/record_files { BadLines, BadRecord, Files, RecordFile, Sieve, hold_the_same }
import /src/refusals { Refusal }
import /src/steps { Step }
import /src/trials { Loss }
import ./messages { misfit, title }

// What a rollback may do about records that were written since the upgrade.
pub data Ways { may_merge: Bool, may_set_aside: Bool }

fn Ways.bad_lines(self) -> BadLines {
  if @may_set_aside { :leave_out } else { :refuse }
}

// How undoing a step went. `loss` is what it lost of what was written since.
pub data Undo { loss: Loss?, merged: List<Tally> = [] }

pub fn Undo.is_merge(self) -> Bool { not @merged.is_empty() }

// Chooses the way back, by what the step kept and what the user asked for.
pub fn try_undo(folder: DataFolder, step: Step, edit files: Files, ways: Ways) -> Undo {
  spec receipt = folder.history.receipts[step.version - 2]

  // A step is merged just if the user asked, and it kept files, any of which has changed.
  claim if succeeds {
    result.is_merge()
      == (ways.may_merge
        and receipt.kept is some(list)
        and any kept in list { (old files).get(kept.name)?.digest() != kept.after })
  }

  claim if succeeds {
    match receipt.kept {
      none => is_undone(step, receipt.matching(), ways.bad_lines(), old files, files, result.loss)
      some(_) if result.is_merge() => is_merged(step, old files, files, result.loss)
      some(list) => is_restored(list, old files, files, result.loss)
    }
  }

  applied = folder.history.receipts[step.version - 2]
  (matching, bad_lines) = (applied.matching(), ways.bad_lines())
  kept_files = applied.kept else return undo_changes(step, edit files, matching, bad_lines)
  changed = kept_files.filter(kept => history.digest_of(files, kept.name) != kept.after)
  if ways.may_merge and not changed.is_empty() {
    keys = keys_of(step, changed)
    original = read_original(folder, step, kept_files)
    return merge(step, original, keys, edit files, matching, bad_lines)
  }

  restore(folder, step, kept_files, edit files)
  Undo { loss: changed.first().map(kept => Loss { first: :file(kept.name) }) }
}

// Applying the step again gives the newer files back.
spec fn leads_back(step: Step, newer: Files, older: Files) -> Bool {
  trials.applied(step, older) returns again and hold_the_same(newer, again)
}

// A step that kept nothing is undone in the way that was tried, and what's left out is a loss.
spec fn is_undone(
  step: Step,
  matching: Matching,
  bad_lines: BadLines,
  newer: Files,
  older: Files,
  loss: Loss?,
) -> Bool {
  trials.undone(step, newer, matching, Sieve(bad_lines)) returns back
    and identical(older, back.files)
    and match loss {
      some(lost) => back.is_reported_in(lost)
      none => back.left_out.is_empty() and leads_back(step, newer, older)
    }
}

fn undo_changes(step: Step, edit files: Files, matching: Matching, bad_lines: BadLines) -> Undo {
  claim if succeeds {
    not result.is_merge() and is_undone(step, matching, bad_lines, old files, files, result.loss)
  }

  loss = trials.retreat(step, edit files, matching, bad_lines) catch bad {
    fail misfit("undoing {title(step)}", bad)
  }

  Undo { loss }
}

// Each kept file gets back the records that it had, or is removed if it didn't exist, and no other
// changes.
spec fn has_kept_files_back(kept_files: [KeptFile], newer: Files, older: Files) -> Bool {
  (every name: Text {
    kept_files.any(kept => kept.name == name) or older.get(name) == newer.get(name)
  })
    and every kept in kept_files {
      any same in kept_files {
        same.name == kept.name and older.get(kept.name)?.digest() == same.before
      }
    }
}

// That loses nothing only if every one is still as the step left it.
spec fn is_restored(kept_files: [KeptFile], newer: Files, older: Files, loss: Loss?) -> Bool {
  has_kept_files_back(kept_files, newer, older)
    and (loss is none) == every kept in kept_files { newer.get(kept.name)?.digest() == kept.after }
}

fn restore(folder: DataFolder, step: Step, kept_files: [KeptFile], edit files: Files) {
  claim if succeeds { has_kept_files_back(kept_files, old files, files) }

  for kept in kept_files {
    newer = files.swap_remove(kept.name)
    older = folder.read_kept(step.version - 1, kept) else continue
    files[kept.name] = RecordFile { ..older, origin: newer?.origin else older.origin }
  }
}

// A merge changes only the step's files, and only loses nothing if the step leads back from it.
spec fn is_merged(step: Step, newer: Files, older: Files, loss: Loss?) -> Bool {
  (every name: Text { step.names(name) or older.get(name) == newer.get(name) })
    and (loss is not none or leads_back(step, newer, older))
}

fn merge(
  step: Step,
  original: Original,
  keys: [Side],
  edit files: Files,
  matching: Matching,
  bad_lines: BadLines,
) -> Undo {
  claim if succeeds {
    result.merged.size == keys.size and is_merged(step, old files, files, result.loss)
  }

  merged = merges.merge(step, original, keys, edit files, matching, bad_lines) catch e {
    fail match e {
      BadRecord(bad) => misfit("undoing {title(step)}", bad)
      BadKey(key) => would_mismatch(step, key.record)
    }
  }

  Undo { loss: merged.loss, merged: merged.tallies }
}

// Returns the key of each of these files, in order of name.
fn keys_of(step: Step, changed: [KeptFile]) -> List<Side> {
  names: List<Text> = changed.map(kept => copy kept.name).sorted()
  keyless = names.filter(name => not step.keys.has(name))
  if not keyless.is_empty() {
    problem = "{title(step)} can't be merged without a key for {keyless.join(", ")}"
    fail Refusal(:request, "{problem}. Give one in its \"keys\"")
  }

  names.map(file => Side { file, key: step.keys[file] })
}

fn read_original(folder: DataFolder, step: Step, kept_files: [KeptFile]) -> Original {
  // Today's records are matched with just what the upgrade committed.
  claim if succeeds {
    every kept in kept_files { result.after.get(kept.name)?.digest() == kept.after }
  }

  var before = Files()
  for kept in kept_files {
    before[kept.name] = folder.read_kept(step.version - 1, kept) else continue
  }

  damage = Refusal(:folder, "{title(step)} doesn't make of its kept files what the history says")
  after = trials.applied(step, before) catch _ { fail damage }
  if kept_files.any(kept => history.digest_of(after, kept.name) != kept.after) { fail damage }
  Original { before, after }
}

fn would_mismatch(step: Step, bad: BadRecord) -> Refusal {
  problem = "{title(step)} can't be merged by its key for {bad.at.file}"
  Refusal(:records, "{problem}. At line {bad.at.line} of its original result, {bad.reason}")
}
