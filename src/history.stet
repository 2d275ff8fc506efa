// What each version records about the steps that led to it.
import json { Json }
import ./edits { Matching }
import ./record_files { Files }
import ./steps { Step }

// The receipt at index i is for the step to version i + 2.
pub data History { receipts: List<Receipt> = [] }

pub History is Json { is_saved = true }

// `kept` is none if the step lost nothing. Otherwise it has each file that the step names.
pub data Receipt { fingerprint: Text, kept: List<KeptFile>? = none, tried: Matching? = none }

// The first release's receipts don't say how their steps were tried.
pub fn Receipt.matching(self) -> Matching { @tried else :by_spelling }

// The digests of a file from before and after its step, or none where it didn't exist.
pub data KeptFile { name: Text, before: Text?, after: Text? }

pub fn digest_of(files: Files, name: Str) -> Text? { files.get(name)?.digest() }

pub fn kept_files(step: Step, before: Files, after: Files) -> List<KeptFile> {
  claim result.map(kept => kept.name) == step.file_names()
  claim every kept in result {
    kept.before == before.get(kept.name)?.digest() and kept.after == after.get(kept.name)?.digest()
  }

  step.file_names().map(name => {
    KeptFile { name, before: digest_of(before, name), after: digest_of(after, name) }
  })
}
