// The ways that a command can stop without doing its job.
import io

pub table Reason | exit_code: u8 {
  records        | 1  // The records don't allow it.
  request        | 2  // The command line or the steps file is wrong.
  newer          | 3
  busy           | 4
  folder         | 5  // The folder is damaged, or can't be read or written.
}

pub data Refusal { reason: Reason, message: Text }

pub fn Refusal.new(reason: Reason, take message: Text) -> Refusal { Refusal { reason, message } }

pub const changed_meanwhile = "another program changed the files meanwhile"

pub fn interference() -> Refusal { Refusal(:busy, changed_meanwhile) }

pub fn denial(path: Str, cause: Str) -> Refusal {
  Refusal(:folder, "{path}: access is denied, because {cause}")
}

pub fn unreadable(error: io.Error) -> Refusal {
  if error.reason == :denied { return denial(error.path, "you may not read it") }
  Refusal(:folder, error.unquoted())
}

// A refusal whose message has already been printed.
pub data Reported { reason: Reason }
