// The two ways that a run prints as it goes.
import system

// Prints at once, so that the output of a run that's killed shows how far it got.
pub fn say(line: Str) {
  Console.print(line)
  _ = Stdout.flush()
}

// Prints one line on standard error.
pub fn tell(message: Str) { Log.line("migrate: {system.unquoted_line(message)}") }
