// The command line, and the exit codes.
import cli
import io
import ./commands/init
import ./commands/rollback
import ./commands/runs { Request }
import ./commands/status
import ./commands/undos { Ways }
import ./commands/upgrade
import ./output
import ./refusals { Reason, Refusal, Reported }
import ./steps { Step, Version }

// Carries a folder of record files through ordered format changes.
data Options {
  wait: Duration = 10s,  // how long to wait for another program's lock on the folder
  command: Command,
}

Options is cli.Cli { wait as "--wait DURATION", command as "COMMAND" }

type Command =
  | init(folder: cli.File)  // make a folder's files, if it has any, version 1
  | status(folder: cli.File, steps: cli.File)  // show the folder's version, and what remains
  | upgrade(folder: cli.File, steps: cli.File, Upgrade)  // apply the steps that remain
  | rollback(folder: cli.File, steps: cli.File, Rollback)  // go back to an earlier version

data Upgrade {
  to: Version?,   // stop at this version
  dry_run: Bool,  // only try the steps on the records
  init: Bool,     // first adopt or make the folder, as init does, if it has no version
}

// `to` is required, so that repeating an interrupted command can't go back a version too far.
data Rollback {
  to: Version,      // the version to go back to
  dry_run: Bool,    // only try undoing the steps on the records
  merge: Bool,      // carry newer records back through a step that kept files
  set_aside: Bool,  // go back even if newer records can't, and keep their files
}

Upgrade is cli.Cli { to as "--to VERSION" }
Rollback is cli.Cli { to as "--to VERSION" }

fn read_steps(file: cli.File) -> List<Step> {
  source = io.read(file.path()) catch e { fail Refusal(:request, e.unquoted()) }
  steps.parse(source) catch e { fail Refusal(:request, "{file}: {e}") }
}

fn Options.request(self, folder: cli.File, file: cli.File, is_dry_run: Bool) -> Request {
  Request { path: folder.path(), known: read_steps(file), wait: @wait, is_dry_run }
}

fn run(options: Options) {
  match options.command {
    :init(folder) => init.run(folder.path(), options.wait)
    :status(folder, file) => status.run(folder.path(), read_steps(file), options.wait)
    :upgrade(folder, file, flags) => {
      upgrade.run(options.request(folder, file, flags.dry_run), flags.to, may_adopt: flags.init)
    }
    :rollback(folder, file, flags) => {
      ways = Ways { may_merge: flags.merge, may_set_aside: flags.set_aside }
      rollback.run(options.request(folder, file, flags.dry_run), flags.to, ways)
    }
  }
}

fn report(reason: Reason, message: Str) -> u8 {
  output.tell(message)
  reason.exit_code
}

fn main() -> u8 {
  options = cli.read<Options>("migrate") catch e { return cli.report(e) }
  run(options) catch e {
    return match e {
      Refusal(refusal) => report(refusal.reason, refusal.message)
      Reported(refusal) => refusal.reason.exit_code
      io.Error(error) => report(:folder, error.unquoted())
    }
  }

  0
}
