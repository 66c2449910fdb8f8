// The command, which connects the library in flock/ to files.
import cli
import io
import system
import time { Date }
import ./flock/event_file
import ./flock/flock { History }
import ./report

// Tracks poultry cohorts and their withdrawal periods.
type Command =
  | show(events: cli.File, date: Date)  // print each cohort at the end of DATE (YYYY-MM-DD)
  | correct(events: cli.File, correction: cli.File)  // make all of its changes, or none

Command is cli.Cli

type Failure { exit_code: u8, message: Text }

const exit_refused: u8 = 1
const exit_bad_file: u8 = 2

fn main() -> u8 {
  command = cli.read<Command>("flock") catch e { return cli.report(e) }
  run(command) catch e {
    return match e {
      Failure(failure) => complain(failure.exit_code, failure.message)
      io.Error(error) => complain(exit_bad_file, "{error.unquoted()}")
    }
  }

  0
}

fn run(command: Command) {
  match command {
    :show(events, date) => show(events.path(), date)
    :correct(events, correction) => correct(events.path(), correction.path())
  }
}

fn show(path: Path, date: Date) {
  claim never uses files except [files.read]

  // It prints the library's answer for that file and that date, and nothing else.
  claim if succeeds {
    any io.read_text(from, _) returned text {
      from == path
        and event_file.read_events(text) returns recorded
        and History.new(recorded) returns history
        and io.printed() == report.status_table(history.on(date), date).bytes
    }
  }

  history = read_history(path, io.read_text(path))
  io.with_stdout(print => print(report.status_table(history.on(date), date)))
}

fn correct(path: Path, correction_path: Path) {
  correction = io.read_text(correction_path)
  changes = event_file.read_correction(correction) catch e { fail bad_file(correction_path, "{e}") }

  // Runs take turns here, so each correction is checked against the history that it's saved into.
  io.update(path, contents => {
    saved = contents else fail io.error(path, :missing)
    var history = read_history(path, saved.utf8() else fail io.error(path, :not_utf8))
    history.correct(changes) catch refusal {
      fail Failure { exit_code: exit_refused, message: "correction refused: {refusal}" }
    }

    event_file.write_events(history.events).into_bytes()
  })
}

fn read_history(path: Path, text: Str) -> History fails Failure {
  recorded = event_file.read_events(text) catch e { fail bad_file(path, "{e}") }
  History.new(recorded) catch refusal {
    fail Failure { exit_code: exit_refused, message: "{path}: {refusal}" }
  }
}

fn bad_file(path: Path, reason: Str) -> Failure {
  Failure { exit_code: exit_bad_file, message: "{path}: {reason}" }
}

fn complain(exit_code: u8, message: Str) -> u8 {
  io.report(exit_code, "flock: {system.unquoted_line(message)}")
}
