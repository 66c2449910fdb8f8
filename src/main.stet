// The command, which connects the library in flock/ to files.
import cli
import io
import system
import time { Date }
import ./flock/corrections { Change }
import ./flock/event_file { EventFile }
import ./flock/events { Event, Product }
import ./flock/flock { History }
import ./flock/refusals { Refusal }
import ./flock/rules
import ./report

// A file is only ever replaced whole, and only by `correct`.
claim never uses files except [files.read, io.update]
claim never uses io.update except [correct]

// Tracks poultry cohorts and their withdrawal periods.
type Command =
  | show(events: cli.File, date: Date, Show)  // print each cohort at the end of DATE (YYYY-MM-DD)
  | recall(events: cli.File)  // print the sales that need recalling
  | correct(events: cli.File, correction: cli.File)  // make all of its changes, or none

data Show {
  product: Product?,  // only count its periods, and not the longer of each treatment's
}

Command is cli.Cli
Show is cli.Cli { product as "--product" }

type ErrorCode = u8 where it > 0
type Failure { exit_code: ErrorCode, message: Text }

// What a correction is to save, and then to print.
type Corrected { text: Text, notice: Text }

const exit_refused: ErrorCode = 1
const exit_bad_file: ErrorCode = 2

fn main() -> u8 {
  // The command that was typed is run once, and the exit code is 0 just if it succeeds.
  claim cli.read<Command> called and run.calls.size <= 1
  claim after cli.read<Command> returned typed { run(typed) called }
  claim never uses files except [run]
  claim if run returned _ { result == 0 }
  claim if run failed { result != 0 }

  // If the last of two `--product`s won, a cohort could look clear for both.
  command = cli.read<Command>("flock", reject_repeats: true) catch e { return cli.report(e) }
  run(command) catch e {
    return match e {
      Failure(failure) => complain(failure.exit_code, failure.message)
      io.Error(error) => complain(exit_bad_file, "{error.unquoted()}")
    }
  }

  0
}

fn run(command: Command) {
  // Only `correct` saves, nothing saves twice, and a command only succeeds if its own job did.
  claim if command is not :correct(_, _) { io.update never called }
  claim io.update.calls.size <= 1
  claim if succeeds {
    match command {
      :show(events, date, options) => show(events.path(), date, options.product) returned _
      :recall(events) => recall(events.path()) returned _
      :correct(events, correction) => correct(events.path(), correction.path()) returned _
    }
  }

  match command {
    :show(events, date, options) => show(events.path(), date, options.product)
    :recall(events) => recall(events.path())
    :correct(events, correction) => correct(events.path(), correction.path())
  }
}

fn show(path: Path, date: Date, product: Product?) {
  claim never uses files except [files.read]

  // It prints the library's answer for that file, date and product, and nothing else.
  claim if succeeds {
    any io.read_text(from, _) returned text {
      from == path
        and event_file.read_events(text) returns recorded
        and History.new(recorded) returns history
        and io.printed() == report.status_table(history.on(date, product), date).bytes
    }
  }

  history = read_history(path)
  io.with_stdout(print => print(report.status_table(history.on(date, product), date)))
}

fn recall(path: Path) {
  claim never uses files except [files.read]

  // It prints the library's list for that file, and nothing else.
  claim if succeeds {
    any io.read_text(from, _) returned text {
      from == path
        and event_file.read_events(text) returns recorded
        and History.new(recorded) returns history
        and io.printed() == report.recall_list(history.recalls()).bytes
    }
  }

  history = read_history(path)
  io.with_stdout(print => print(report.recall_list(history.recalls())))
}

fn correct(path: Path, correction_path: Path) {
  // It saves once, to the event file, and with the changes that the correction file holds.
  claim io.update.calls.size <= 1
  claim before io.update(target, _, _, _) { target == path }
  claim if succeeds { io.update returned _ }
  claim before corrected_file(_, _, changes) {
    any io.read_text(from, _) returned text {
      from == correction_path and event_file.read_correction(text) returns read and read == changes
    }
  }

  // It only prints once it has saved, and only succeeds if it has printed all of that save's news.
  claim before io.write_stdout(_) { io.update returned _ }
  claim if succeeds {
    last corrected_file(_, _, _) returned corrected and io.printed() == corrected.notice.bytes
  }

  correction = io.read_text(correction_path)
  changes = event_file.read_correction(correction) catch e { fail bad_file(correction_path, "{e}") }

  // Runs take turns here, so each correction is checked against the history that it's saved into.
  var notice = ""
  io.update(path, contents => {
    claim if succeeds {
      contents is some(bytes)
        and bytes.utf8() is some(text)
        and corrected_file(path, text, changes) returns wanted
        and result == wanted.text.bytes
    }

    saved = contents else fail io.error(path, :missing)
    corrected = corrected_file(path, saved.utf8() else fail io.error(path, :not_utf8), changes)
    notice = take corrected.notice
    corrected.text.into_bytes()
  }) catch io.Error(error) {
    // A save can fail after it has replaced the file, and a second try would then find no news.
    if not notice.is_empty() { fail untold(error, "may have been saved") }
    fail error
  }

  if notice.is_empty() { return }
  io.write_stdout(notice) catch error { fail untold(error, "was saved") }
}

fn corrected_file(path: Path, text: Str, changes: [Change]) -> Corrected fails Failure {
  // It has the file's events in their order, with just those changes, and they make a history.
  // The notice has what that changed among the sales to recall.
  claim if succeeds {
    event_file.read_events(text) returns recorded and any kept: List<Event> {
      rules.changes_fit(recorded, changes)
        and kept == rules.corrected(recorded, changes)
        and History.new(kept) returns history
        and result.text == event_file.write_events(kept, event_file.has_egg_columns(text))
        and result.notice == report.recall_notice(history.recall_changes_since(recorded))
    }
  }

  EventFile { events: recorded, has_egg_columns } = read_event_file(path, text)
  history = History.new_corrected(recorded, changes) catch refusal {
    fail refused_correction(path, recorded, refusal)
  }

  Corrected {
    text: event_file.write_events(history.events, has_egg_columns),
    notice: report.recall_notice(history.recall_changes_since(recorded)),
  }
}

fn read_history(path: Path) -> History {
  recorded = read_event_file(path, io.read_text(path)).events
  History.new(recorded) catch refusal { fail refused_file(path, refusal) }
}

fn read_event_file(path: Path, text: Str) -> EventFile fails Failure {
  event_file.read_file(text) catch e { fail bad_file(path, "{e}") }
}

fn refused_file(path: Path, refusal: Refusal) -> Failure {
  Failure { exit_code: exit_refused, message: "{path}: {refusal}" }
}

// The library gives the same refusal whether the event file already used an id twice, or the
// correction adds one that's in use. No correction can mend the first, so that's reported as a
// fault of the event file, as `show` reports it.
fn refused_correction(path: Path, recorded: [Event], refusal: Refusal) -> Failure {
  is_files_fault = refusal is :duplicate_id(_) and flock.repeated_id(recorded) is not none
  if is_files_fault { return refused_file(path, refusal) }
  Failure { exit_code: exit_refused, message: "correction refused: {refusal}" }
}

fn bad_file(path: Path, reason: Str) -> Failure {
  Failure { exit_code: exit_bad_file, message: "{path}: {reason}" }
}

fn untold(error: io.Error, outcome: Str) -> Failure {
  advice = "the correction {outcome}, and changes what to recall, so run recall"
  Failure { exit_code: exit_bad_file, message: "{error.unquoted()}; {advice}" }
}

fn complain(exit_code: ErrorCode, message: Str) -> u8 {
  io.report(exit_code, "flock: {system.unquoted_line(message)}")
}
