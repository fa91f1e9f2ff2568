// The command line: reads the files, prints the report and chooses the exit code.
import cli
import io
import printf
import system
import ./checks
import ./decks
import ./jobs { Job }
import ./lines { Mistake }
import ./tables { Table }
import ./xyz

// Checks quantum chemistry jobs before they go to the queue. Exits with 0 if they all pass, 1 if
// one doesn't, and 2 if a file can't be read.
data CommandLine {
  table_file: cli.File,  // the elements and the available settings
  allow_warnings: Bool,  // pass a job that has only warnings
  job_files: JobFiles,   // Gaussian decks (.gjf or .com), or XYZ jobs with charge=N unpaired=N
}

type JobFiles = List<cli.File> where it.size > 0

CommandLine is cli.Cli { table_file as "-t --table TABLE", job_files as "JOB" }

// A run exits with the highest of its files' codes.
const exit_passed: u8 = 0
const exit_failed: u8 = 1
const exit_unreadable: u8 = 2

// Says why a file can't be used, with its name.
type Unreadable { message: Text }

fn load<T: Owned>(file: cli.File, parse: fn(Str) -> T fails Mistake) -> T {
  bytes = io.read(file.path()) catch e { fail Unreadable { message: "{e.unquoted()}" } }

  // Bytes that aren't UTF-8 are harmless in a title, and are refused wherever they'd matter.
  parse(lines.without_marks(bytes.utf8_lossy())) catch e {
    fail Unreadable { message: "{file.text()}:{e.line}: {e.message}" }
  }
}

fn report_unreadable(e: Unreadable) -> u8 {
  io.report(exit_unreadable, "molcheck: {system.unquoted_line(e.message)}")
}

// Names and symbols come from outside, so they may hold a terminal's control characters.
fn print_at(file: cli.File, line: Int, message: Str) {
  Console.print(printf.replace_control_chars("{file.text()}:{line}: {message}"))
}

spec fn job_passes(job: Job, known: Table, allows_warnings: Bool) -> Bool {
  checks.check_job(job, known) returns _
    and checks.passes(checks.check_job(job, known), allows_warnings)
}

fn report_job(file: cli.File, job: Job, known: Table, allows_warnings: Bool) -> u8 {
  claim result == if job_passes(job, known, allows_warnings) { exit_passed } else { exit_failed }

  findings = checks.check_job(job, known)
  for finding in findings {
    message = finding.message(job.options.format)
    print_at(file, finding.line(), "{finding.severity().name}: {message}")
  }

  if not checks.passes(findings, allows_warnings) { return exit_failed }

  print_at(file, job.line, "ok")
  exit_passed
}

fn report_file(file: cli.File, known: Table, allows_warnings: Bool) -> u8 {
  claim if result == exit_passed {
    any xyz.parse(_) returned parsed {
      every job in parsed { job_passes(job, known, allows_warnings) }
    }
      or any decks.parse(_, _) returned parsed {
        every job in parsed { job_passes(job, known, allows_warnings) }
      }
  }

  loaded = load(file, text => {
    if decks.is_deck(file.text()) { decks.parse(text, known) } else { xyz.parse(text) }
  }) catch e {
    return report_unreadable(e)
  }

  var code = exit_passed
  for done, job in loaded {
    invariant if code == exit_passed {
      every i in 0..done { job_passes(loaded[i], known, allows_warnings) }
    }

    code = max(code, report_job(file, job, known, allows_warnings))
  }

  code
}

spec fn has_passed(file: cli.File, known: Table, allows_warnings: Bool) -> Bool {
  any report_file(checked, against, allowed) returned code {
    identical(checked, file)
      and identical(against, known)
      and allowed == allows_warnings
      and code == exit_passed
  }
}

fn main() -> u8 {
  // Unless it only shows its help, a run exits with 0 only if it read the table, and each file that
  // was named passed against it.
  claim if result == exit_passed {
    cli.read<CommandLine> failed _ or any cli.read<CommandLine>(_, _, _, _, _) returned command {
      any tables.parse(_) returned known {
        every file in command.job_files { has_passed(file, known, command.allow_warnings) }
      }
    }
  }

  command = cli.read<CommandLine>("molcheck") catch e { return cli.report(e) }
  known = load(command.table_file, text => tables.parse(text)) catch e {
    return report_unreadable(e)
  }

  var code = exit_passed
  for done, file in command.job_files {
    invariant if code == exit_passed {
      every i in 0..done {
        has_passed(command.job_files[i], known, command.allow_warnings)
      }
    }

    code = max(code, report_file(file, known, command.allow_warnings))
  }

  code
}
