// The command line: reads the files, prints the report and chooses the exit code.
import cli
import io
import system
import ./lines { Mistake }
import ./tables

// Checks quantum chemistry jobs before they go to the queue.
data Options {
  table_file: cli.File,  // the elements and the available settings
}

Options is cli.Cli { table_file as "-t --table TABLE" }

const exit_unreadable: u8 = 2

// Bytes that aren't UTF-8 are harmless in a comment, and are refused wherever they'd matter.
fn read_text(file: cli.File) -> Text { io.read(file.path()).utf8_lossy() }

fn report_unreadable(message: Str) -> u8 {
  io.report(exit_unreadable, "molcheck: {system.unquoted_line(message)}")
}

fn main() -> u8 {
  options = cli.read<Options>("molcheck") catch e { return cli.report(e) }
  _ = tables.parse(read_text(options.table_file)) catch e {
    return report_unreadable(match e {
      Mistake(mistake) => "{options.table_file.text()}:{mistake.line}: {mistake.message}"
      io.Error(reason) => "{reason.unquoted()}"
    })
  }

  0
}
