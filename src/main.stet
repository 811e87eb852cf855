// shapes [FILE]
import cli
import io
import scan
import system
import ./checker
import ./report

// Checks the array shapes in a program without running it. With no FILE, reads standard input.
// Exits with 0 if they fit, 1 if they don't or might not, and 2 if the program can't be read.
data Options {
  file: cli.FileOrDash?,
  strict: Bool,  // exit with 1 for a warning too
}

Options is cli.Cli { file as "FILE" }

const fits = 0
const does_not_fit = 1
const unreadable = 2
const output_lost = 3

fn complain(exit_code: u8, message: Str) -> u8 {
  io.report(exit_code, "shapes: {system.unquoted_line(message)}")
}

fn read_input(file: cli.FileOrDash?) -> List<u8> {
  var reader = io.reader_or_stdin(file?.path())
  reader.read_all()
}

fn main() -> u8 {
  options = cli.read<Options>("shapes") catch e { return cli.report(e) }
  name = options.file?.text() else "-"
  input = read_input(options.file) catch e { return complain(unreadable, "{e}") }
  source = input.utf8() else return complain(unreadable, "{name}: the program isn't UTF-8 text")
  analysis = checker.check(source) catch mistake {
    at = scan.position(source, mistake.at)
    return complain(unreadable, "{name}:{at.line}:{at.column}: {mistake.message}")
  }

  io.with_stdout(add => add(report.write(analysis))) catch e {
    return complain(output_lost, "the report is incomplete: {e}")
  }

  is_refused =
    analysis.verdict is not :fits(_) or options.strict and analysis.findings.warnings.size > 0
  if is_refused { does_not_fit } else { fits }
}
