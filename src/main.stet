// shapes [--size NAME=N]... [--strict] [FILE]
import big
import cli
import io
import scan
import system
import ./checker
import ./poly { Sizes }
import ./report
import ./tokens { Mistake }

// Checks the array shapes in a program without running it. With no FILE, reads standard input.
// Exits with 0 if they fit, 1 if they don't or might not, and 2 if the program can't be read.
data Options {
  file: cli.FileOrDash?,
  sizes: List<Text>,  // give a size a value, as in rows=100
  strict: Bool,       // exit with 1 for a warning too
}

Options is cli.Cli { file as "FILE", sizes as "-s --size NAME=N" }

const fits = 0
const does_not_fit = 1
const unreadable = 2
const output_lost = 3

fn complain(exit_code: u8, message: Str) -> u8 {
  io.report(exit_code, "shapes: {system.unquoted_line(message)}")
}

type BadSize { message: Text }

fn parse_size(argument: Str) -> (Str, big.Integer)? {
  (name, some(digits)) = argument.cut('=') else return none
  number = try big.Nat.parse_decimal(digits, digits.size)
  if number.is_zero() { none } else { (name, number.to_integer()) }
}

fn parse_sizes(arguments: [Text]) -> Sizes {
  var sizes: Sizes = Map()
  for argument in arguments {
    (name, number) = parse_size(argument)
      else fail BadSize { message: "--size {argument}: expected NAME=N, where N is 1 or more" }
    if sizes.has(name) { fail BadSize { message: "--size gives `{name}` twice" } }
    sizes[name] = number
  }

  sizes
}

fn read_input(file: cli.FileOrDash?) -> List<u8> {
  var reader = io.reader_or_stdin(file?.path())
  reader.read_all()
}

fn main() -> u8 {
  options = cli.read<Options>("shapes") catch e { return cli.report(e) }
  sizes = parse_sizes(options.sizes) catch e { return complain(unreadable, e.message) }
  name = options.file?.text() else "-"
  input = read_input(options.file) catch e { return complain(unreadable, "{e}") }
  source = input.utf8() else return complain(unreadable, "{name}: the program isn't UTF-8 text")
  analysis = checker.check(source, sizes) catch e {
    message = match e {
      Mistake(mistake) => {
        at = scan.position(source, mistake.at)
        "{name}:{at.line}:{at.column}: {mistake.message}"
      }
      checker.NoSuchSize(size) => "--size: the program has no unknown size named `{size.name}`"
    }

    return complain(unreadable, message)
  }

  io.with_stdout(add => add(report.write(analysis))) catch e {
    return complain(output_lost, "the report is incomplete: {e}")
  }

  is_refused =
    analysis.verdict is not :fits(_) or options.strict and analysis.findings.warnings.size > 0
  if is_refused { does_not_fit } else { fits }
}
