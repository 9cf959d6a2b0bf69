// steps [--html | --check] [FILE]
//
// Reads a proposal, and prints it with its steps numbered. Warnings go to standard error.
import cli
import io
import system
import ./checks
import ./document
import ./links { Links }
import ./plain_text
import ./web_page

// Numbers and checks algorithms that are written as nested English steps. Reads standard input if
// there's no FILE.
data Options {
  file: cli.FileOrDash?,
  html: Bool,   // print a web page with links, in place of plain text
  check: Bool,  // print only the warnings
} where not (html and check), "--html and --check can't be used together"

Options is cli.Cli { file as "FILE" }

const exit_warnings: u8 = 1
const exit_bad_input: u8 = 2
const exit_output_lost: u8 = 3

fn report_error(exit_code: u8, message: Str) -> u8 {
  claim result == exit_code

  io.report(exit_code, "steps: {system.unquoted_line(message)}")
}

fn main() -> u8 {
  // Each warning is printed, and the exit code is 0 only if there are none.
  claim every checks.run returned found {
    io.print_error.calls.size >= found.size and (result != 0 or found.is_empty())
  }

  // Short of printing its help, it never succeeds without having run the checks.
  claim result != 0 or checks.run returned _ or cli.report called

  options = cli.read<Options>("steps") catch e { return cli.report(e) }
  file = options.file?.file()
  name: Text = if file is some(named) { named.text() } else { "<stdin>" }

  bytes = io.reader_or_stdin(file?.path()).read_all() catch e {
    return report_error(exit_bad_input, "{e}")
  }

  source = bytes.utf8() else return report_error(exit_bad_input, "{name}: the text isn't UTF-8")
  sections = document.parse(source) catch e {
    return report_error(exit_bad_input, "{name}:{e.line}: {e.problem.message}")
  }

  links = Links(sections)
  warnings = checks.run(links)
  for warning in warnings { io.print_error("{name}:{warning.text(links)}") }

  if not options.check {
    page = if options.html { web_page.render(links) } else { plain_text.render(links) }
    io.with_stdout(add => add(page)) catch e {
      return report_error(exit_output_lost, "the output is incomplete: {e.text()}")
    }
  }

  if warnings.is_empty() { 0 } else { exit_warnings }
}
