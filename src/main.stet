import cli
import io
import system
import ./plan { Plan }
import ./report { report }
import ./room

// Chooses posts from which volunteers see the whole floor of a gallery.
data Options {
  outline: cli.File?,  // one corner on each line, as x and y in cm (default: standard input)
}

Options is cli.Cli { outline as "OUTLINE" }

fn report_error(exit_code: u8, message: Str) -> u8 {
  io.report(exit_code, "attendants: {system.unquoted_line(message)}")
}

fn read_input(file: cli.File?) -> List<u8> {
  reader = io.reader_or_stdin(file?.path())
  reader.read_all()
}

fn main() -> u8 {
  options = cli.read<Options>("attendants") catch e { return cli.report(e) }
  input = read_input(options.outline) catch e { return report_error(2, "{e}") }
  gallery = room.parse(input.utf8_lossy()) catch e { return report_error(1, "{e}") }
  io.with_stdout(add => add(report(Plan(gallery)))) catch e {
    return report_error(3, "the output is incomplete: {e}")
  }

  0
}
