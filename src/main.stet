// attendants [OUTLINE] [--svg FILE] [--no-maps] [--brief]
import cli
import io
import system
import ./drawing { drawing }
import ./layout
import ./plan { Plan }
import ./report { brief_report, report }
import ./room { Room }

// Pictures are only saved where the latest look found nothing to protect, and all the slow work
// comes before that look. No file is written in any other way.
claim before io.save_or_print(out, _) {
  out is some(path)
    and last is_protected(path) returned false
    and after Plan.new returned _ { is_protected called }
    and after drawing returned _ { is_protected called }
}

claim never uses files except [files.read, io.save_or_print]

// Chooses posts from which volunteers see the whole floor of a gallery.
data Options {
  outline: cli.File?,  // corners as x y in cm, then any pillar, box or desk (default: stdin)
  svg: cli.File?,      // also save the plan as pictures
  no_maps: Bool,       // print only the words
  brief: Bool,         // print only the report's first and last lines
}

Options is cli.Cli { outline as "OUTLINE", svg as "--svg FILE" }

fn report_error(exit_code: u8, message: Str) -> u8 {
  io.report(exit_code, "attendants: {system.unquoted_line(message)}")
}

fn read_input(file: cli.File?) -> List<u8> {
  reader = io.reader_or_stdin(file?.path())
  reader.read_all()
}

const svg_start = "<svg"

// Pictures that are sent to these are only added to the stream, even if that leads to a file.
const output_streams: List<Text> = ["/dev/stdout", "/dev/stderr", "/dev/fd/1", "/dev/fd/2"]

// Whether saving here would replace an ordinary file that's neither empty nor pictures. Nothing
// else is read, because reading a named pipe or a terminal would wait.
fn is_protected(path: Path) -> Bool {
  if output_streams.has(path.display()) or io.stat(path)?.kind != :file { return false }
  file = io.open(path)
  if file.size() == 0 { return false }
  not (file.read_exact(0, svg_start.size) is some(start) and start == svg_start.bytes)
}

type SvgRefusal = protected | unreadable(io.Error)

fn check_svg(path: Path) {
  is_refused = is_protected(path) catch e { fail SvgRefusal.unreadable(e) }
  if is_refused { fail SvgRefusal.protected }
}

fn write_plan(take gallery: Room, options: Options) {
  // This only spares the wait for a refusal. The file may change during the search.
  if options.svg is some(svg) { check_svg(svg.path()) }

  plan = Plan(gallery)
  if options.svg is some(svg) { save_pictures(svg.path(), drawing(plan)) }
  text = if options.brief {
    brief_report(plan)
  } else {
    report(plan, has_maps: not options.no_maps)
  }

  io.with_stdout(add => add(text))
}

fn save_pictures(path: Path, pictures: Str) {
  check_svg(path)
  io.save_or_print(path, add => add(pictures))
}

fn main() -> u8 {
  options = cli.read<Options>("attendants") catch e { return cli.report(e) }
  input = read_input(options.outline) catch e { return report_error(2, "{e}") }
  gallery = layout.parse(input.utf8_lossy()) catch e { return report_error(1, "{e}") }
  write_plan(gallery, options) catch e {
    return match e {
      SvgRefusal(:protected) =>
        report_error(2, "--svg only replaces a file that's empty or begins with {svg_start}")
      SvgRefusal(:unreadable(cause)) => report_error(3, "can't check --svg: {cause}")
      io.Error(cause) => report_error(3, "output was lost: {cause}")
    }
  }

  0
}
