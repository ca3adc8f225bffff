// attendants [OUTLINE] [--svg FILE] [--no-maps] [--brief]
import cli
import io
import system
import ./drawing { drawing }
import ./layout
import ./plan { Plan }
import ./report { brief_report, report }
import ./room { Room }
import ./svg_file { SvgRefusal, is_protected, plan_and_save_pictures, svg_start }

// Pictures are only saved where the latest look found nothing to protect, and all the slow work
// comes before that look. No file is written in any other way.
claim before io.save_or_print(out, _) {
  out is some(path)
    and last is_protected(path) returned false
    and after Plan.new returned _ { is_protected called }
    and after drawing returned _ { is_protected called }
}

claim never uses files except [files.read, io.save_or_print]

// Chooses posts from which volunteers see the whole floor of a gallery.
data Options {
  outline: cli.File?,  // corners as x y in cm, then any pillar, box or desk (default: stdin)
  svg: cli.File?,      // also save the plan as pictures
  no_maps: Bool,       // print only the words
  brief: Bool,         // print only the report's first and last lines
}

Options is cli.Cli { outline as "OUTLINE", svg as "--svg FILE" }

fn report_error(exit_code: u8, message: Str) -> u8 {
  io.report(exit_code, "attendants: {system.unquoted_line(message)}")
}

fn read_input(file: cli.File?) -> List<u8> {
  reader = io.reader_or_stdin(file?.path())
  reader.read_all()
}

fn plan_and_report(take gallery: Room, options: Options) {
  plan = match options.svg {
    some(svg) => plan_and_save_pictures(gallery, svg.path())
    none => Plan(gallery)
  }

  text = if options.brief {
    brief_report(plan)
  } else {
    report(plan, has_maps: not options.no_maps)
  }

  io.with_stdout(add => add(text))
}

fn main() -> u8 {
  options = cli.read<Options>("attendants") catch e { return cli.report(e) }
  input = read_input(options.outline) catch e { return report_error(2, "{e}") }
  gallery = layout.parse(input.utf8_lossy()) catch e { return report_error(1, "{e}") }
  plan_and_report(gallery, options) catch e {
    return match e {
      SvgRefusal(:protected) =>
        report_error(2, "--svg only replaces a file that's empty or begins with {svg_start}")
      SvgRefusal(:unreadable(cause)) => report_error(3, "can't check --svg: {cause}")
      io.Error(cause) => report_error(3, "output was lost: {cause}")
    }
  }

  0
}
