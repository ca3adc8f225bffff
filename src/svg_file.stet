// Saves a plan's pictures for --svg, and guards the file that they would replace.
import io
import ./drawing { drawing }
import ./plan { Plan }
import ./room { Room }

pub const svg_start = "<svg"

// Pictures that are sent to these are only added to the stream, even if that leads to a file.
const output_streams: List<Text> = ["/dev/stdout", "/dev/stderr", "/dev/fd/1", "/dev/fd/2"]

pub type SvgRefusal = protected | unreadable(io.Error)

// The first look only spares the wait for a refusal. The file may change during the slow work, so
// it's the second that protects it, as main.stet claims of the whole program.
pub fn plan_and_save_pictures(take gallery: Room, path: Path) -> Plan {
  claim before Plan.new(_) { last is_protected(path) returned false }

  refuse_if_protected(path)
  plan = Plan(gallery)
  pictures = drawing(plan)
  refuse_if_protected(path)
  io.save_or_print(path, add => add(pictures))
  plan
}

fn refuse_if_protected(path: Path) {
  is_refused = is_protected(path) catch e { fail SvgRefusal.unreadable(e) }
  if is_refused { fail SvgRefusal.protected }
}

// Whether saving here would replace an ordinary file that's neither empty nor pictures. Nothing
// else is read, because reading a named pipe or a terminal would wait.
pub fn is_protected(path: Path) -> Bool {
  if output_streams.has(path.display()) or io.stat(path)?.kind != :file { return false }
  file = io.open(path)
  if file.size() == 0 { return false }
  not (file.read_exact(0, svg_start.size) is some(start) and start == svg_start.bytes)
}
