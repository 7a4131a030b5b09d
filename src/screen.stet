// The scorer's screen, which is standard error. It may stall, as a terminal does at Ctrl-S.
import exec { Exec }
import io
import net
import tasks

// There's no stream if the system can't give one, and a stall then blocks the whole program.
pub type Screen { stream: net.ConnId? }

pub fn Screen.open() -> Screen {
  Screen { stream: if Exec.standard_stream(:error) is :ok(stream) { stream } else { none } }
}

// Waits until the note is written, even after a signal, while other tasks go on. A write that fails
// is ignored, since followers still need their updates and there's nowhere to report it.
pub fn Screen.show(self, note: Str) {
  line = "  > {note}"
  stream = @stream else return io.print_error(line)
  _ = tasks.uncanceled(forever, () => Net.write(stream, "{line}\n"))
}
