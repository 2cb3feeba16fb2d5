// Asks for a line. This is the only place that reads the input.
import io
import tasks

// You typed quit or pressed Ctrl-C, or the input ended.
pub data Quit {}

pub fn ask(question: Str, edit input: io.Reader) -> Text {
  Console.print(question)
  typed = input.read_line() catch io.Error { reason: :canceled, .. } { fail Quit {} }
  line = typed else fail Quit {}

  // Ctrl-C cancels a read that waits, but a line that was typed ahead needs no wait.
  if not tasks.yield_now() { fail Quit {} }
  line.utf8_lossy()
}
