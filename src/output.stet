// Standard output, and messages on standard error.
import io
import system

pub fn print(text: Str) {
  claim if succeeds { io.printed() == text }

  io.with_stdout(add_output => add_output(text))
}

// The message is kept to one line, whatever names it has.
pub fn warn(message: Str) { Log.line("agree: {system.unquoted_line(message)}") }
