// Why the command stops short, whichever job it was doing.
import io
import system

// Each holds the message for the user.
pub type CommandError = bad_input(Text) | unfinished(Text)

// Prints the message, and returns the exit code.
pub fn CommandError.report(self) -> u8 {
  match self {
    :bad_input(message) => report_message(2, message)
    :unfinished(message) => report_message(3, message)
  }
}

fn report_message(exit_code: u8, message: Str) -> u8 {
  io.report(exit_code, "grid-order: {system.unquoted_line(message)}")
}
