// Writes the saved order's file, and the reports.
import cli
import io
import ./command_error { CommandError }

pub fn refuse_to_overwrite_network(file: cli.File, network_file: cli.File) {
  is_network = io.is_same_file(file.path(), network_file.path()) catch e {
    fail CommandError.bad_input("{e.unquoted()}")
  }

  if is_network {
    fail CommandError.bad_input("--save would overwrite the network")
  }
}

pub fn save(file: cli.File, text: Str) {
  claim never uses files except [io.save_or_print]
  claim before io.save_or_print(path, _) { path == some(file.path()) }
  claim if succeeds { io.save_or_print returned _ }

  io.save_or_print(file.path(), add => add(text)) catch e {
    fail CommandError.unfinished("the order wasn't saved: {e.unquoted()}")
  }
}

pub fn print(text: Str) {
  io.with_stdout(add => add(text)) catch e {
    fail CommandError.unfinished("the report is incomplete: {e}")
  }
}
