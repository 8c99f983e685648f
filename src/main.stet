// Runs the conversion that the command line asks for, and turns how it ended into an exit code.
import io
import system
import ./command_line
import ./conversion { run }
import ./failures { Failure, FailureKind }
import ./hints { BadHint }

fn main() -> u8 {
  // A run that fails never exits with 0, and nothing else changes a file.
  claim if result == 0 { run never failed }
  claim never uses files except [run]

  options = command_line.read() catch e { return command_line.answer(e) }
  run(options) catch e {
    return match e {
      Failure(failure) => stop(failure.kind, failure.message)
      BadHint(bad) => stop(:bad_argument, "{bad.file_name}: line {bad.line_number}: {bad.message}")
    }
  }

  0
}

fn stop(kind: FailureKind, message: Str) -> u8 {
  claim result != 0

  io.report(kind.exit_code, "tagfolders: {system.unquoted_line(message)}")
}
