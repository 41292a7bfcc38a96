// How a run ends early.
part of main

// The exit code is 1 if `get` finds nothing, 2 for a bad option or input, and 3 for the output.
data Stop { code: u8, message: Text }

fn bad_option(message: Str) -> Stop { Stop { code: 2, message } }

fn bad_input(source: cli.File, reason: Str) -> Stop {
  Stop { code: 2, message: "{source.text()}: {reason}" }
}

fn cannot_read(e: io.Error) -> Stop { Stop { code: 2, message: e.unquoted() } }
fn cannot_write(e: io.Error) -> Stop { Stop { code: 3, message: e.unquoted() } }
fn not_found(path: Str) -> Stop { Stop { code: 1, message: "there's nothing at {path}" } }

fn Stop.report(self) -> u8 {
  io.report(@code, "slowlink: {system.unquoted_line(@message)}")
}
