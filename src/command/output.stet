// Saves and prints, and keeps the output from harming an input or being spoiled by the report.
part of main

// Whether the system has said that these aren't the same file.
spec fn is_apart(input: Path, output: Path) -> Bool {
  io.is_same_file(input, output) returned false
}

fn refuse_to_replace(source: cli.File, out: cli.File) fails Stop {
  // The comparison can fail for either file, so the output is tried alone first.
  _ = io.stat(out.path()) catch e { fail cannot_write(e) }
  is_same = io.is_same_file(source.path(), out.path()) catch e { fail cannot_read(e) }
  if is_same {
    fail bad_input(source, "the output would replace this input")
  }
}

// Whether it's the file or the pipe behind a standard stream. /dev/null or a terminal keeps nothing
// that could be spoiled.
fn is_printed_to(path: Path) -> Bool {
  found = io.stat(path) else return false
  found.kind != :char_device
    and (io.is_same_file(path, "/dev/stdout") or io.is_same_file(path, "/dev/stderr"))
}

fn refuse_to_mix(out: cli.File) fails Stop {
  is_mixed = is_printed_to(out.path()) catch e { fail cannot_write(e) }
  if is_mixed {
    fail bad_input(out, "the report or a note would be mixed into this output")
  }
}

fn save(out: cli.File, bytes: [u8]) fails Stop {
  io.save(out.path(), bytes) catch e { fail cannot_write(e) }
}

fn print(output: [u8]) fails Stop {
  io.write_stdout(output) catch e { fail cannot_write(e) }
}
