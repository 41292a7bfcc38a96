// The command line. This is the only module that touches files.

import cli
import io
import system
import ./file { File }
import ./listing
import ./lookup

// Reorders the linked records in a file, so that readers on a slow link need fewer round trips.
type Command =
  | pack(listing: cli.File, Pack)    // make a file from a listing of records
  | get(file: cli.File, path: Text)  // print the value at a path, such as /halley/2026

data Pack {
  out: cli.File,  // where to write the file
}

Command is cli.Cli
Pack is cli.Cli { out as "-o --out FILE" }

// Why a run ended early, with its exit code.
data Stop { code: u8, message: Text }

fn bad_input(source: cli.File, reason: Str) -> Stop {
  Stop { code: 2, message: "{source.text()}: {reason}" }
}

fn read(source: cli.File) -> List<u8> fails Stop {
  io.read(source.path()) catch e { fail Stop { code: 2, message: e.unquoted() } }
}

fn parse(source: cli.File, bytes: [u8]) -> File fails Stop {
  file.parse(bytes) catch damage { fail bad_input(source, "{damage}") }
}

fn print(output: [u8]) fails Stop {
  io.write_stdout(output) catch e { fail Stop { code: 3, message: e.unquoted() } }
}

fn refuse_to_replace(source: cli.File, out: cli.File) fails Stop {
  is_same = io.is_same_file(source.path(), out.path()) catch e {
    fail Stop { code: 2, message: e.unquoted() }
  }

  if is_same {
    fail bad_input(source, "the output would replace this input")
  }
}

fn save(out: cli.File, bytes: [u8]) fails Stop {
  io.save(out.path(), bytes) catch e { fail Stop { code: 3, message: e.unquoted() } }
}

fn run_pack(source: cli.File, options: Pack) fails Stop {
  refuse_to_replace(source, options.out)
  bytes = listing.pack(read(source)) catch listing.Mistake(e) { fail bad_input(source, "{e}") }
  save(options.out, bytes)
}

fn run_get(source: cli.File, path: Str) fails Stop {
  route = lookup.parse_route(system.raw_name_bytes(path))
    else fail Stop { code: 2, message: lookup.path_rule }

  bytes = read(source)
  value = lookup.value(parse(source, bytes).bytes, route)
    else fail Stop { code: 1, message: "there's nothing at {path}" }

  print(value)
}

fn run(command: Command) fails Stop {
  match command {
    :pack(source, options) => run_pack(source, options)
    :get(source, path) => run_get(source, path)
  }
}

fn main() -> u8 {
  command = cli.read<Command>("slowlink") catch e { return cli.report(e) }
  run(command) catch stop {
    return io.report(stop.code, "slowlink: {system.unquoted_line(stop.message)}")
  }

  0
}
