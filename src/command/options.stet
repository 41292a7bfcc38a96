// The commands and their options. The comments beside them are the text of --help.
part of main

// Reorders the linked records in a file, so that readers on a slow link need fewer round trips.
type Command =
  | arrange(file: cli.File, examples: cli.File, Arrange)  // write a file that needs fewer requests
  | pack(listing: cli.File, Pack)  // make a file from a listing of records
  | get(file: cli.File, path: Text)  // print the value at a path, such as /halley/2026
  | count(file: cli.File, examples: cli.File, Count)  // count the requests that examples need
  | expand(file: cli.File, patterns: cli.File)  // print the readers that patterns stand for

data Arrange {
  out: cli.File,                  // where to write the new file
  patterns: Once<cli.File>,       // patterns of other readers to plan for
  urgent: Once<Text>,             // a path to answer in one request, such as /halley/status
  window: Text = default_window,  // how many bytes a reader asks for at once
  allowance: Text = "0",          // how many bytes copies of records may add
  copy_limit: Text = "1K",        // the size of the largest record that may be copied
}

// An option that's refused if it's repeated. cli would keep just the last value of an optional, so
// this has to be a list.
type Once<T> = List<T> where it.size <= 1, "it can only be given once"

// Its value, if it was given.
fn value_of<T>(option: Once<T>) -> read T? {
  if option is [value] { value } else { none }
}

data Pack {
  out: cli.File,  // where to write the file
}

data Count {
  window: Text = default_window,  // how many bytes a reader asks for at once
}

const default_window = "16K"

Command is cli.Cli

Arrange is cli.Cli {
  out as "-o --out FILE"
  patterns as "--patterns PATTERNS"
  urgent as "--urgent PATH"
  window as "--window SIZE"
  allowance as "--allowance SIZE"
  copy_limit as "--copy-limit SIZE"
}

Count is cli.Cli { window as "--window SIZE" }
Pack is cli.Cli { out as "-o --out FILE" }

// The number of bytes that an option's text stands for.
spec fn size_in(text: Str) -> Int? { settings.SizeBase.binary.parse_size(text) }

fn parse_size(option: Str, text: Str) -> Size fails Stop {
  if settings.SizeBase.binary.parse_size(text) is some(size) and size <= 1 << 56 { return size }
  fail bad_option("{option} has to be a size, such as 4096, 64K or 2M")
}

fn parse_window(text: Str) -> Window fails Stop {
  Window.of(parse_size("--window", text)) else fail bad_option("--window has to be at least 1")
}

fn parse_urgent(path: Str, packed: File) -> Route fails Stop {
  route = lookup.parse_route(system.raw_name_bytes(path))
    else fail bad_option("--urgent: {lookup.path_rule}")

  if lookup.locate(packed.bytes, route) is none {
    fail bad_option("--urgent: there's nothing at {path}")
  }

  route
}

// Returns the exit code, after printing the help or saying what's wrong with the command line.
fn report_usage(e: cli.Error) -> u8 {
  if e.reason is not :help { return cli.report(e) }

  // cli says this of every List, and ours are all `Once`.
  for line in e.help { Console.print("{line}".trim_suffix(" (can be repeated)")) }
  0
}
