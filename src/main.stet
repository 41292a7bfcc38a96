// The command line. This is the only module that touches files.

import cli
import io
import settings
import system
import ./arrange
import ./examples { Reader }
import ./expansion
import ./file { File }
import ./job { Job, Limits }
import ./listing
import ./lookup { Route }
import ./patterns
import ./report
import ./requests { Window }
import ./traffic

// Only these two write, and each has claims about what it may write.
claim never uses files except [files.read, run_arrange, run_pack]

// Reorders the linked records in a file, so that readers on a slow link need fewer round trips.
type Command =
  | arrange(file: cli.File, examples: cli.File, Arrange)  // write a file that needs fewer requests
  | pack(listing: cli.File, Pack)  // make a file from a listing of records
  | get(file: cli.File, path: Text)  // print the value at a path, such as /halley/2026
  | count(file: cli.File, examples: cli.File, Count)  // count the requests that examples need
  | expand(file: cli.File, patterns: cli.File)  // print the readers that patterns stand for

data Arrange {
  out: cli.File,                  // where to write the new file
  patterns: Once<cli.File>,       // patterns of other readers to plan for
  urgent: Once<Text>,             // a path to answer in one request, such as /halley/status
  window: Text = default_window,  // how many bytes a reader asks for at once
  allowance: Text = "0",          // how many bytes copies of records may add
  copy_limit: Text = "1K",        // the size of the largest record that may be copied
}

// An option that's refused if it's repeated. cli would keep just the last value of an optional, so
// this has to be a list.
type Once<T> = List<T> where it.size <= 1, "it can only be given once"

// Its value, if it was given.
fn value_of<T>(option: Once<T>) -> read T? {
  if option is [value] { value } else { none }
}

data Pack {
  out: cli.File,  // where to write the file
}

data Count {
  window: Text = default_window,  // how many bytes a reader asks for at once
}

const default_window = "16K"

Command is cli.Cli

Arrange is cli.Cli {
  out as "-o --out FILE"
  patterns as "--patterns PATTERNS"
  urgent as "--urgent PATH"
  window as "--window SIZE"
  allowance as "--allowance SIZE"
  copy_limit as "--copy-limit SIZE"
}

Count is cli.Cli { window as "--window SIZE" }
Pack is cli.Cli { out as "-o --out FILE" }

// Why a run ended early, with its exit code.
data Stop { code: u8, message: Text }

fn bad_input(source: cli.File, reason: Str) -> Stop {
  Stop { code: 2, message: "{source.text()}: {reason}" }
}

fn cannot_read(e: io.Error) -> Stop { Stop { code: 2, message: e.unquoted() } }
fn cannot_write(e: io.Error) -> Stop { Stop { code: 3, message: e.unquoted() } }

fn read(source: cli.File) -> List<u8> fails Stop {
  io.read(source.path()) catch e { fail cannot_read(e) }
}

fn parse(source: cli.File, bytes: [u8]) -> File fails Stop {
  file.parse(bytes) catch damage { fail bad_input(source, "{damage}") }
}

// A reader may well look for what isn't there, but many such paths suggest the wrong examples.
fn read_examples(source: cli.File, packed: File) -> List<Reader> fails Stop {
  found = examples.parse(read(source)) catch examples.BadPath(e) { fail bad_input(source, "{e}") }

  missing = examples.count_missing(packed.bytes, found)
  if missing > 0 {
    io.print_error("slowlink: note: there's nothing at {missing.with_noun("path")} in the examples")
  }

  found
}

// Returns the readers that the patterns stand for. A line that stands for none may be a mistake.
fn read_patterns(source: cli.File, packed: File) -> List<Reader> fails Stop {
  lines = patterns.parse(read(source)) catch patterns.Mistake(e) { fail bad_input(source, "{e}") }
  by_line = expansion.readers(packed.bytes, lines) catch e { fail bad_input(source, "{e}") }

  var found = List<Reader>()
  spec all = by_line
  for number, readers in take by_line {
    invariant found == all[..number].flat_map(each => each)

    if readers.is_empty() {
      io.print_error(
        "slowlink: note: line {lines[number].line} of the patterns stands for no readers"
      )
    }

    found.append(readers)
  }

  found
}

// Whether these are the examples that were read from that file.
spec fn are_examples_in(source: cli.File, readers: [Reader]) -> Bool {
  any io.read(path, _) returned contents {
    path == source.path()
      and any examples.parse(text) returned found { text == contents and readers == found }
  }
}

// Whether these bytes were read from that file.
spec fn are_bytes_in(source: cli.File, bytes: [u8]) -> Bool {
  any io.read(path, _) returned contents { path == source.path() and bytes == contents }
}

// Whether these are the readers that were found in these bytes for that file's patterns.
spec fn are_readers_of_patterns(source: cli.File, bytes: [u8], readers: [Reader]) -> Bool {
  any io.read(path, _) returned contents {
    path == source.path() and any patterns.parse(text) returned lines {
      text == contents and any expansion.readers(searched, given, _, _) returned by_line {
        searched == bytes and given == lines and readers == by_line.flat_map(each => each)
      }
    }
  }
}

// The number of bytes that an option's text stands for.
spec fn size_in(text: Str) -> Int? { settings.SizeBase.binary.parse_size(text) }

fn parse_size(option: Str, text: Str) -> Size fails Stop {
  if settings.SizeBase.binary.parse_size(text) is some(size) and size <= 1 << 56 { return size }
  fail Stop { code: 2, message: "{option} has to be a size, such as 4096, 64K or 2M" }
}

fn parse_window(text: Str) -> Window fails Stop {
  Window.of(parse_size("--window", text))
    else fail Stop { code: 2, message: "--window has to be at least 1" }
}

fn parse_urgent(path: Str, packed: File) -> Route fails Stop {
  route = lookup.parse_route(system.raw_name_bytes(path))
    else fail Stop { code: 2, message: "--urgent: {lookup.path_rule}" }

  if lookup.locate(packed.bytes, route) is none {
    fail Stop { code: 2, message: "--urgent: there's nothing at {path}" }
  }

  route
}

fn print(output: [u8]) fails Stop {
  io.write_stdout(output) catch e { fail cannot_write(e) }
}

// Whether the system has said that these aren't the same file.
spec fn is_apart(input: Path, output: Path) -> Bool {
  io.is_same_file(input, output) returned false
}

fn refuse_to_replace(source: cli.File, out: cli.File) fails Stop {
  // The comparison can fail for either file, so the output is tried alone first.
  _ = io.stat(out.path()) catch e { fail cannot_write(e) }
  is_same = io.is_same_file(source.path(), out.path()) catch e { fail cannot_read(e) }
  if is_same {
    fail bad_input(source, "the output would replace this input")
  }
}

// Whether it's the file or the pipe behind a standard stream. /dev/null or a terminal keeps nothing
// that could be spoiled.
fn is_printed_to(path: Path) -> Bool {
  found = io.stat(path) else return false
  found.kind != :char_device
    and (io.is_same_file(path, "/dev/stdout") or io.is_same_file(path, "/dev/stderr"))
}

fn refuse_to_mix(out: cli.File) fails Stop {
  is_mixed = is_printed_to(out.path()) catch e { fail cannot_write(e) }
  if is_mixed {
    fail bad_input(out, "the report or a note would be mixed into this output")
  }
}

fn save(out: cli.File, bytes: [u8]) fails Stop {
  io.save(out.path(), bytes) catch e { fail cannot_write(e) }
}

fn run_arrange(source: cli.File, examples_source: cli.File, options: Arrange) fails Stop {
  // What's saved is what `arrange` returned, so its claims are about the file on the disk.
  claim before io.save(path, saved, _) {
    path == options.out.path()
      and any arrange.arrange(_) returned arranged { saved == arranged.bytes }
  }

  // Those claims are about the user's limits, and the user's file and examples.
  claim before arrange.arrange(given) {
    size_in(options.window) == given.limits.window
      and size_in(options.allowance) == given.limits.allowance
      and size_in(options.copy_limit) == given.limits.copy_limit
  }

  claim before arrange.arrange(given) { are_bytes_in(source, given.source.bytes) }
  claim before arrange.arrange(given) { are_examples_in(examples_source, given.examples) }

  // No --patterns or --urgent on the command line is ignored.
  claim before arrange.arrange(given) {
    every named in options.patterns {
      are_readers_of_patterns(named, given.source.bytes, given.pattern_readers)
    } and if options.patterns.is_empty() { given.pattern_readers.is_empty() }
  }

  claim before arrange.arrange(given) {
    (given.urgent is none) == options.urgent.is_empty() and every path in options.urgent {
      given.urgent == lookup.parse_route(system.raw_name_bytes(path))
    }
  }

  // A file that misses the urgent lookup is only saved once the note on it has been printed.
  claim before io.save(_, _, _) {
    every arrange.arrange(_) returned arranged {
      if arranged.misses_urgent() {
        any report.urgent_note(_, _) returned note { io.print_error(note) called }
      }
    }
  }

  // The one write is a whole-file save, to a file that was found to be none of the inputs.
  claim never uses files except [files.read, io.save]
  claim before io.save(path, _, _) {
    is_apart(source.path(), path)
      and is_apart(examples_source.path(), path)
      and every given in options.patterns { is_apart(given.path(), path) }
  }

  // The report comes after the file is saved.
  claim before io.write_stdout(_) { io.save returned _ }

  limits = Limits {
    window: parse_window(options.window),
    allowance: parse_size("--allowance", options.allowance),
    copy_limit: parse_size("--copy-limit", options.copy_limit),
  }

  (patterns_source, urgent_path) = (value_of(options.patterns), value_of(options.urgent))
  refuse_to_replace(source, options.out)
  refuse_to_replace(examples_source, options.out)
  if patterns_source is some(given) { refuse_to_replace(given, options.out) }
  refuse_to_mix(options.out)

  bytes = read(source)
  packed = parse(source, bytes)
  urgent: Route? = if urgent_path is some(path) { parse_urgent(path, packed) } else { none }
  wanted = read_examples(examples_source, packed)
  pattern_readers = if patterns_source is some(given) { read_patterns(given, packed) } else { [] }

  job = Job { source: packed, limits, examples: wanted, pattern_readers, urgent }
  arranged = arrange.arrange(job)
  if urgent is some(route) and arranged.misses_urgent() {
    io.print_error(report.urgent_note(traffic.window_for(packed, route), limits.window))
  }

  save(options.out, arranged.bytes)
  print(report.text(arranged, bytes.size, limits, has_patterns: patterns_source is not none))
}

fn run_pack(source: cli.File, options: Pack) fails Stop {
  claim never uses files except [files.read, io.save]
  claim before io.save(path, _, _) { path == options.out.path() and is_apart(source.path(), path) }

  refuse_to_replace(source, options.out)
  bytes = listing.pack(read(source)) catch listing.Mistake(e) { fail bad_input(source, "{e}") }
  save(options.out, bytes)
}

fn run_get(source: cli.File, path: Str) fails Stop {
  // What's printed is the value that `arrange`'s claims speak of.
  claim before io.write_stdout(printed) {
    any io.read(from, _) returned contents {
      from == source.path() and any lookup.parse_route(_) returned found {
        found is some(route) and lookup.value_at(contents, route) == printed
      }
    }
  }

  route = lookup.parse_route(system.raw_name_bytes(path))
    else fail Stop { code: 2, message: lookup.path_rule }

  bytes = read(source)
  value = lookup.value(parse(source, bytes).bytes, route)
    else fail Stop { code: 1, message: "there's nothing at {path}" }

  print(value)
}

fn run_count(source: cli.File, examples_source: cli.File, options: Count) fails Stop {
  // What's counted is the user's examples, on the user's file, with the user's window.
  claim before requests.for_each(given, _, _) { are_bytes_in(source, given) }
  claim before requests.for_each(_, given, _) { are_examples_in(examples_source, given) }
  claim before requests.for_each(_, _, given) { size_in(options.window) == given }

  window = parse_window(options.window)
  bytes = read(source)
  packed = parse(source, bytes)
  counts = requests.for_each(packed.bytes, read_examples(examples_source, packed), window)
  print("{counts.sum().with_noun("request")} for {counts.size.with_noun("example")}\n")
}

fn run_expand(source: cli.File, patterns_source: cli.File) fails Stop {
  // What's printed is the readers of the user's patterns in the user's file, all at once.
  claim before io.write_stdout(printed) {
    any io.read(path, _) returned contents {
      path == source.path() and any examples.write(readers) returned text {
        are_readers_of_patterns(patterns_source, contents, readers) and printed == text.bytes
      }
    }
  }

  bytes = read(source)
  print(examples.write(read_patterns(patterns_source, parse(source, bytes))))
}

fn run(command: Command) fails Stop {
  match command {
    :arrange(source, examples_source, options) => run_arrange(source, examples_source, options)
    :pack(source, options) => run_pack(source, options)
    :get(source, path) => run_get(source, path)
    :count(source, examples_source, options) => run_count(source, examples_source, options)
    :expand(source, patterns_source) => run_expand(source, patterns_source)
  }
}

fn main() -> u8 {
  command = cli.read<Command>("slowlink", prints_help: false) catch e {
    if e.reason is not :help { return cli.report(e) }

    // cli says this of every List, and ours are all `Once`.
    for line in e.help { Console.print("{line}".trim_suffix(" (can be repeated)")) }
    return 0
  }

  run(command) catch stop {
    return io.report(stop.code, "slowlink: {system.unquoted_line(stop.message)}")
  }

  0
}
