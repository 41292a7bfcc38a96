// The five commands. With its parts in src/command/, this is the only module that touches files.

import cli
import io
import settings
import system
import ./arrange
import ./examples { Reader }
import ./expansion
import ./file { File }
import ./job { Job, Limits }
import ./listing
import ./lookup { Route }
import ./patterns
import ./report
import ./requests { Window }
import ./traffic

part command/options, command/inputs, command/output, command/stop

// Only these two write, and each has claims about what it may write.
claim never uses files except [files.read, run_arrange, run_pack]

fn run_arrange(source: cli.File, examples_source: cli.File, options: Arrange) fails Stop {
  // What's saved is what `arrange` returned, so its claims are about the file on the disk.
  claim before io.save(path, saved, _) {
    path == options.out.path()
      and any arrange.arrange(_) returned arranged { saved == arranged.bytes }
  }

  // Those claims are about the user's limits, and the user's file and examples.
  claim before arrange.arrange(given) {
    size_in(options.window) == given.limits.window
      and size_in(options.allowance) == given.limits.allowance
      and size_in(options.copy_limit) == given.limits.copy_limit
  }

  claim before arrange.arrange(given) { are_bytes_in(source, given.source.bytes) }
  claim before arrange.arrange(given) { are_examples_in(examples_source, given.examples) }

  // No --patterns or --urgent on the command line is ignored.
  claim before arrange.arrange(given) {
    every named in options.patterns {
      are_readers_of_patterns(named, given.source.bytes, given.pattern_readers)
    } and if options.patterns.is_empty() { given.pattern_readers.is_empty() }
  }

  claim before arrange.arrange(given) {
    (given.urgent is none) == options.urgent.is_empty() and every path in options.urgent {
      given.urgent == lookup.parse_route(system.raw_name_bytes(path))
    }
  }

  // A file that misses the urgent lookup is only saved once the note on it has been printed.
  claim before io.save(_, _, _) {
    every arrange.arrange(_) returned arranged {
      if arranged.misses_urgent() {
        any report.urgent_note(_, _) returned note { io.print_error(note) called }
      }
    }
  }

  // The one write is a whole-file save, to a file that was found to be none of the inputs.
  claim never uses files except [files.read, io.save]
  claim before io.save(path, _, _) {
    is_apart(source.path(), path)
      and is_apart(examples_source.path(), path)
      and every given in options.patterns { is_apart(given.path(), path) }
  }

  // The report comes after the file is saved.
  claim before io.write_stdout(_) { io.save returned _ }

  limits = Limits {
    window: parse_window(options.window),
    allowance: parse_size("--allowance", options.allowance),
    copy_limit: parse_size("--copy-limit", options.copy_limit),
  }

  (patterns_source, urgent_path) = (value_of(options.patterns), value_of(options.urgent))
  refuse_to_replace(source, options.out)
  refuse_to_replace(examples_source, options.out)
  if patterns_source is some(given) { refuse_to_replace(given, options.out) }
  refuse_to_mix(options.out)

  bytes = read(source)
  packed = parse(source, bytes)
  urgent: Route? = if urgent_path is some(path) { parse_urgent(path, packed) } else { none }
  wanted = read_examples(examples_source, packed)
  pattern_readers = if patterns_source is some(given) { read_patterns(given, packed) } else { [] }

  job = Job { source: packed, limits, examples: wanted, pattern_readers, urgent }
  arranged = arrange.arrange(job)
  if urgent is some(route) and arranged.misses_urgent() {
    io.print_error(report.urgent_note(traffic.window_for(packed, route), limits.window))
  }

  save(options.out, arranged.bytes)
  print(report.text(arranged, bytes.size, limits, has_patterns: patterns_source is not none))
}

fn run_pack(source: cli.File, options: Pack) fails Stop {
  claim never uses files except [files.read, io.save]
  claim before io.save(path, _, _) { path == options.out.path() and is_apart(source.path(), path) }

  refuse_to_replace(source, options.out)
  bytes = listing.pack(read(source)) catch listing.Mistake(e) { fail bad_input(source, "{e}") }
  save(options.out, bytes)
}

fn run_get(source: cli.File, path: Str) fails Stop {
  // What's printed is the value that `arrange`'s claims speak of.
  claim before io.write_stdout(printed) {
    any io.read(from, _) returned contents {
      from == source.path() and any lookup.parse_route(_) returned found {
        found is some(route) and lookup.value_at(contents, route) == printed
      }
    }
  }

  route = lookup.parse_route(system.raw_name_bytes(path)) else fail bad_option(lookup.path_rule)
  bytes = read(source)
  value = lookup.value(parse(source, bytes).bytes, route) else fail not_found(path)
  print(value)
}

fn run_count(source: cli.File, examples_source: cli.File, options: Count) fails Stop {
  // What's counted is the user's examples, on the user's file, with the user's window.
  claim before requests.for_each(given, _, _) { are_bytes_in(source, given) }
  claim before requests.for_each(_, given, _) { are_examples_in(examples_source, given) }
  claim before requests.for_each(_, _, given) { size_in(options.window) == given }

  window = parse_window(options.window)
  bytes = read(source)
  packed = parse(source, bytes)
  counts = requests.for_each(packed.bytes, read_examples(examples_source, packed), window)
  print("{counts.sum().with_noun("request")} for {counts.size.with_noun("example")}\n")
}

fn run_expand(source: cli.File, patterns_source: cli.File) fails Stop {
  // What's printed is the readers of the user's patterns in the user's file, all at once.
  claim before io.write_stdout(printed) {
    any io.read(path, _) returned contents {
      path == source.path() and any examples.write(readers) returned text {
        are_readers_of_patterns(patterns_source, contents, readers) and printed == text.bytes
      }
    }
  }

  bytes = read(source)
  print(examples.write(read_patterns(patterns_source, parse(source, bytes))))
}

fn run(command: Command) fails Stop {
  match command {
    :arrange(source, examples_source, options) => run_arrange(source, examples_source, options)
    :pack(source, options) => run_pack(source, options)
    :get(source, path) => run_get(source, path)
    :count(source, examples_source, options) => run_count(source, examples_source, options)
    :expand(source, patterns_source) => run_expand(source, patterns_source)
  }
}

fn main() -> u8 {
  command = cli.read<Command>("slowlink", prints_help: false) catch e { return report_usage(e) }
  run(command) catch stop { return stop.report() }
  0
}
