// Reads the files that the command line names.
part of main

fn read(source: cli.File) -> List<u8> fails Stop {
  io.read(source.path()) catch e { fail cannot_read(e) }
}

fn parse(source: cli.File, bytes: [u8]) -> File fails Stop {
  file.parse(bytes) catch damage { fail bad_input(source, "{damage}") }
}

// A reader may well look for what isn't there, but many such paths suggest the wrong examples.
fn read_examples(source: cli.File, packed: File) -> List<Reader> fails Stop {
  found = examples.parse(read(source)) catch examples.BadPath(e) { fail bad_input(source, "{e}") }

  missing = examples.count_missing(packed.bytes, found)
  if missing > 0 {
    io.print_error("slowlink: note: there's nothing at {missing.with_noun("path")} in the examples")
  }

  found
}

// Returns the readers that the patterns stand for. A line that stands for none may be a mistake.
fn read_patterns(source: cli.File, packed: File) -> List<Reader> fails Stop {
  lines = patterns.parse(read(source)) catch patterns.Mistake(e) { fail bad_input(source, "{e}") }
  by_line = expansion.readers(packed.bytes, lines) catch e { fail bad_input(source, "{e}") }

  var found = List<Reader>()
  spec all = by_line
  for number, readers in take by_line {
    invariant found == all[..number].flat_map(each => each)

    if readers.is_empty() {
      io.print_error(
        "slowlink: note: line {lines[number].line} of the patterns stands for no readers"
      )
    }

    found.append(readers)
  }

  found
}

// The rest are for claims that a command works on what the user gave it.

// Whether these bytes were read from that file.
spec fn are_bytes_in(source: cli.File, bytes: [u8]) -> Bool {
  any io.read(path, _) returned contents { path == source.path() and bytes == contents }
}

// Whether these are the examples that were read from that file.
spec fn are_examples_in(source: cli.File, readers: [Reader]) -> Bool {
  any io.read(path, _) returned contents {
    path == source.path()
      and any examples.parse(text) returned found { text == contents and readers == found }
  }
}

// Whether these are the readers that were found in these bytes for that file's patterns.
spec fn are_readers_of_patterns(source: cli.File, bytes: [u8], readers: [Reader]) -> Bool {
  any io.read(path, _) returned contents {
    path == source.path() and any patterns.parse(text) returned lines {
      text == contents and any expansion.readers(searched, given, _, _) returned by_line {
        searched == bytes and given == lines and readers == by_line.flat_map(each => each)
      }
    }
  }
}
