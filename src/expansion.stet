// Finds the readers that patterns stand for in a file.

import ./examples { Example }
import ./file
import ./lookup { Route }
import ./patterns { Pattern, Range, Step }
import ./record

// The most names that all the patterns' blanks may try.
pub const max_tries = 5_000_000

pub data TooManyTries { line: Size }

// A name for each of a line's steps. The gap between two paths has an empty one.
type Filling = List<List<u8>>

// Returns each pattern's readers. The bytes have to be a well-formed file.
pub fn readers(bytes: [u8], all: [Pattern], limit: Size = max_tries) -> List<List<Example>>
    fails TooManyTries {
  // This comes first, so that patterns which stand for far too much can't fill the memory.
  var tries = 0
  for pattern in all {
    var search = Search(bytes, pattern.steps)
    while not search.is_over() {
      search.advance()
      if tries + search.tries > limit { fail TooManyTries { line: pattern.line } }
    }

    tries += search.tries
  }

  all.map(pattern => readers_of(bytes, pattern.steps))
}

fn readers_of(bytes: [u8], steps: [Step]) -> List<Example> {
  var found = List<Example>(), search = Search(bytes, steps)
  while not search.is_over() {
    if search.is_filled() { found.push(reader(search.names)) }
    search.advance()
  }

  found
}

fn reader(names: Filling) -> Example {
  Example { routes: names.split_where(name => name.is_empty()).map(route => copy route) }
}

// The record that a step starts from, and how many of its choices of name have been made.
data Level { offset: Size, chosen: Size = 0 }

// A depth-first search. It keeps its own stack, since a line can have any number of names.
type Search {
  bytes: [u8],
  steps: [Step],
  names: Filling,       // for the steps so far
  levels: List<Level>,  // for those and the next, or none once it's over
  tries: Size = 0,
}

fn Search.new(bytes: [u8], steps: [Step]) -> Search {
  Search { bytes, steps, names: [], levels: [Level { offset: root_of(bytes) }] }
}

fn Search.is_over(self) -> Bool { @levels.is_empty() }
fn Search.is_filled(self) -> Bool { @names.size == @steps.size }

// Makes the next step's next choice, or goes back a step if there's none left.
fn Search.advance(edit self) {
  at = @names.size
  level = @levels[at]
  name = choice(@bytes, @steps, @names, level) else {
    _ = @levels.pop()
    _ = @names.pop()
    return
  }

  @levels[at].chosen += 1
  if @steps[at] is :blank(_) { @tries += 1 }
  if destination(@bytes, @steps[at], level.offset, name) is some(offset) {
    @names.push(name)
    @levels.push(Level { offset })
  }
}

// A word's first use has a choice for each link. Any other step has just one.
fn choice(bytes: [u8], steps: [Step], names: Filling, level: Level) -> List<u8>? {
  step = try steps.get(names.size)
  if step is not :blank(_) and level.chosen > 0 { return none }
  match step {
    :blank(_) => (try record.at(bytes, level.offset)).name(try u32.of(level.chosen))
    :fixed(name) => name
    :repeat(first_use) => names[first_use]
    :next_path => List<u8>()
  }
}

// Returns none if the step doesn't take this name, or there's no such link.
fn destination(bytes: [u8], step: Step, offset: Size, name: [u8]) -> Size? {
  if name.is_empty() { return root_of(bytes) }
  if step is :blank(some(range)) and not is_within(range, name) { return none }
  lookup.follow(bytes, offset, name)
}

fn is_within(range: Range, name: [u8]) -> Bool {
  name.parse_digits(10) is some(value) and range.low <= value <= range.high
}

fn root_of(bytes: [u8]) -> Size {
  file.root_offset(bytes) else panic("a well-formed file has a root")
}
