// Finds the readers that patterns stand for in a file.

import ./examples { Reader }
import ./file
import ./filling { Filling }
import ./lookup
import ./patterns { Pattern, Range, Step }
import ./record

part proofs/expansion

// The most names that all the patterns' blanks may try.
pub const max_tries = 5_000_000

// The most names that all their readers' paths may have.
pub const max_names = 100_000_000

// The line at which the patterns passed a limit, and that limit.
pub type Excess = tries(line: Size, limit: Size) | names(line: Size, limit: Size)

pub Excess is Shown {
  fn text(self) -> Text {
    match self {
      :tries(line, limit) =>
        "line {line}: more than {limit.with_commas()} names would have to be tried"
      :names(line, limit) =>
        "line {line}: the readers would have more than {limit.with_commas()} names in all"
    }
  }
}

// Returns each line's readers. The bytes have to be a well-formed file.
pub fn readers(
  bytes: [u8],
  lines: [Pattern],
  try_limit: Size = max_tries,
  name_limit: Size = max_names,
) -> List<List<Reader>> fails Excess {
  proved require file.is_well_formed(bytes)
  claim if succeeds {
    result.size == lines.size and every number, pattern in lines {
      filling.are_readers(bytes, pattern.steps, result[number])
    }
  }

  // This comes first, so that patterns which stand for far too much can't fill the memory.
  var tries = 0, names = 0
  for pattern in lines {
    var search = Search(bytes, pattern.steps)
    names_each = name_count(pattern.steps)
    while not search.is_over() {
      if search.is_filled() { names += names_each }
      if names > name_limit { fail :names(pattern.line, name_limit) }
      search.advance()
      if tries + search.tries > try_limit { fail :tries(pattern.line, try_limit) }
    }

    tries += search.tries
  }

  lines.map(pattern => readers_of(bytes, pattern.steps))
}

// How many names each of a line's readers has. A bare / counts as one.
fn name_count(steps: [Step]) -> Int {
  steps.split_where(step => step is :next_path).sum(path => max(path.size, 1))
}

fn readers_of(bytes: [u8], steps: [Step]) -> List<Reader> {
  proved require file.is_well_formed(bytes)
  claim filling.are_readers(bytes, steps, result)

  var found = List<Reader>(), search = Search(bytes, steps)
  spec var ways = List<Filling>()
  while not search.is_over() {
    // `ways` has those that the search has passed, and every other one is still ahead of it.
    invariant every way in ways { fits(bytes, steps, way) }
    invariant every way: Filling {
      if fits(bytes, steps, way) { ways.has(way) or search.has_ahead(way) }
    }

    // Those ahead come later, which keeps `ways` in order.
    invariant every way: Filling {
      if search.has_ahead(way) {
        every passed in ways { filling.comes_before(passed, way) }
      }
    }

    if search.is_filled() {
      found.push(reader(search.names))
      spec ways = ways + [search.names]
    }

    search.advance()
  }

  prove every way: Filling { filling.is_way(bytes, steps, way) == fits(bytes, steps, way) } by {
    every_path(bytes, way)
  }

  spec met = filling.Ways { all: ways }
  prove filling.are_the_ways(bytes, steps, met.all) and filling.are_made_from(found, met.all)
  found
}

fn reader(names: Filling) -> Reader {
  claim result.routes == filling.paths_in(names)

  Reader { routes: names.split_where(name => name.is_empty()).map(route => copy route) }
}

// The record that a step starts from, and how many of its choices of name have been made.
data Level { offset: Size, chosen: Size = 0 }

// A depth-first search. It keeps its own stack, since a line can have any number of names.
type Search {
  bytes: [u8],
  steps: [Step],
  names: Filling,       // for the steps so far
  levels: List<Level>,  // for those and the next, or none once it's over
  tries: Size = 0,
}
  claim file.is_well_formed(@bytes) and is_trail(@bytes, @steps, @names, @levels)

fn Search.new(bytes: [u8], steps: [Step]) -> Search {
  proved require file.is_well_formed(bytes)
  claim result.bytes == bytes and result.steps == steps
  claim every way: Filling { result.has_ahead(way) == fits(bytes, steps, way) }

  search = Search { bytes, steps, names: [], levels: [Level { offset: root_of(bytes) }] }
  prove every way: Filling {
    if fits(bytes, steps, way) {
      is_left_at(bytes, steps, search.names[..0], search.levels[0], way)
    }
  } by {
    if way.size > 0 { starts_are_found(bytes, way, 1) }
  }

  search
}

fn Search.is_over(self) -> Bool { @levels.is_empty() }
fn Search.is_filled(self) -> Bool { @names.size == @steps.size }

// Makes the next step's next choice, or goes back a step if there's none left.
fn Search.advance(edit self) {
  require not @is_over()
  claim @bytes == old @bytes and @steps == old @steps

  // It passes the way that's filled, if there is one, and no other. The rest come after that one.
  claim every way: Filling {
    (old self).has_ahead(way) == (@has_ahead(way) or ((old self).is_filled() and way == old @names))
  }

  claim every way: Filling {
    if (old self).is_filled() and @has_ahead(way) { filling.comes_before(old @names, way) }
  }

  at = @names.size
  level = @levels[at]
  name = choice(@bytes, @steps, @names, level) else {
    proof goes_back(@bytes, @steps, @names, @levels)
    _ = @levels.pop()
    _ = @names.pop()
    return
  }

  spec chosen = name
  @levels[at].chosen += 1
  if @steps[at] is :blank(_) { @tries += 1 }
  if destination(@bytes, @steps[at], level.offset, name) is some(offset) {
    @names.push(name)
    @levels.push(Level { offset })
  }

  proof goes_on(@bytes, @steps, old @names, old @levels, chosen, @names, @levels)
}

// A word's first use has a choice for each link. Any other step has just one.
fn choice(bytes: [u8], steps: [Step], names: Filling, level: Level) -> List<u8>? {
  proved require file.is_sound(bytes, level.offset)
  claim (result is not none)
    == (names.size < steps.size
      and level.chosen < choice_count(bytes, steps[names.size], level.offset))
  claim if result is some(name) { is_choice(bytes, steps[names.size], names, level, name) }

  step = try steps.get(names.size)
  if step is not :blank(_) and level.chosen > 0 { return none }
  match step {
    :blank(_) => (try record.at(bytes, level.offset)).name(try u32.of(level.chosen))
    :fixed(name) => name
    :repeat(first_use) => names[first_use]
    :next_path => List<u8>()
  }
}

// Returns none if the step doesn't take this name, or there's no such link.
fn destination(bytes: [u8], step: Step, offset: Size, name: [u8]) -> Size? {
  if name.is_empty() { return root_of(bytes) }
  if step is :blank(some(range)) and not is_within(range, name) { return none }
  lookup.follow(bytes, offset, name)
}

fn is_within(range: Range, name: [u8]) -> Bool {
  claim result == filling.is_in_range(range, name)

  name.parse_digits(10) is some(value) and range.low <= value <= range.high
}

fn root_of(bytes: [u8]) -> Size {
  file.root_offset(bytes) else panic("a well-formed file has a root")
}
