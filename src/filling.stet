// Which readers a line of patterns stands for, written as plainly as it can be. This is for claims
// alone, and src/expansion.stet is proved to agree with it.

import ./examples { Reader }
import ./lookup
import ./patterns { Range, Step }

// A name for each of a line's steps. The gap between two paths has an empty one.
pub type Filling = List<List<u8>>

// Whether there's one reader for each way to fill the line, in order, and no other.
pub spec fn are_readers(bytes: [u8], steps: [Step], readers: [Reader]) -> Bool {
  any ways: Ways {
    are_the_ways(bytes, steps, ways.all) and are_made_from(readers, ways.all)
  }
}

// Unlike a List, this has no limit on its size.
pub spec data Ways { all: [Filling] }

pub spec fn are_the_ways(bytes: [u8], steps: [Step], ways: [Filling]) -> Bool {
  every names in ways { is_way(bytes, steps, names) }
    and every names: Filling {
      if is_way(bytes, steps, names) { ways.has(names) }
    }
    and every later in 0..ways.size {
      every earlier in 0..later { comes_before(ways[earlier], ways[later]) }
    }
}

pub spec fn are_made_from(readers: [Reader], ways: [Filling]) -> Bool {
  readers.size == ways.size
    and every number, reader in readers { reader.routes == paths_in(ways[number]) }
}

// Each step takes its name, and all of the paths find something.
pub spec fn is_way(bytes: [u8], steps: [Step], names: [List<u8>]) -> Bool {
  names.size == steps.size
    and every at, step in steps { takes(step, names[..at], names[at]) }
    and every path in paths_in(names) { lookup.place(bytes, path) is not none }
}

pub spec fn paths_in(names: [List<u8>]) -> List<List<List<u8>>> {
  names.split_where(name => name.is_empty())
}

pub spec fn takes(step: Step, earlier: [List<u8>], name: [u8]) -> Bool {
  match step {
    :fixed(written) => name == written
    :blank(none) => not name.is_empty()
    :blank(some(range)) => is_in_range(range, name)
    :repeat(first_use) => earlier.get(first_use) is some(first) and name == first
    :next_path => name.is_empty()
  }
}

pub spec fn is_in_range(range: Range, name: [u8]) -> Bool {
  not name.is_empty()
    and every byte in name { '0' <= byte <= '9' }
    and range.low <= value_of_digits(name, 10) <= range.high
}

// The leftmost name that differs decides, by its bytes.
pub spec fn comes_before(first: [List<u8>], second: [List<u8>]) -> Bool {
  any at in 0..min(first.size, second.size) {
    first[..at] == second[..at] and first[at].less(second[at])
  }
}
