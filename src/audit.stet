// Checks a new file against the old one, by their bytes. It trusts neither the planner nor the
// writer, and passing it is proved to mean that no reader can tell the files apart.

import ./file
import ./lookup { Route }
import ./record { Record }

// The one rule for what may be duplicated.
pub fn may_copy(original: Record, copy_limit: Size) -> Bool {
  not original.is_writable and original.size <= copy_limit
}

// `origins` says which old record each new one stands for, by their offsets.
pub fn is_faithful(before: [u8], after: [u8], origins: Map<Size, Size>, copy_limit: Size) -> Bool {
  claim if result {
    every route: Route {
      lookup.value_at(after, route) == lookup.value_at(before, route)
    }
  }

  claim if result {
    every first: Route {
      every second: Route { stays_single(before, after, first, second, copy_limit) }
    }
  }

  if not (links_match(before, after, origins) and copies_are_allowed(before, origins, copy_limit)) {
    return false
  }

  prove every route: Route { ends_alike(before, after, origins, route) } by {
    routes_end_alike(before, after, origins, route)
  }

  prove every first: Route {
    every second: Route { stays_single(before, after, first, second, copy_limit) }
  } by {
    routes_still_meet(before, after, origins, first, second, copy_limit)
  }

  true
}

// If two routes met at a record that's writable or large, they still meet, at one with the same
// mark.
pub spec fn stays_single(
  before: [u8],
  after: [u8],
  first: [List<u8>],
  second: [List<u8>],
  copy_limit: Size,
) -> Bool {
  offset = lookup.place(before, first) else return true
  met = record.at(before, offset) else return true
  if lookup.place(before, second) != offset { return true }
  if not met.is_writable and met.size <= copy_limit { return true }
  new_offset = lookup.place(after, first) else return false
  kept = record.at(after, new_offset) else return false
  lookup.place(after, second) == new_offset and kept.is_writable == met.is_writable
}

fn stands_for(origins: Map<Size, Size>, new_offset: Size?, old_offset: Size?) -> Bool {
  new_offset is some(offset) and old_offset is some(wanted) and origins.get(offset) == wanted
}

fn links_match(before: [u8], after: [u8], origins: Map<Size, Size>) -> Bool {
  stands_for(origins, file.root_offset(after), file.root_offset(before))
    and origins.all((offset, origin) => record_matches(before, after, origins, offset, origin))
}

// Whether two records differ only in their links' offsets, and those lead to matching records.
fn record_matches(
  before: [u8],
  after: [u8],
  origins: Map<Size, Size>,
  offset: Size,
  origin: Size,
) -> Bool {
  written = record.at(after, offset) else return false
  original = record.at(before, origin) else return false
  written.is_writable == original.is_writable
    and written.link_count == original.link_count
    and written.name_ends == original.name_ends
    and written.names == original.names
    and written.value == original.value
    and every link in 0..original.link_count {
      stands_for(origins, written.target(link), original.target(link))
    }
}

fn copies_are_allowed(before: [u8], origins: Map<Size, Size>, copy_limit: Size) -> Bool {
  claim if result { only_small_are_repeated(before, origins, copy_limit) }

  var last_written = Map<Size, Size>()
  last_written.reserve(origins.size)
  for offset, origin in origins { last_written[origin] = offset }

  origins.all((offset, origin) => {
    last_written.get(origin) == offset
      or (record.at(before, origin) is some(original) and may_copy(original, copy_limit))
  })
}

// A route finds nothing in either file, or else it finds records that stand for each other.
spec fn ends_alike(before: [u8], after: [u8], origins: Map<Size, Size>, route: [List<u8>]) -> Bool {
  (lookup.place(after, route) is none and lookup.place(before, route) is none)
    or stands_for(origins, lookup.place(after, route), lookup.place(before, route))
}

proof fn routes_end_alike(before: [u8], after: [u8], origins: Map<Size, Size>, route: [List<u8>]) {
  require links_match(before, after, origins)
  claim ends_alike(before, after, origins, route)

  if route.size > 0 {
    routes_end_alike(before, after, origins, route[..route.size - 1])
  }
}

spec fn only_small_are_repeated(before: [u8], origins: Map<Size, Size>, copy_limit: Size) -> Bool {
  every offset, origin in origins {
    every other, other_origin in origins {
      if other != offset and other_origin == origin {
        record.at(before, origin) is some(original) and may_copy(original, copy_limit)
      }
    }
  }
}

proof fn routes_still_meet(
  before: [u8],
  after: [u8],
  origins: Map<Size, Size>,
  first: [List<u8>],
  second: [List<u8>],
  copy_limit: Size,
) {
  require links_match(before, after, origins), only_small_are_repeated(before, origins, copy_limit)
  claim stays_single(before, after, first, second, copy_limit)

  routes_end_alike(before, after, origins, first)
  routes_end_alike(before, after, origins, second)
}
