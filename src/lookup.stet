// What a reader gets from a file. This works on the bytes alone, as a remote reader has to.

import ./file
import ./record

// The names of the links to follow from the root.
pub type Route = List<List<u8>>

pub const path_rule = "a path has to start with /, and have two hex digits after each %"

// Reads a path such as "/halley/sea%20ice".
pub fn parse_route(path: [u8]) -> Route? {
  var route = Route()
  for name in (try path.strip_prefix("/")).split('/') {
    if not name.is_empty() { route.push(try name.percent_decode()) }
  }

  route
}

// Writes a path that `parse_route` reads back.
pub fn route_text(route: Route) -> Text { "/" + route.map(name => name.percent_encode()).join("/") }

// What a lookup means is defined by these three, which try every link of a record for its name.

// Where the named link of the record at this offset leads.
pub spec fn step(bytes: [u8], offset: Size, name: [u8]) -> Size? {
  found = try record.at(bytes, offset)
  found.target(try found.link_named(name))
}

// The offset of the record that a route ends at, or none if one of its links is missing.
pub spec fn place(bytes: [u8], route: [List<u8>]) -> Size? {
  claim if file.is_well_formed(bytes) and result is not none { file.starts_a_record(bytes, result) }

  name = route.last() else return file.root_offset(bytes)
  step(bytes, try place(bytes, route[..route.size - 1]), name)
}

pub spec fn value_at(bytes: [u8], route: [List<u8>]) -> [u8]? {
  (try record.at(bytes, try place(bytes, route))).value
}

pub fn follow(bytes: [u8], offset: Size, name: [u8]) -> Size? {
  claim if file.is_sound(bytes, offset) { result == step(bytes, offset, name) }

  found = try record.at(bytes, offset)
  found.target(try found.find(name))
}

pub fn locate(bytes: [u8], route: [List<u8>]) -> Size? {
  claim if file.is_well_formed(bytes) { result == place(bytes, route) }

  var offset = file.root_offset(bytes)
  for done, name in route {
    invariant if file.is_well_formed(bytes) { offset == place(bytes, route[..done]) }

    if offset is some(here) { offset = follow(bytes, here, name) }
  }

  offset
}

pub fn value(bytes: [u8], route: [List<u8>]) -> [u8]? {
  claim if file.is_well_formed(bytes) { result == value_at(bytes, route) }

  (try record.at(bytes, try locate(bytes, route))).value
}
