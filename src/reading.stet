// What a count of requests means: README.md's reader, written as plainly as it can be. This is for
// claims alone, and src/requests.stet is proved to agree with it.

import ./examples { Reader }
import ./file
import ./lookup { Route }
import ./record

// The bytes that one request asked for. A reader's cache is just the list of its requests so far.
pub spec data Request { start: Int, end: Int }

pub spec fn has_byte(made: [Request], byte: Int) -> Bool {
  any request in made { request.start <= byte < request.end }
}

// The first byte that it lacks starts a request, for a window or for the rest if that's more.
pub spec fn after_need(made: [Request], start: Int, end: Int, window: Int) -> [Request] {
  decreases max(end - start, 0)

  if start >= end { return made }
  if has_byte(made, start) { return after_need(made, start + 1, end, window) }
  made + [Request { start, end: max(end, start + window) }]
}

pub spec fn after_header(window: Int) -> [Request] { after_need([], 0, file.header_size, window) }

// It needs a record's head before it can know the record's size.
pub spec fn after_record(made: [Request], offset: Int, size: Int, window: Int) -> [Request] {
  with_head = after_need(made, offset, offset + record.head_size, window)
  after_need(with_head, offset, offset + size, window)
}

// It reads the root, and then each record on the route, as far as the links go.
pub spec fn after_route(made: [Request], bytes: [u8], route: [List<u8>], window: Int) -> [Request] {
  so_far = if route.is_empty() {
    made
  } else {
    after_route(made, bytes, route[..route.size - 1], window)
  }

  offset = lookup.place(bytes, route) else return so_far
  found = record.at(bytes, offset) else return so_far
  after_record(so_far, offset, found.size, window)
}

pub spec fn after_routes(bytes: [u8], routes: [Route], window: Int) -> [Request] {
  route = routes.last() else return after_header(window)
  after_route(after_routes(bytes, routes[..routes.size - 1], window), bytes, route, window)
}

// Whether these are the numbers of requests that the readers take, each starting with nothing.
pub spec fn are_counts(counts: [Size], bytes: [u8], readers: [Reader], window: Int) -> Bool {
  counts.size == readers.size and every number, reader in readers {
    counts[number] == after_routes(bytes, reader.routes, window).size
  }
}

pub spec fn total(bytes: [u8], readers: [Reader], window: Int) -> Int {
  readers.sum(reader => after_routes(bytes, reader.routes, window).size)
}
