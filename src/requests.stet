// Counts the round trips of a reader that fetches byte ranges, one request at a time.
//
// It needs the file's header, and then the whole of each record on its path. It can't know how long
// a record is until it has the record's head. When it lacks a byte that it needs, it asks for the
// bytes from there on: a window of them, or the rest of the record if that's more.

import parallel
import sorted { SortedMap }
import ./examples { Reader }
import ./file
import ./lookup
import ./reading { Request }
import ./record

part proofs/requests

pub type Window = Int where 1 <= it <= 1 << 56

// The start and end of each range of bytes that a reader has.
type Ranges = SortedMap<Int, Int>

// What one reader has fetched so far, and how many requests that took.
pub type Cache {
  window: Window,
  held: Ranges,
  pub readonly requests: Size,
  made: ProofOnly<List<Request>>,
}
  claim @requests == @made.size
  claim are_apart(@held)
  claim every byte: Int { covers(@held, byte) == reading.has_byte(@made, byte) }

// The cache of a reader that has just fetched the header.
pub fn Cache.new(window: Window) -> Cache {
  claim result.window == window and result.made == reading.after_header(window)

  var cache = Cache { window, held: SortedMap.new(), requests: 0, made: proof_only([]) }
  cache.need(0, file.header_size)
  cache
}

pub fn Cache.read_record(edit self, offset: Size, size: Size) {
  claim @window == old @window and @made == reading.after_record(old @made, offset, size, @window)

  @need(offset, offset + record.head_size)
  @need(offset, offset + size)
}

fn Cache.need(edit self, start: Int, end: Int) {
  claim @window == old @window and @made == reading.after_need(old @made, start, end, @window)

  (range_start, first_missing) = range_around(@held, start)
  proof skips_held_bytes(@made, start, first_missing, end, @window)
  if first_missing >= end { return }

  request_end = max(end, first_missing + @window)
  @requests += 1
  @made = proof_only(@made + [Request { start: first_missing, end: request_end }])
  add_range(edit @held, range_start, request_end)
}

// The range that has this byte or ends just before it, or else an empty range there.
fn range_around(held: Ranges, byte: Int) -> (Int, Int) {
  proved require are_apart(held)
  claim result.0 <= byte <= result.1 and not covers(held, result.1)
  claim every inside in result.0..result.1 { covers(held, inside) }
  claim can_start_at(held, result.0, result.1)

  if held.iter().at_most(byte).descending().first() is some(range) and range.value >= byte {
    return (range.key, range.value)
  }

  (byte, byte)
}

// Merges it with the ranges that it touches.
fn add_range(edit held: Ranges, start: Int, end: Int) {
  proved require are_apart(held) and start < end and can_start_at(held, start, end)
  claim are_apart(held)
  claim every byte: Int {
    covers(held, byte) == (covers(old held, byte) or start <= byte < end)
  }

  var range_end = end
  while held.iter().greater_than(start).first() is some(next) and next.key <= range_end {
    invariant are_apart(held) and end <= range_end and can_start_at(held, start, range_end)
    invariant every byte: Int {
      (covers(held, byte) or start <= byte < range_end)
        == (covers(old held, byte) or start <= byte < end)
    }

    range_end = max(range_end, next.value)
    _ = held.remove(copy next.key)
  }

  _ = held.put(start, range_end)
}

// Returns how many requests each reader takes. The bytes have to be a well-formed file.
pub fn for_each(bytes: [u8], readers: [Reader], window: Window) -> List<Size> {
  proved require file.is_well_formed(bytes)
  claim reading.are_counts(result, bytes, readers, window)

  parallel.map(readers, reader => for_reader(bytes, reader, window))
}

fn for_reader(bytes: [u8], reader: Reader, window: Window) -> Size {
  claim if file.is_well_formed(bytes) {
    result == reading.after_routes(bytes, reader.routes, window).size
  }

  var cache = Cache(window)
  for done, route in reader.routes {
    invariant if file.is_well_formed(bytes) {
      cache.made == reading.after_routes(bytes, reader.routes[..done], window)
    }

    cache.read_route(bytes, route)
  }

  cache.requests
}

fn Cache.read_route(edit self, bytes: [u8], route: lookup.Route) {
  claim @window == old @window
  claim if file.is_well_formed(bytes) {
    @made == reading.after_route(old @made, bytes, route, @window)
  }

  var offset = file.root_offset(bytes) else panic("a well-formed file has a root")
  @read_record(offset, size_at(bytes, offset))
  for done, name in route {
    invariant if file.is_well_formed(bytes) {
      lookup.place(bytes, route[..done]) == offset
        and @made == reading.after_route(old @made, bytes, route[..done], @window)
    }

    offset = lookup.follow(bytes, offset, name) else {
      proof stops_at_missing_link(old @made, bytes, route, done, @window)
      return
    }

    @read_record(offset, size_at(bytes, offset))
  }
}

fn size_at(bytes: [u8], offset: Size) -> Size {
  (record.at(bytes, offset) else panic("a well-formed file's links lead to records")).size
}
