// Counts the round trips of a reader that fetches byte ranges, one request at a time.
//
// It needs the file's header, and then the whole of each record on its path. It can't know how long
// a record is until it has the record's head. When it lacks a byte that it needs, it asks for the
// bytes from there on: a window of them, or the rest of the record if that's more.

import parallel
import sorted { SortedMap }
import ./examples { Example }
import ./file
import ./lookup
import ./record

pub type Window = Int where 1 <= it <= 1 << 56

pub type Reader {
  window: Window,
  held: SortedMap<Int, Int>,  // the start and end of each range that it has. No two of them touch.
  pub readonly requests: Size,
}

// A reader that has just fetched the header.
pub fn Reader.new(window: Window) -> Reader {
  var reader = Reader { window, held: SortedMap.new(), requests: 0 }
  reader.need(0, file.header_size)
  reader
}

pub fn Reader.read_record(edit self, offset: Size, size: Size) {
  @need(offset, offset + record.head_size)
  @need(offset, offset + size)
}

fn Reader.need(edit self, start: Int, end: Int) {
  var range_start = start, first_missing = start
  if @held.iter().at_most(start).descending().first() is some(range) and range.value >= start {
    (range_start, first_missing) = (range.key, range.value)
  }

  if first_missing >= end { return }

  @requests += 1
  var range_end = max(end, first_missing + @window)
  while @held.iter().greater_than(range_start).first() is some(next) and next.key <= range_end {
    range_end = max(range_end, next.value)
    _ = @held.remove(copy next.key)
  }

  _ = @held.put(range_start, range_end)
}

// Returns how many requests each example takes. The bytes have to be a well-formed file.
pub fn for_each(bytes: [u8], examples: [Example], window: Window) -> List<Size> {
  parallel.map(examples, example => for_example(bytes, example, window))
}

fn for_example(bytes: [u8], example: Example, window: Window) -> Size {
  var reader = Reader(window)
  for route in example.routes {
    var offset = file.root_offset(bytes) else panic("a well-formed file has a root")
    reader.read_record(offset, size_at(bytes, offset))
    for name in route {
      offset = lookup.follow(bytes, offset, name) else break
      reader.read_record(offset, size_at(bytes, offset))
    }
  }

  reader.requests
}

fn size_at(bytes: [u8], offset: Size) -> Size {
  (record.at(bytes, offset) else panic("a well-formed file's links lead to records")).size
}
