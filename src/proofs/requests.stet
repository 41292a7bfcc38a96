// Why a Cache's merged ranges hold just the bytes that its reader has asked for.
part of requests

spec fn covers(held: Ranges, byte: Int) -> Bool {
  any range in held.entries() { range.key <= byte < range.value }
}

// No range is empty, and no two of them touch.
spec fn are_apart(held: Ranges) -> Bool {
  held.is_valid() and every range in held.entries() {
    range.key < range.value and every later in held.entries() {
      if range.key < later.key { range.value < later.key }
    }
  }
}

// A new range would touch none that starts earlier, and would contain one with the same start.
spec fn can_start_at(held: Ranges, start: Int, end: Int) -> Bool {
  every range in held.entries() {
    (range.key >= start or range.value < start) and (range.key != start or range.value <= end)
  }
}

proof fn skips_held_bytes(made: [Request], start: Int, next: Int, end: Int, window: Int) {
  require start <= next, every byte in start..next { reading.has_byte(made, byte) }
  decreases next - start
  claim reading.after_need(made, start, end, window) == reading.after_need(made, next, end, window)

  if start < next { skips_held_bytes(made, start + 1, next, end, window) }
}

proof fn stops_at_missing_link(
  made: [Request],
  bytes: [u8],
  route: [List<u8>],
  done: Int,
  window: Int,
) {
  require 0 <= done < route.size
  claim if lookup.place(bytes, route[..done + 1]) is none {
    lookup.place(bytes, route) is none
      and reading.after_route(made, bytes, route, window)
        == reading.after_route(made, bytes, route[..done], window)
  }

  if done + 1 < route.size {
    stops_at_missing_link(made, bytes, route[..route.size - 1], done, window)
  }
}
