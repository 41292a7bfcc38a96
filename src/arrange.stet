// Rearranges a file, and answers for the rules in NOTES.md.

import ./audit
import ./examples { Example }
import ./file { File, Id }
import ./lookup { Route }
import ./planner { Limits }
import ./reading
import ./requests
import ./rules

pub data Arranged {
  bytes: List<u8>,
  copies: Size,
  // The requests that each example takes.
  before: List<Size>,
  after: List<Size>,
}

// Returns the file as it was, unless it finds an arrangement that needs fewer requests.
pub fn arrange(source: File, examples: [Example], limits: Limits) -> Arranged {
  claim file.is_well_formed(result.bytes)

  // Every lookup returns the same value, or nothing from both files.
  claim every route: Route {
    lookup.value_at(result.bytes, route) == lookup.value_at(source.bytes, route)
  }

  // No record or copy becomes writable, or stops being so.
  claim every route: Route {
    rules.mark_at(result.bytes, route) == rules.mark_at(source.bytes, route)
  }

  // No two records become one, so a write never shows up at a path that led elsewhere.
  claim every first: Route {
    every second: Route { rules.stays_apart(source.bytes, result.bytes, first, second) }
  }

  // The counts are those of the two files, and their total doesn't rise.
  claim reading.are_counts(result.before, source.bytes, examples, limits.window)
  claim reading.are_counts(result.after, result.bytes, examples, limits.window)
  claim result.after.sum() <= result.before.sum()

  // Offsets only change for a gain.
  claim result.after.sum() < result.before.sum() or result.bytes == source.bytes

  claim result.bytes.size <= source.bytes.size + limits.allowance

  // The new file has all the old records and nothing else, apart from the copies that are allowed.
  claim any origins: List<Id> {
    rules.is_rearrangement(source.bytes, result.bytes, origins, limits.allowance, limits.copy_limit)
  }

  claim result.copies == file.offsets(result.bytes).size - file.offsets(source.bytes).size

  // No two readers of a writable or large record end up with different copies of it.
  claim every first: Route {
    every second: Route {
      rules.stays_single(source.bytes, result.bytes, first, second, limits.copy_limit)
    }
  }

  before = requests.for_each(source.bytes, examples, limits.window)
  written = planner.plan(source, examples, limits).write(source)
  if written.bytes.size > source.bytes.size + limits.allowance {
    panic("the planner went over the allowance")
  }

  rewritten = file.parse(written.bytes) catch damage { panic("the new file is damaged: {damage}") }
  if not audit.is_faithful(
    source, rewritten, written.origins, limits.allowance, limits.copy_limit,
  ) {
    panic("the new file failed its audit")
  }

  after = requests.for_each(written.bytes, examples, limits.window)
  if after.sum() >= before.sum() {
    proof rules.unchanged_is_allowed(source, limits.allowance, limits.copy_limit)
    return Arranged { bytes: source.bytes, copies: 0, before, after: before }
  }

  proof rules.looks_the_same(
    source.bytes, written.bytes, written.origins, limits.allowance, limits.copy_limit,
  )
  copies = rewritten.count() - source.count()
  Arranged { copies, bytes: take written.bytes, before, after }
}
