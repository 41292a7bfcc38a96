// Rearranges a file. These are the promises to its users, and src/choice.stet is how they're kept.

import ./arranged { Arranged }
import ./choice
import ./file { Id }
import ./job { Job, Limits }
import ./lookup { Route }
import ./planner
import ./ranking { is_gain, is_missed, is_worse, reader_of }
import ./reading
import ./rules

// Returns the file as it was, unless it finds an arrangement that needs fewer requests.
pub fn arrange(job: Job) -> Arranged {
  spec before = job.source.bytes
  spec window = job.limits.window
  spec allowance = job.limits.allowance
  spec copy_limit = job.limits.copy_limit

  claim file.is_well_formed(result.bytes)

  // Every lookup returns the same value, or nothing from both files.
  claim every route: Route {
    lookup.value_at(result.bytes, route) == lookup.value_at(before, route)
  }

  // No record or copy becomes writable, or stops being so.
  claim every route: Route {
    rules.mark_at(result.bytes, route) == rules.mark_at(before, route)
  }

  // No two records become one, so a write never shows up at a path that led elsewhere.
  claim every first: Route {
    every second: Route { rules.stays_apart(before, result.bytes, first, second) }
  }

  // No two readers of a writable or large record end up with different copies of it.
  claim every first: Route {
    every second: Route {
      rules.stays_single(before, result.bytes, first, second, copy_limit)
    }
  }

  // The new file has all the old records and nothing else, apart from the copies that are allowed.
  claim any origins: List<Id> {
    rules.is_rearrangement(before, result.bytes, origins, allowance, copy_limit)
  }

  claim result.bytes.size <= before.size + allowance
  claim result.copies == file.offsets(result.bytes).size - file.offsets(before).size

  // The counts are those of the two files, and neither total rises.
  claim reading.are_counts(result.examples.before, before, job.examples, window)
  claim reading.are_counts(result.examples.after, result.bytes, job.examples, window)
  claim result.examples.after.sum() <= result.examples.before.sum()
  claim reading.are_counts(result.pattern_readers.before, before, job.pattern_readers, window)
  claim reading.are_counts(result.pattern_readers.after, result.bytes, job.pattern_readers, window)
  claim result.pattern_readers.after.sum() <= result.pattern_readers.before.sum()

  // So are the urgent reader's, and the note on standard error goes by the last of these.
  claim reading.are_counts(result.urgent.before, before, reader_of(job.urgent), window)
  claim reading.are_counts(result.urgent.after, result.bytes, reader_of(job.urgent), window)
  claim result.misses_urgent() == is_missed(job, result.bytes)

  // An urgent lookup that took one request still does.
  spec was_missed = is_missed(job, before)
  claim if not was_missed { not result.misses_urgent() }

  // Offsets only change for a gain.
  claim result.examples.after.sum() < result.examples.before.sum()
    or result.pattern_readers.after.sum() < result.pattern_readers.before.sum()
    or (was_missed and not result.misses_urgent())
    or result.bytes == before

  // The report goes by this to say whether the file is unchanged.
  claim if result.is_better() returns is_better { is_better == (result.bytes != before) }

  // The file only differs from the usual one to give the urgent lookup its one request, or for a
  // better one that does so without the allowance.
  spec usual = choice.usual_file(Job { ..job, urgent: none }).bytes
  claim if result.bytes != usual {
    not result.misses_urgent()
      and is_worse(job, usual, result.bytes)
      and (is_missed(job, usual) or (allowance > 0 and result.bytes.size <= before.size))
  }

  // The old bytes are never kept if the plan for the examples alone would have been a gain, unless
  // they answer the urgent lookup in one request and the usual file doesn't.
  spec alone =
    planner.plan(Job { ..job, pattern_readers: [], urgent: none }).write(job.source).bytes
  claim if is_gain(job, alone) {
    result.bytes != before or (is_missed(job, usual) and not was_missed)
  }

  choice.saved_file(job)
}

// An allowance never gives a worse file than none. That leaves out the runs that come down to the
// examples' own plan either way, for which the planner answers, and is only tested.
pub proof fn allowance_never_hurts(job: Job) {
  spec bare = Job { ..job, limits: Limits { ..job.limits, allowance: 0 } }
  claim if arrange(job) returns allowed
      and arrange(bare) returns without
      and (not job.pattern_readers.is_empty()
        or (job.urgent is not none and not is_missed(job, without.bytes))) {
    not is_worse(job, allowed.bytes, without.bytes)
  }
}
