// What each step of the choice hands on to the next.
part of choice

// The rules about the new file's records, whoever reads them.
spec fn keeps_rules(before: [u8], after: [u8], copies: Int, limits: Limits) -> Bool {
  file.is_well_formed(after)
    and after.size <= before.size + limits.allowance
    and copies == file.offsets(after).size - file.offsets(before).size
    and any origins: List<Id> {
      rules.is_rearrangement(before, after, origins, limits.allowance, limits.copy_limit)
    }
    and every route: Route {
      lookup.value_at(after, route) == lookup.value_at(before, route)
    }
    and every route: Route { rules.mark_at(after, route) == rules.mark_at(before, route) }
    and every first: Route {
      every second: Route { rules.stays_apart(before, after, first, second) }
    }
    and every first: Route {
      every second: Route {
        rules.stays_single(before, after, first, second, limits.copy_limit)
      }
    }
}

// The counts are those of these readers, on the two files.
spec fn compares(
  counts: Counts,
  before: [u8],
  after: [u8],
  readers: [Reader],
  window: Int,
) -> Bool {
  reading.are_counts(counts.before, before, readers, window)
    and reading.are_counts(counts.after, after, readers, window)
    and counts.before.sum() == reading.total(before, readers, window)
    and counts.after.sum() == reading.total(after, readers, window)
}

// It keeps the rules, and has the right counts.
spec fn is_measured(job: Job, made: Arranged) -> Bool {
  (before, window) = (job.source.bytes, job.limits.window)
  keeps_rules(before, made.bytes, made.copies, job.limits)
    and compares(made.examples, before, made.bytes, job.examples, window)
    and compares(made.pattern_readers, before, made.bytes, job.pattern_readers, window)
    and compares(made.urgent, before, made.bytes, reader_of(job.urgent), window)
}

// It's also either better than the old file or the same.
spec fn is_sound(job: Job, made: Arranged) -> Bool {
  is_measured(job, made)
    and (made.bytes == job.source.bytes
      or (made.examples.after.sum() <= made.examples.before.sum()
        and made.pattern_readers.after.sum() <= made.pattern_readers.before.sum()
        and (made.examples.after.sum() < made.examples.before.sum()
          or made.pattern_readers.after.sum() < made.pattern_readers.before.sum()
          or made.urgent.after.sum() <= 1 < made.urgent.before.sum())))
}

// Which is kept, of the files that were chosen with the allowance and without it.
spec fn after_second_try(job: Job, allowed: [u8], without: [u8]) -> [u8] {
  if job.pattern_readers.is_empty() and job.urgent is none { return allowed }
  if not is_missed(job, without) and is_worse(job, allowed, without) { without } else { allowed }
}

proof fn unchanged_keeps_rules(source: File, limits: Limits) {
  claim keeps_rules(source.bytes, source.bytes, 0, limits)

  rules.unchanged_is_allowed(source, limits.allowance, limits.copy_limit)
}

proof fn fits_any_allowance(before: [u8], after: [u8], copies: Int, limits: Limits) {
  require before.size <= Size.max_items(), after.size <= Size.max_items()
  require keeps_rules(before, after, copies, Limits { ..limits, allowance: 0 })
  claim keeps_rules(before, after, copies, limits)
}
