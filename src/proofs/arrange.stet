// What each step of `arrange` hands on to the next.
part of arrange

// The rules about the new file's records, whoever reads them.
spec fn keeps_rules(before: [u8], after: [u8], copies: Int, limits: Limits) -> Bool {
  file.is_well_formed(after)
    and after.size <= before.size + limits.allowance
    and copies == file.offsets(after).size - file.offsets(before).size
    and any origins: List<Id> {
      rules.is_rearrangement(before, after, origins, limits.allowance, limits.copy_limit)
    }
    and every route: Route {
      lookup.value_at(after, route) == lookup.value_at(before, route)
    }
    and every route: Route { rules.mark_at(after, route) == rules.mark_at(before, route) }
    and every first: Route {
      every second: Route { rules.stays_apart(before, after, first, second) }
    }
    and every first: Route {
      every second: Route {
        rules.stays_single(before, after, first, second, limits.copy_limit)
      }
    }
}

// The counts are those of these readers, on the two files.
spec fn Counts.compares(self, before: [u8], after: [u8], readers: [Reader], window: Int) -> Bool {
  reading.are_counts(@before, before, readers, window)
    and reading.are_counts(@after, after, readers, window)
    and @before.sum() == reading.total(before, readers, window)
    and @after.sum() == reading.total(after, readers, window)
}

// It keeps the rules, and has the right counts.
spec fn Arranged.is_measured(self, job: Job) -> Bool {
  (before, window) = (job.source.bytes, job.limits.window)
  keeps_rules(before, @bytes, @copies, job.limits)
    and @examples.compares(before, @bytes, job.examples, window)
    and @pattern_readers.compares(before, @bytes, job.pattern_readers, window)
    and @urgent.compares(before, @bytes, reader_of(job.urgent), window)
}

// It's also either better than the old file or the same.
spec fn Arranged.is_sound(self, job: Job) -> Bool {
  @is_measured(job)
    and (@bytes == job.source.bytes
      or (@examples.after.sum() <= @examples.before.sum()
        and @pattern_readers.after.sum() <= @pattern_readers.before.sum()
        and (@examples.after.sum() < @examples.before.sum()
          or @pattern_readers.after.sum() < @pattern_readers.before.sum()
          or @urgent.after.sum() <= 1 < @urgent.before.sum())))
}

proof fn unchanged_keeps_rules(source: File, limits: Limits) {
  claim keeps_rules(source.bytes, source.bytes, 0, limits)

  rules.unchanged_is_allowed(source, limits.allowance, limits.copy_limit)
}

proof fn fits_any_allowance(before: [u8], after: [u8], copies: Int, limits: Limits) {
  require before.size <= Size.max_items(), after.size <= Size.max_items()
  require keeps_rules(before, after, copies, Limits { ..limits, allowance: 0 })
  claim keeps_rules(before, after, copies, limits)
}
