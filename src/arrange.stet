// Rearranges a file, and answers for the rules in NOTES.md.

import ./audit
import ./examples { Reader }
import ./file { File, Id }
import ./job { Job, Limits }
import ./layout { Layout }
import ./lookup { Route }
import ./planner
import ./reading
import ./requests { Window }
import ./rules
import ./traffic { Weights }

part proofs/arrange

// The requests that each reader takes.
pub data Counts { before: List<Size>, after: List<Size> }

fn Counts.saving(self) -> Int { @before.sum() - @after.sum() }
fn Counts.unchanged(self) -> Counts { Counts { before: @before, after: @before } }

pub data Arranged {
  bytes: List<u8>,
  copies: Size,
  examples: Counts,
  pattern_readers: Counts,
  urgent: Counts,  // for one reader, or none if there's no urgent path
}

pub fn Arranged.misses_urgent(self) -> Bool { @urgent.after.sum() > 1 }

// The two totals are judged apart, so no saving elsewhere can pay for a rise in either.
pub fn Arranged.is_better(self) -> Bool {
  (for_examples, for_patterns) = (@examples.saving(), @pattern_readers.saving())
  is_hurried = @urgent.before.sum() > 1 and not @misses_urgent()
  for_examples >= 0 and for_patterns >= 0 and (for_examples > 0 or for_patterns > 0 or is_hurried)
}

// Whether a plan's file may be saved.
fn Arranged.passes(self) -> Bool { @is_better() and not @misses_urgent() }

// What to try when this, the plan that weighs all the readers alike, doesn't pass. If just one
// total rose, only its readers get more weight, until one of them outweighs millions of others.
fn Arranged.other_weights(self) -> List<Weights> {
  var found = List<Weights>()
  if @examples.before.is_empty() or @pattern_readers.before.is_empty() { return found }

  (examples_rose, patterns_rose) = (@examples.saving() < 0, @pattern_readers.saving() < 0)
  for step in 1..=12 {
    if examples_rose or not patterns_rose { found.push(Weights { examples: 4.pow(step) }) }
    if patterns_rose or not examples_rose { found.push(Weights { pattern_readers: 4.pow(step) }) }
  }

  found
}

// Lower is better.
fn Arranged.rank(self) -> (Bool, Int, Int) {
  (@misses_urgent(), @examples.after.sum() + @pattern_readers.after.sum(), @bytes.size)
}

// A tie goes to the first.
fn better_of(take first: Arranged, take second: Arranged) -> Arranged {
  if second.rank() < first.rank() { second } else { first }
}

// The old file, with the same readers.
fn Arranged.undone(self, source: File) -> Arranged {
  Arranged {
    bytes: source.bytes,
    copies: 0,
    examples: @examples.unchanged(),
    pattern_readers: @pattern_readers.unchanged(),
    urgent: @urgent.unchanged(),
  }
}

// Whether neither total rises and one falls, for claims, on two files and not on counts.
spec fn is_gain(job: Job, after: [u8]) -> Bool {
  (before, window) = (job.source.bytes, job.limits.window)
  for_examples =
    reading.total(after, job.examples, window) - reading.total(before, job.examples, window)
  for_patterns = reading.total(after, job.pattern_readers, window)
    - reading.total(before, job.pattern_readers, window)
  max(for_examples, for_patterns) <= 0 and min(for_examples, for_patterns) < 0
}

// The one reader who looks up just the urgent route, if there is one.
spec fn reader_of(urgent: Route?) -> [Reader] {
  if urgent is some(route) { [Reader { routes: [route] }] } else { [] }
}

// Whether that reader needs more than one request.
spec fn is_missed(job: Job, bytes: [u8]) -> Bool {
  job.urgent is some(route) and reading.after_routes(bytes, [route], job.limits.window).size > 1
}

// Whether the first file ranks below the second: by the urgent lookup, then by the two totals added
// together, and then by size.
spec fn is_worse(job: Job, first: [u8], second: [u8]) -> Bool {
  window = job.limits.window
  is_first_missed = is_missed(job, first)
  if is_first_missed != is_missed(job, second) { return is_first_missed }

  extra = reading.total(first, job.examples, window)
    + reading.total(first, job.pattern_readers, window)
    - reading.total(second, job.examples, window)
    - reading.total(second, job.pattern_readers, window)
  extra > 0 or (extra == 0 and first.size > second.size)
}

// An allowance never gives a worse file than none. That leaves out the runs that come down to the
// examples' own plan either way, for which the planner answers, and is only tested.
pub proof fn allowance_never_hurts(job: Job) {
  spec bare = Job { ..job, limits: Limits { ..job.limits, allowance: 0 } }
  claim if arrange(job) returns allowed
      and arrange(bare) returns without
      and (not job.pattern_readers.is_empty()
        or (job.urgent is not none and not is_missed(job, without.bytes))) {
    not is_worse(job, allowed.bytes, without.bytes)
  }
}

// Returns the file as it was, unless it finds an arrangement that needs fewer requests.
pub fn arrange(job: Job) -> Arranged {
  claim file.is_well_formed(result.bytes)

  // Every lookup returns the same value, or nothing from both files.
  claim every route: Route {
    lookup.value_at(result.bytes, route) == lookup.value_at(job.source.bytes, route)
  }

  // No record or copy becomes writable, or stops being so.
  claim every route: Route {
    rules.mark_at(result.bytes, route) == rules.mark_at(job.source.bytes, route)
  }

  // No two records become one, so a write never shows up at a path that led elsewhere.
  claim every first: Route {
    every second: Route {
      rules.stays_apart(job.source.bytes, result.bytes, first, second)
    }
  }

  // The counts are those of the two files, and neither total rises.
  claim reading.are_counts(
    result.examples.before, job.source.bytes, job.examples, job.limits.window,
  )
  claim reading.are_counts(result.examples.after, result.bytes, job.examples, job.limits.window)
  claim result.examples.after.sum() <= result.examples.before.sum()
  claim reading.are_counts(
    result.pattern_readers.before, job.source.bytes, job.pattern_readers, job.limits.window,
  )
  claim reading.are_counts(
    result.pattern_readers.after, result.bytes, job.pattern_readers, job.limits.window,
  )
  claim result.pattern_readers.after.sum() <= result.pattern_readers.before.sum()

  // So are the urgent reader's, and the note on standard error goes by the last of these.
  claim reading.are_counts(
    result.urgent.before,
    job.source.bytes,
    reader_of(job.urgent),
    job.limits.window,
  )
  claim reading.are_counts(
    result.urgent.after,
    result.bytes,
    reader_of(job.urgent),
    job.limits.window,
  )
  claim result.misses_urgent() == is_missed(job, result.bytes)

  // An urgent lookup that took one request still does.
  spec was_missed = is_missed(job, job.source.bytes)
  claim if not was_missed { not result.misses_urgent() }

  // The file only differs from the usual one to give the urgent lookup its one request, or for a
  // better one that does so without the allowance.
  spec usual_bytes = usual_arrangement(job.without_urgent()).bytes
  spec is_usually_missed = is_missed(job, usual_bytes)
  claim if result.bytes != usual_bytes {
    not result.misses_urgent()
      and is_worse(job, usual_bytes, result.bytes)
      and (is_usually_missed
        or (job.limits.allowance > 0 and result.bytes.size <= job.source.bytes.size))
  }

  // These two are behind `allowance_never_hurts`.
  spec without = if job.urgent is not none {
    with_urgent(job.without_allowance()).bytes
  } else {
    search(job.without_allowance()).bytes
  }

  claim if job.limits.allowance == 0 { result.bytes == without }
  claim if not job.pattern_readers.is_empty()
      or (job.urgent is not none and not is_missed(job, without)) {
    not is_worse(job, result.bytes, without)
  }

  // Offsets only change for a gain.
  claim result.examples.after.sum() < result.examples.before.sum()
    or result.pattern_readers.after.sum() < result.pattern_readers.before.sum()
    or (was_missed and not result.misses_urgent())
    or result.bytes == job.source.bytes

  // The report goes by this to say whether the file is unchanged.
  claim if result.is_better() returns is_better { is_better == (result.bytes != job.source.bytes) }

  // The old bytes are never kept if the plan for the examples alone would have been a gain, unless
  // they answer the urgent lookup in one request and the usual file doesn't.
  spec alone = planner.plan(job.without_patterns().without_urgent()).write(job.source).bytes
  claim if is_gain(job, alone) {
    result.bytes != job.source.bytes or (is_usually_missed and not was_missed)
  }

  claim result.bytes.size <= job.source.bytes.size + job.limits.allowance

  // The new file has all the old records and nothing else, apart from the copies that are allowed.
  claim any origins: List<Id> {
    rules.is_rearrangement(
      job.source.bytes, result.bytes, origins, job.limits.allowance, job.limits.copy_limit,
    )
  }

  claim result.copies == file.offsets(result.bytes).size - file.offsets(job.source.bytes).size

  // No two readers of a writable or large record end up with different copies of it.
  claim every first: Route {
    every second: Route {
      rules.stays_single(job.source.bytes, result.bytes, first, second, job.limits.copy_limit)
    }
  }

  if job.urgent is none { usual_arrangement(job) } else { urgent_arrangement(job) }
}

// The file for no urgent path. The planner only keeps copies that pay, but with patterns they can
// also change which plan is a gain, so the file without them is tried too.
fn usual_arrangement(job: Job) -> Arranged {
  proved require job.urgent is none
  claim result.is_sound(job)
  spec alone = planner.plan(job.without_patterns().without_urgent()).write(job.source).bytes
  claim if is_gain(job, alone) { result.bytes != job.source.bytes }

  spec without = search(job.without_allowance()).bytes
  claim if job.limits.allowance == 0 { result.bytes == without }
  claim if not job.pattern_readers.is_empty() { not is_worse(job, result.bytes, without) }

  allowed = search(job)
  if job.limits.allowance == 0 or job.pattern_readers.is_empty() { return allowed }

  better_of(allowed, search(job.without_allowance()))
}

// The file for an urgent path. Copies can change which plan answers it, so the file without them is
// tried too.
fn urgent_arrangement(job: Job) -> Arranged {
  claim result.is_sound(job)
  claim result.misses_urgent() == is_missed(job, result.bytes)
  spec first = with_urgent(job).bytes
  spec second = with_urgent(job.without_allowance()).bytes
  claim result.bytes
    == if not is_missed(job, second) and is_worse(job, first, second) { second } else { first }

  allowed = with_urgent(job)
  if job.limits.allowance == 0 { return allowed }

  // If this misses, it's the usual file for no allowance, and `allowed` is no worse than that.
  without = with_urgent(job.without_allowance())
  proof fits_any_allowance(job.source.bytes, without.bytes, without.copies, job.limits)
  if without.misses_urgent() { allowed } else { better_of(allowed, without) }
}

// A file that answers the route in one request, or the usual one if none is found.
fn with_urgent(job: Job) -> Arranged {
  claim result.is_sound(job)
  claim result.misses_urgent() == is_missed(job, result.bytes)
  claim if not is_missed(job, job.source.bytes) { not result.misses_urgent() }
  spec usual_bytes = usual_arrangement(job.without_urgent()).bytes
  claim result.bytes == usual_bytes or (is_missed(job, usual_bytes) and not result.misses_urgent())

  var usual = usual_arrangement(job.without_urgent())
  usual.urgent = compare(job.source.bytes, usual.bytes, job.urgent_readers(), job.limits.window)
  if not usual.misses_urgent() { return usual }

  if job.urgent is some(route) and traffic.window_for(job.source, route) <= job.limits.window {
    pinned = search(job)
    if pinned.passes() { return pinned }
  }

  // The others' gain isn't worth losing an urgent lookup that took one request already.
  if usual.urgent.before.sum() > 1 { return usual }

  proof unchanged_keeps_rules(job.source, job.limits)
  usual.undone(job.source)
}

// The plan that weighs all the readers alike if it passes, or else the best other one that does, or
// else the old file.
fn search(job: Job) -> Arranged {
  claim result.is_sound(job)
  spec alone = planner.plan(job.without_patterns().without_urgent()).write(job.source).bytes
  spec is_gain_alone = job.urgent is none and is_gain(job, alone)
  claim if is_gain_alone { result.bytes != job.source.bytes }

  together = planner.plan(job)
  even = carry_out(job, together)
  if even.passes() { return even }

  // With no patterns, that was the examples' own plan.
  prove if job.pattern_readers.is_empty() {
    identical(job.pattern_readers, []) and not is_gain_alone
  }

  proof unchanged_keeps_rules(job.source, job.limits)
  var best = even.undone(job.source)

  // Plan for the examples alone, and for nobody but the urgent reader. The records that are left
  // out keep their old order, which may suit the other readers.
  if not job.pattern_readers.is_empty() {
    plan = planner.plan(job.without_patterns())
    best = improved(job, best, plan)
  }

  if job.urgent is not none and not job.examples.is_empty() {
    plan = planner.plan(job.without_patterns().without_examples())
    best = improved(job, best, plan)
  }

  for weights in even.other_weights() {
    invariant best.is_sound(job)
    invariant if is_gain_alone { best.bytes != job.source.bytes }

    plan = planner.plan(job, weights)
    best = improved(job, best, plan)
  }

  best
}

// The plan's file if it passes and ranks above the best so far, or else that one.
fn improved(job: Job, take best: Arranged, plan: Layout) -> Arranged {
  proved require best.is_sound(job)
  claim result.is_sound(job)
  claim if (old best).bytes != job.source.bytes { result.bytes != job.source.bytes }
  spec planned = plan.write(job.source).bytes
  claim if job.urgent is none and is_gain(job, planned) { result.bytes != job.source.bytes }

  tried = carry_out(job, plan)
  if tried.passes() { better_of(best, tried) } else { best }
}

// Writes and checks the planned file, and counts its requests.
fn carry_out(job: Job, plan: Layout) -> Arranged {
  claim result.is_measured(job)
  claim result.bytes == plan.write(job.source).bytes

  written = plan.write(job.source)
  if written.bytes.size > job.source.bytes.size + job.limits.allowance {
    panic("the planner went over the allowance")
  }

  rewritten = file.parse(written.bytes) catch damage { panic("the new file is damaged: {damage}") }
  if not audit.is_faithful(
    job.source, rewritten, written.origins, job.limits.allowance, job.limits.copy_limit,
  ) {
    panic("the new file failed its audit")
  }

  proof rules.looks_the_same(
    job.source.bytes, written.bytes, written.origins, job.limits.allowance, job.limits.copy_limit,
  )
  Arranged {
    copies: rewritten.count() - job.source.count(),
    examples: compare(job.source.bytes, rewritten.bytes, job.examples, job.limits.window),
    pattern_readers: compare(
      job.source.bytes, rewritten.bytes, job.pattern_readers, job.limits.window,
    ),
    urgent: compare(job.source.bytes, rewritten.bytes, job.urgent_readers(), job.limits.window),
    bytes: take written.bytes,
  }
}

fn compare(before: [u8], after: [u8], readers: [Reader], window: Window) -> Counts {
  proved require file.is_well_formed(before) and file.is_well_formed(after)
  claim result.compares(before, after, readers, window)

  Counts {
    before: requests.for_each(before, readers, window),
    after: requests.for_each(after, readers, window),
  }
}
