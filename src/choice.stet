// Chooses the file to save, by the three steps in NOTES.md.
//
// 1. `best_planned` tries plans until it has a file that passes.
// 2. `answering_urgent` keeps the usual file, or plans again for the urgent path.
// 3. `with_second_try` makes either choice again with no allowance, and keeps the better file.
//
// The claims here are stepping stones to the promises in src/arrange.stet.

import ./arranged { Arranged, Counts, better_of }
import ./audit
import ./examples { Reader }
import ./file { File, Id }
import ./job { Job, Limits }
import ./layout { Layout }
import ./lookup { Route }
import ./planner
import ./ranking { is_gain, is_missed, is_worse, reader_of }
import ./reading
import ./requests { Window }
import ./rules
import ./traffic { Weights }

part proofs/choice

pub fn saved_file(job: Job) -> Arranged {
  if job.urgent is none { usual_file(job) } else { urgent_file(job) }
}

// The file for a job with no urgent path.
pub fn usual_file(job: Job) -> Arranged {
  proved require job.urgent is none
  claim is_sound(job, result)
  spec alone = planner.plan(job.without_patterns()).write(job.source).bytes
  claim if is_gain(job, alone) { result.bytes != job.source.bytes }
  spec without = best_planned(job.without_allowance()).bytes
  claim result.bytes == after_second_try(job, best_planned(job).bytes, without)

  with_second_try(job, best_planned)
}

// The file for a job with one.
fn urgent_file(job: Job) -> Arranged {
  claim is_sound(job, result)
  claim result.misses_urgent() == is_missed(job, result.bytes)
  spec without = answering_urgent(job.without_allowance()).bytes
  claim result.bytes == after_second_try(job, answering_urgent(job).bytes, without)

  with_second_try(job, answering_urgent)
}

// Step 1. The plan that weighs all the readers alike if it passes, or else the best other one that
// does, or else the old file.
fn best_planned(job: Job) -> Arranged {
  claim is_sound(job, result)
  spec alone = planner.plan(job.without_patterns()).write(job.source).bytes
  spec is_gain_alone = job.urgent is none and is_gain(job, alone)
  claim if is_gain_alone { result.bytes != job.source.bytes }

  even = carry_out(job, planner.plan(job))
  if even.passes() { return even }

  // With no patterns, that was the examples' own plan.
  prove if job.pattern_readers.is_empty() {
    identical(job.pattern_readers, []) and not is_gain_alone
  }

  proof unchanged_keeps_rules(job.source, job.limits)
  var best = even.undone(job.source)

  // Plan for the examples alone, and for nobody but the urgent reader. The records that are left
  // out keep their old order, which may suit the other readers.
  if not job.pattern_readers.is_empty() {
    best = challenged(job, best, planner.plan(job.without_patterns()))
  }

  if job.urgent is not none and not job.examples.is_empty() {
    best = challenged(job, best, planner.plan(job.without_patterns().without_examples()))
  }

  for weights in other_weights(even) {
    invariant is_sound(job, best)
    invariant if is_gain_alone { best.bytes != job.source.bytes }

    best = challenged(job, best, planner.plan(job, weights))
  }

  best
}

// What to try when the plan that weighs all the readers alike doesn't pass. If just one total rose,
// only its readers get more weight, until one of them outweighs millions of others.
fn other_weights(even: Arranged) -> List<Weights> {
  var found = List<Weights>()
  if even.examples.before.is_empty() or even.pattern_readers.before.is_empty() { return found }

  (examples_rose, patterns_rose) = (even.examples.saving() < 0, even.pattern_readers.saving() < 0)
  for step in 1..=12 {
    if examples_rose or not patterns_rose { found.push(Weights { examples: 4.pow(step) }) }
    if patterns_rose or not examples_rose { found.push(Weights { pattern_readers: 4.pow(step) }) }
  }

  found
}

// The plan's file if it passes and ranks above the best so far, or else that one.
fn challenged(job: Job, take best: Arranged, plan: Layout) -> Arranged {
  proved require is_sound(job, best)
  claim is_sound(job, result)
  claim if (old best).bytes != job.source.bytes { result.bytes != job.source.bytes }
  spec planned = plan.write(job.source).bytes
  claim if job.urgent is none and is_gain(job, planned) { result.bytes != job.source.bytes }

  tried = carry_out(job, plan)
  if tried.passes() { better_of(best, tried) } else { best }
}

// Step 2. A file that answers the urgent path in one request, or the usual one if none is found.
fn answering_urgent(job: Job) -> Arranged {
  claim is_sound(job, result)
  claim result.misses_urgent() == is_missed(job, result.bytes)
  claim if not is_missed(job, job.source.bytes) { not result.misses_urgent() }
  spec usual_bytes = usual_file(job.without_urgent()).bytes
  claim result.bytes == usual_bytes or (is_missed(job, usual_bytes) and not result.misses_urgent())

  var usual = usual_file(job.without_urgent())
  usual.urgent = compare(job.source.bytes, usual.bytes, job.urgent_readers(), job.limits.window)
  if not usual.misses_urgent() { return usual }

  if job.urgent is some(route) and traffic.window_for(job.source, route) <= job.limits.window {
    pinned = best_planned(job)
    if pinned.passes() { return pinned }
  }

  // The others' gain isn't worth losing an urgent lookup that took one request already.
  if usual.urgent.before.sum() > 1 { return usual }

  proof unchanged_keeps_rules(job.source, job.limits)
  usual.undone(job.source)
}

// Step 3. The planner only keeps copies that pay, so with examples alone one try is enough. With
// other readers, copies can also change which plan passes, or which one answers the urgent path.
inline fn with_second_try(job: Job, choose: fn(Job) -> Arranged) -> Arranged {
  allowed = choose(job)
  has_other_readers = not job.pattern_readers.is_empty() or job.urgent is not none
  if job.limits.allowance == 0 or not has_other_readers { return allowed }

  without = choose(job.without_allowance())
  proof fits_any_allowance(job.source.bytes, without.bytes, without.copies, job.limits)

  // If that misses, it's the usual file for no allowance, and `allowed` is no worse.
  if without.misses_urgent() { allowed } else { better_of(allowed, without) }
}

// Writes and checks the planned file, and counts its requests.
fn carry_out(job: Job, plan: Layout) -> Arranged {
  claim is_measured(job, result)
  claim result.bytes == plan.write(job.source).bytes

  source = job.source
  Limits { window, allowance, copy_limit } = job.limits
  written = plan.write(source)
  if written.bytes.size > source.bytes.size + allowance {
    panic("the planner went over the allowance")
  }

  rewritten = file.parse(written.bytes) catch damage { panic("the new file is damaged: {damage}") }
  if not audit.is_faithful(source, rewritten, written.origins, allowance, copy_limit) {
    panic("the new file failed its audit")
  }

  proof rules.looks_the_same(source.bytes, written.bytes, written.origins, allowance, copy_limit)
  Arranged {
    copies: rewritten.count() - source.count(),
    examples: compare(source.bytes, rewritten.bytes, job.examples, window),
    pattern_readers: compare(source.bytes, rewritten.bytes, job.pattern_readers, window),
    urgent: compare(source.bytes, rewritten.bytes, job.urgent_readers(), window),
    bytes: take written.bytes,
  }
}

fn compare(before: [u8], after: [u8], readers: [Reader], window: Window) -> Counts {
  proved require file.is_well_formed(before) and file.is_well_formed(after)
  claim compares(result, before, after, readers, window)

  Counts {
    before: requests.for_each(before, readers, window),
    after: requests.for_each(after, readers, window),
  }
}
