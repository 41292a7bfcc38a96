// Rearranges a file, and answers for the rules in NOTES.md.

import ./audit
import ./examples { Reader }
import ./file { File, Id }
import ./layout { Layout }
import ./lookup { Route }
import ./planner { Limits }
import ./reading
import ./requests { Window }
import ./rules
import ./traffic { Weights }

part proofs/arrange

// The requests that each reader takes.
pub data Counts { before: List<Size>, after: List<Size> }

fn Counts.saving(self) -> Int { @before.sum() - @after.sum() }
fn Counts.unchanged(self) -> Counts { Counts { before: @before, after: @before } }

pub data Arranged {
  bytes: List<u8>,
  copies: Size,
  examples: Counts,
  pattern_readers: Counts,
  urgent: Counts,  // for one reader, or none if there's no urgent path
}

pub fn Arranged.misses_urgent(self) -> Bool { @urgent.after.sum() > 1 }

// The two totals are judged apart, so no saving elsewhere can pay for a rise in either.
pub fn Arranged.is_better(self) -> Bool {
  (for_examples, for_patterns) = (@examples.saving(), @pattern_readers.saving())
  is_hurried = @urgent.before.sum() > 1 and not @misses_urgent()
  for_examples >= 0 and for_patterns >= 0 and (for_examples > 0 or for_patterns > 0 or is_hurried)
}

// Whether a plan's file may be saved.
fn Arranged.passes(self) -> Bool { @is_better() and not @misses_urgent() }

// What to try when this, the plan that weighs all the readers alike, doesn't pass. If just one
// total rose, only its readers get more weight, until one of them outweighs millions of others.
fn Arranged.other_weights(self) -> List<Weights> {
  var found = List<Weights>()
  if @examples.before.is_empty() or @pattern_readers.before.is_empty() { return found }

  (examples_rose, patterns_rose) = (@examples.saving() < 0, @pattern_readers.saving() < 0)
  for step in 1..=12 {
    if examples_rose or not patterns_rose { found.push(Weights { examples: 4.pow(step) }) }
    if patterns_rose or not examples_rose { found.push(Weights { pattern_readers: 4.pow(step) }) }
  }

  found
}

// Lower is better.
fn Arranged.rank(self) -> (Bool, Int, Int) {
  (@misses_urgent(), @examples.after.sum() + @pattern_readers.after.sum(), @bytes.size)
}

// A tie goes to the first.
fn better_of(take first: Arranged, take second: Arranged) -> Arranged {
  if second.rank() < first.rank() { second } else { first }
}

// The old file, with the same readers.
fn Arranged.undone(self, source: File) -> Arranged {
  Arranged {
    bytes: source.bytes,
    copies: 0,
    examples: @examples.unchanged(),
    pattern_readers: @pattern_readers.unchanged(),
    urgent: @urgent.unchanged(),
  }
}

// Whether neither total rises and one falls, for claims, on two files and not on counts.
spec fn is_gain(
  before: [u8],
  after: [u8],
  examples: [Reader],
  pattern_readers: [Reader],
  window: Int,
) -> Bool {
  for_examples = reading.total(after, examples, window) - reading.total(before, examples, window)
  for_patterns =
    reading.total(after, pattern_readers, window) - reading.total(before, pattern_readers, window)
  max(for_examples, for_patterns) <= 0 and min(for_examples, for_patterns) < 0
}

// The one reader who looks up just the urgent route, if there is one.
spec fn reader_of(urgent: Route?) -> [Reader] {
  if urgent is some(route) { [Reader { routes: [route] }] } else { [] }
}

// Whether that reader needs more than one request.
spec fn is_missed(bytes: [u8], urgent: Route?, window: Int) -> Bool {
  urgent is some(route) and reading.after_routes(bytes, [route], window).size > 1
}

// Whether the first file ranks below the second: by the urgent lookup, then by the two totals added
// together, and then by size.
spec fn is_worse(
  first: [u8],
  second: [u8],
  examples: [Reader],
  pattern_readers: [Reader],
  urgent: Route?,
  window: Int,
) -> Bool {
  is_first_missed = is_missed(first, urgent, window)
  if is_first_missed != is_missed(second, urgent, window) { return is_first_missed }

  extra = reading.total(first, examples, window)
    + reading.total(first, pattern_readers, window)
    - reading.total(second, examples, window)
    - reading.total(second, pattern_readers, window)
  extra > 0 or (extra == 0 and first.size > second.size)
}

// An allowance never gives a worse file than none. That leaves out the runs that come down to the
// examples' own plan either way, for which the planner answers, and is only tested.
pub proof fn allowance_never_hurts(
  source: File,
  examples: [Reader],
  pattern_readers: [Reader],
  limits: Limits,
  urgent: Route?,
) {
  spec bare = Limits { ..limits, allowance: 0 }
  claim if arrange(source, examples, pattern_readers, limits, urgent) returns allowed
      and arrange(source, examples, pattern_readers, bare, urgent) returns without
      and (not pattern_readers.is_empty()
        or (urgent is not none and not is_missed(without.bytes, urgent, limits.window))) {
    not is_worse(allowed.bytes, without.bytes, examples, pattern_readers, urgent, limits.window)
  }
}

// Returns the file as it was, unless it finds an arrangement that needs fewer requests.
// `urgent` is a lookup to answer in one request.
pub fn arrange(
  source: File,
  examples: [Reader],
  pattern_readers: [Reader],
  limits: Limits,
  urgent: Route? = none,
) -> Arranged {
  claim file.is_well_formed(result.bytes)

  // Every lookup returns the same value, or nothing from both files.
  claim every route: Route {
    lookup.value_at(result.bytes, route) == lookup.value_at(source.bytes, route)
  }

  // No record or copy becomes writable, or stops being so.
  claim every route: Route {
    rules.mark_at(result.bytes, route) == rules.mark_at(source.bytes, route)
  }

  // No two records become one, so a write never shows up at a path that led elsewhere.
  claim every first: Route {
    every second: Route { rules.stays_apart(source.bytes, result.bytes, first, second) }
  }

  // The counts are those of the two files, and neither total rises.
  claim reading.are_counts(result.examples.before, source.bytes, examples, limits.window)
  claim reading.are_counts(result.examples.after, result.bytes, examples, limits.window)
  claim result.examples.after.sum() <= result.examples.before.sum()
  claim reading.are_counts(
    result.pattern_readers.before, source.bytes, pattern_readers, limits.window,
  )
  claim reading.are_counts(
    result.pattern_readers.after, result.bytes, pattern_readers, limits.window,
  )
  claim result.pattern_readers.after.sum() <= result.pattern_readers.before.sum()

  // So are the urgent reader's, and the note on standard error goes by the last of these.
  claim reading.are_counts(result.urgent.before, source.bytes, reader_of(urgent), limits.window)
  claim reading.are_counts(result.urgent.after, result.bytes, reader_of(urgent), limits.window)
  claim result.misses_urgent() == is_missed(result.bytes, urgent, limits.window)

  // An urgent lookup that took one request still does.
  spec was_missed = is_missed(source.bytes, urgent, limits.window)
  claim if not was_missed { not result.misses_urgent() }

  // The file only differs from the usual one to give the urgent lookup its one request, or for a
  // better one that does so without the allowance.
  spec usual_bytes = usual_arrangement(source, examples, pattern_readers, limits).bytes
  spec is_usually_missed = is_missed(usual_bytes, urgent, limits.window)
  claim if result.bytes != usual_bytes {
    not result.misses_urgent()
      and is_worse(usual_bytes, result.bytes, examples, pattern_readers, urgent, limits.window)
      and (is_usually_missed or (limits.allowance > 0 and result.bytes.size <= source.bytes.size))
  }

  // These two are behind `allowance_never_hurts`.
  spec without = if urgent is some(route) {
    with_urgent(source, examples, pattern_readers, limits.without_allowance(), route).bytes
  } else {
    search(source, examples, pattern_readers, limits.without_allowance()).bytes
  }

  claim if limits.allowance == 0 { result.bytes == without }
  claim if not pattern_readers.is_empty()
      or (urgent is not none and not is_missed(without, urgent, limits.window)) {
    not is_worse(result.bytes, without, examples, pattern_readers, urgent, limits.window)
  }

  // Offsets only change for a gain.
  claim result.examples.after.sum() < result.examples.before.sum()
    or result.pattern_readers.after.sum() < result.pattern_readers.before.sum()
    or (was_missed and not result.misses_urgent())
    or result.bytes == source.bytes

  // The report goes by this to say whether the file is unchanged.
  claim if result.is_better() returns is_better { is_better == (result.bytes != source.bytes) }

  // The old bytes are never kept if the plan for the examples alone would have been a gain, unless
  // they answer the urgent lookup in one request and the usual file doesn't.
  spec alone = planner.plan(source, examples, limits).write(source).bytes
  claim if is_gain(source.bytes, alone, examples, pattern_readers, limits.window) {
    result.bytes != source.bytes or (is_usually_missed and not was_missed)
  }

  claim result.bytes.size <= source.bytes.size + limits.allowance

  // The new file has all the old records and nothing else, apart from the copies that are allowed.
  claim any origins: List<Id> {
    rules.is_rearrangement(source.bytes, result.bytes, origins, limits.allowance, limits.copy_limit)
  }

  claim result.copies == file.offsets(result.bytes).size - file.offsets(source.bytes).size

  // No two readers of a writable or large record end up with different copies of it.
  claim every first: Route {
    every second: Route {
      rules.stays_single(source.bytes, result.bytes, first, second, limits.copy_limit)
    }
  }

  route = urgent else return usual_arrangement(source, examples, pattern_readers, limits)
  urgent_arrangement(source, examples, pattern_readers, limits, route)
}

// The file for no urgent path. The planner only keeps copies that pay, but with patterns they can
// also change which plan is a gain, so the file without them is tried too.
fn usual_arrangement(
  source: File,
  examples: [Reader],
  pattern_readers: [Reader],
  limits: Limits,
) -> Arranged {
  claim result.is_sound(source.bytes, examples, pattern_readers, [], limits)
  spec alone = planner.plan(source, examples, limits).write(source).bytes
  claim if is_gain(source.bytes, alone, examples, pattern_readers, limits.window) {
    result.bytes != source.bytes
  }

  spec without = search(source, examples, pattern_readers, limits.without_allowance()).bytes
  claim if limits.allowance == 0 { result.bytes == without }
  claim if not pattern_readers.is_empty() {
    not is_worse(result.bytes, without, examples, pattern_readers, none, limits.window)
  }

  allowed = search(source, examples, pattern_readers, limits)
  if limits.allowance == 0 or pattern_readers.is_empty() { return allowed }

  better_of(allowed, search(source, examples, pattern_readers, limits.without_allowance()))
}

// The file for an urgent path. Copies can change which plan answers it, so the file without them is
// tried too.
fn urgent_arrangement(
  source: File,
  examples: [Reader],
  pattern_readers: [Reader],
  limits: Limits,
  route: Route,
) -> Arranged {
  claim result.is_sound(source.bytes, examples, pattern_readers, reader_of(route), limits)
  claim result.misses_urgent() == is_missed(result.bytes, route, limits.window)
  spec first = with_urgent(source, examples, pattern_readers, limits, route).bytes
  spec second =
    with_urgent(source, examples, pattern_readers, limits.without_allowance(), route).bytes
  claim result.bytes
    == if not is_missed(second, route, limits.window)
        and is_worse(first, second, examples, pattern_readers, route, limits.window) {
          second
        } else {
          first
        }

  allowed = with_urgent(source, examples, pattern_readers, limits, route)
  if limits.allowance == 0 { return allowed }

  // If this misses, it's the usual file for no allowance, and `allowed` is no worse than that.
  without = with_urgent(source, examples, pattern_readers, limits.without_allowance(), route)
  proof fits_any_allowance(source.bytes, without.bytes, without.copies, limits)
  if without.misses_urgent() { allowed } else { better_of(allowed, without) }
}

// A file that answers the route in one request, or the usual one if none is found.
fn with_urgent(
  source: File,
  examples: [Reader],
  pattern_readers: [Reader],
  limits: Limits,
  route: Route,
) -> Arranged {
  claim result.is_sound(source.bytes, examples, pattern_readers, reader_of(route), limits)
  claim result.misses_urgent() == is_missed(result.bytes, route, limits.window)
  claim if not is_missed(source.bytes, route, limits.window) { not result.misses_urgent() }
  spec usual_bytes = usual_arrangement(source, examples, pattern_readers, limits).bytes
  claim result.bytes == usual_bytes
    or (is_missed(usual_bytes, route, limits.window) and not result.misses_urgent())

  var usual = usual_arrangement(source, examples, pattern_readers, limits)
  usual.urgent = compare(source.bytes, usual.bytes, urgent_readers(route), limits.window)
  if not usual.misses_urgent() { return usual }

  if traffic.window_for(source, route) <= limits.window {
    pinned = search(source, examples, pattern_readers, limits, route)
    if pinned.passes() { return pinned }
  }

  // The others' gain isn't worth losing an urgent lookup that took one request already.
  if usual.urgent.before.sum() > 1 { return usual }

  proof unchanged_keeps_rules(source, limits)
  usual.undone(source)
}

// The plan that weighs all the readers alike if it passes, or else the best other one that does, or
// else the old file.
fn search(
  source: File,
  examples: [Reader],
  pattern_readers: [Reader],
  limits: Limits,
  route: Route? = none,
) -> Arranged {
  claim result.is_sound(source.bytes, examples, pattern_readers, reader_of(route), limits)
  spec alone = planner.plan(source, examples, limits).write(source).bytes
  spec is_gain_alone =
    route is none and is_gain(source.bytes, alone, examples, pattern_readers, limits.window)
  claim if is_gain_alone { result.bytes != source.bytes }

  together = planner.plan(source, examples, limits, route, pattern_readers)
  even = carry_out(together, source, examples, pattern_readers, route, limits)
  if even.passes() { return even }

  // With no patterns, that was the examples' own plan.
  prove if pattern_readers.is_empty() { identical(pattern_readers, []) and not is_gain_alone }

  proof unchanged_keeps_rules(source, limits)
  var best = even.undone(source)

  // Plan for the examples alone, and for nobody but the urgent reader. The records that are left
  // out keep their old order, which may suit the other readers.
  if not pattern_readers.is_empty() {
    plan = planner.plan(source, examples, limits, route)
    best = improved(best, plan, source, examples, pattern_readers, route, limits)
  }

  if route is not none and not examples.is_empty() {
    plan = planner.plan(source, [], limits, route)
    best = improved(best, plan, source, examples, pattern_readers, route, limits)
  }

  for weights in even.other_weights() {
    invariant best.is_sound(source.bytes, examples, pattern_readers, reader_of(route), limits)
    invariant if is_gain_alone { best.bytes != source.bytes }

    plan = planner.plan(source, examples, limits, route, pattern_readers, weights)
    best = improved(best, plan, source, examples, pattern_readers, route, limits)
  }

  best
}

// The plan's file if it passes and ranks above the best so far, or else that one.
fn improved(
  take best: Arranged,
  plan: Layout,
  source: File,
  examples: [Reader],
  pattern_readers: [Reader],
  route: Route?,
  limits: Limits,
) -> Arranged {
  proved require best.is_sound(source.bytes, examples, pattern_readers, reader_of(route), limits)
  claim result.is_sound(source.bytes, examples, pattern_readers, reader_of(route), limits)
  claim if (old best).bytes != source.bytes { result.bytes != source.bytes }
  spec planned = plan.write(source).bytes
  claim if route is none
      and is_gain(source.bytes, planned, examples, pattern_readers, limits.window) {
    result.bytes != source.bytes
  }

  tried = carry_out(plan, source, examples, pattern_readers, route, limits)
  if tried.passes() { better_of(best, tried) } else { best }
}

// Writes and checks the planned file, and counts its requests.
fn carry_out(
  plan: Layout,
  source: File,
  examples: [Reader],
  pattern_readers: [Reader],
  route: Route?,
  limits: Limits,
) -> Arranged {
  claim result.is_measured(source.bytes, examples, pattern_readers, reader_of(route), limits)
  claim result.bytes == plan.write(source).bytes

  written = plan.write(source)
  if written.bytes.size > source.bytes.size + limits.allowance {
    panic("the planner went over the allowance")
  }

  rewritten = file.parse(written.bytes) catch damage { panic("the new file is damaged: {damage}") }
  if not audit.is_faithful(
    source, rewritten, written.origins, limits.allowance, limits.copy_limit,
  ) {
    panic("the new file failed its audit")
  }

  proof rules.looks_the_same(
    source.bytes, written.bytes, written.origins, limits.allowance, limits.copy_limit,
  )
  Arranged {
    copies: rewritten.count() - source.count(),
    examples: compare(source.bytes, rewritten.bytes, examples, limits.window),
    pattern_readers: compare(source.bytes, rewritten.bytes, pattern_readers, limits.window),
    urgent: compare(source.bytes, rewritten.bytes, urgent_readers(route), limits.window),
    bytes: take written.bytes,
  }
}

fn urgent_readers(urgent: Route?) -> List<Reader> {
  if urgent is some(route) { [Reader { routes: [route] }] } else { [] }
}

fn compare(before: [u8], after: [u8], readers: [Reader], window: Window) -> Counts {
  proved require file.is_well_formed(before) and file.is_well_formed(after)
  claim result.compares(before, after, readers, window)

  Counts {
    before: requests.for_each(before, readers, window),
    after: requests.for_each(after, readers, window),
  }
}
