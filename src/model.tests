// A slow model of which file is saved, written from the three steps in NOTES.md. It shares the
// planner with src/arrange.stet, and has to stay apart from that module's way of choosing.
import ./examples { Reader }
import ./file { File }
import ./requests { Window }
import ./samples { Sample }
import ./traffic { Weights }

// Where the saved file came from.
pub type Choice =
  | all_readers     // the first plan
  | examples_alone  // the plan that leaves out the patterns' readers
  | urgent_alone    // the plan that leaves out the examples too
  | weighted        // a plan that counts some readers many times
  | old_bytes       // no plan
  | usual_answers   // the usual file, which answers the urgent path in one request
  | usual_misses    // the usual file, though it doesn't

// Step 3. This tries no allowance on every run, even where the program knows that it can't win.
pub fn saved_file(source: File, sample: Sample) -> (Choice, List<u8>) {
  choices = [sample, sample.without_allowance()].map(tried => {
    if tried.urgent is none { choose(source, tried) } else { urgent_choice(source, tried) }
  })

  choices.min_by(((_, bytes)) => rank_of(bytes, sample)) else panic("there are two")
}

// Step 2.
fn urgent_choice(source: File, sample: Sample) -> (Choice, List<u8>) {
  (_, usual) = saved_file(source, Sample { ..sample, urgent: none })
  if not is_late(usual, sample) { return (:usual_answers, usual) }

  (choice, bytes) = choose(source, sample)
  if choice != :old_bytes or not is_late(source.bytes, sample) { return (choice, bytes) }
  (:usual_misses, usual)
}

// Step 1.
fn choose(source: File, sample: Sample) -> (Choice, List<u8>) {
  even = planned_for(source, sample, sample.examples + sample.pattern_readers)
  if passes(source.bytes, even, sample) { return (:all_readers, even) }

  var others = List<(Choice, List<u8>)>()
  others.push((:examples_alone, planned_for(source, sample, sample.examples)))
  if sample.urgent is not none {
    others.push((:urgent_alone, planned_for(source, sample, [])))
  }

  risen = [sample.examples, sample.pattern_readers].map(readers => {
    total(even, readers, sample.limits.window) > total(source.bytes, readers, sample.limits.window)
  })

  var weight = 4
  while weight <= 16_777_216 {
    for side, weights in [Weights { examples: weight }, Weights { pattern_readers: weight }] {
      if risen[1 - side] and not risen[side] { continue }
      others.push((:weighted, sample.planned(source, weights)))
    }

    weight *= 4
  }

  others.retain(((_, bytes)) => passes(source.bytes, bytes, sample))
  others.min_by(((_, bytes)) => rank_of(bytes, sample)) else (:old_bytes, copy source.bytes)
}

// The file that's planned for just these readers, and any urgent one.
fn planned_for(source: File, sample: Sample, readers: [Reader]) -> List<u8> {
  Sample { ..sample, examples: readers, pattern_readers: [] }.planned(source)
}

fn passes(before: [u8], after: [u8], sample: Sample) -> Bool {
  groups = [sample.examples, sample.pattern_readers, sample.urgent_readers()]
  helps(before, after, groups, sample.limits.window) and not is_late(after, sample)
}

// Whether no group of readers needs more requests than it did, and one needs fewer.
pub fn helps(before: [u8], after: [u8], groups: [List<Reader>], window: Window) -> Bool {
  changes = groups.map(group => total(after, group, window) - total(before, group, window))
  changes.all(change => change <= 0) and changes.any(change => change < 0)
}

// The urgent lookup's miss, all the other requests, and the size. Lower is better.
pub fn rank_of(bytes: [u8], sample: Sample) -> (Bool, Int, Int) {
  others = total(bytes, sample.examples + sample.pattern_readers, sample.limits.window)
  (is_late(bytes, sample), others, bytes.size)
}

// Whether there's an urgent lookup that doesn't take exactly one request.
pub fn is_late(bytes: [u8], sample: Sample) -> Bool {
  requests.for_each(bytes, sample.urgent_readers(), sample.limits.window).any(count => count != 1)
}

pub fn total(bytes: [u8], readers: [Reader], window: Window) -> Int {
  requests.for_each(bytes, readers, window).sum()
}
