// What makes one file better than another for a job. This is for claims alone. It goes by the
// files' bytes, and shares no rule with src/arranged.stet, which goes by counts.

import ./examples { Reader }
import ./job { Job }
import ./lookup { Route }
import ./reading

// Whether neither total rises from the old file to this one, and one falls.
pub spec fn is_gain(job: Job, after: [u8]) -> Bool {
  for_examples = rise(job.source.bytes, after, job.examples, job.limits.window)
  for_patterns = rise(job.source.bytes, after, job.pattern_readers, job.limits.window)
  max(for_examples, for_patterns) <= 0 and min(for_examples, for_patterns) < 0
}

// The one reader who looks up just the urgent route, if there is one.
pub spec fn reader_of(urgent: Route?) -> [Reader] {
  if urgent is some(route) { [Reader { routes: [route] }] } else { [] }
}

// Whether that reader needs more than one request.
pub spec fn is_missed(job: Job, bytes: [u8]) -> Bool {
  job.urgent is some(route) and reading.after_routes(bytes, [route], job.limits.window).size > 1
}

// Whether the first file ranks below the second: by the urgent lookup, then by the two totals added
// together, and then by size.
pub spec fn is_worse(job: Job, first: [u8], second: [u8]) -> Bool {
  if is_missed(job, first) != is_missed(job, second) { return is_missed(job, first) }

  extra = rise(second, first, job.examples, job.limits.window)
    + rise(second, first, job.pattern_readers, job.limits.window)
  extra > 0 or (extra == 0 and first.size > second.size)
}

// How many more requests these readers need in all, on the second file.
spec fn rise(first: [u8], second: [u8], readers: [Reader], window: Int) -> Int {
  reading.total(second, readers, window) - reading.total(first, readers, window)
}
