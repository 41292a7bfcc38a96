// What one run of `arrange` is asked to do.

import ./examples { Reader }
import ./file { File }
import ./lookup { Route }
import ./requests { Window }

pub data Limits {
  window: Window,
  allowance: Size,   // the most bytes that copies may add
  copy_limit: Size,  // the size of the largest record that may be copied
}

// It borrows the file and the readers, so that a variation of a job doesn't copy them.
pub data Job {
  source: read File,
  limits: Limits,
  examples: [Reader] = [],
  pattern_readers: [Reader] = [],  // the readers that the patterns stand for
  urgent: Route? = none,           // a lookup to answer in one request
}

pub fn Job.without_allowance(self) -> Job {
  Job { ..self, limits: Limits { ..@limits, allowance: 0 } }
}

pub fn Job.without_examples(self) -> Job { Job { ..self, examples: [] } }
pub fn Job.without_patterns(self) -> Job { Job { ..self, pattern_readers: [] } }
pub fn Job.without_urgent(self) -> Job { Job { ..self, urgent: none } }

// The one reader who looks up just the urgent path, if there is one.
pub fn Job.urgent_readers(self) -> List<Reader> {
  if @urgent is some(route) { [Reader { routes: [route] }] } else { [] }
}
