// A file that could be saved, with its readers' requests, and how such files are judged.

import ./file { File }

// The requests that each reader takes.
pub data Counts { before: List<Size>, after: List<Size> }

pub fn Counts.saving(self) -> Int { @before.sum() - @after.sum() }
fn Counts.unchanged(self) -> Counts { Counts { before: @before, after: @before } }

pub data Arranged {
  bytes: List<u8>,
  copies: Size,
  examples: Counts,
  pattern_readers: Counts,
  urgent: Counts,  // for one reader, or none if there's no urgent path
}

pub fn Arranged.misses_urgent(self) -> Bool { @urgent.after.sum() > 1 }

// The two totals are judged apart, so no saving elsewhere can pay for a rise in either.
pub fn Arranged.is_better(self) -> Bool {
  (for_examples, for_patterns) = (@examples.saving(), @pattern_readers.saving())
  is_hurried = @urgent.before.sum() > 1 and not @misses_urgent()
  for_examples >= 0 and for_patterns >= 0 and (for_examples > 0 or for_patterns > 0 or is_hurried)
}

// Whether a plan's file may be saved.
pub fn Arranged.passes(self) -> Bool { @is_better() and not @misses_urgent() }

// Lower is better.
fn Arranged.rank(self) -> (Bool, Int, Int) {
  (@misses_urgent(), @examples.after.sum() + @pattern_readers.after.sum(), @bytes.size)
}

// A tie goes to the first.
pub fn better_of(take first: Arranged, take second: Arranged) -> Arranged {
  if second.rank() < first.rank() { second } else { first }
}

// The old file, with the same readers.
pub fn Arranged.undone(self, source: File) -> Arranged {
  Arranged {
    bytes: source.bytes,
    copies: 0,
    examples: @examples.unchanged(),
    pattern_readers: @pattern_readers.unchanged(),
    urgent: @urgent.unchanged(),
  }
}
