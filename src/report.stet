// Compares the requests before and after, for a person to read.

import unicode
import ./arranged { Arranged, Counts }
import ./job { Limits }

pub fn text(arranged: Arranged, old_size: Size, limits: Limits, has_patterns: Bool) -> Text {
  (before, after) = (arranged.examples.before[..], arranged.examples.after[..])
  (fewer, more) = faster_and_slower(arranged.examples)
  rows: List<List<Text>> = [
    ["", "before", "after"],
    ["requests", before.sum().with_commas(), after.sum().with_commas()],
    ["per example", mean(before), mean(after)],
    ["slowest example", slowest(before), slowest(after)],
    ["bytes in the file", old_size.with_commas(), arranged.bytes.size.with_commas()],
  ]

  var report = unicode.format_table(rows, [:left, :right, :right])
  report.add("\nExamples: {fewer.with_commas()} faster, {more.with_commas()} slower, ")
  report.add("{(before.size - fewer - more).with_commas()} the same.\n")
  if has_patterns { report.add(patterns_line(arranged.pattern_readers)) }
  if not arranged.urgent.before.is_empty() { report.add(urgent_line(arranged.urgent)) }
  if not arranged.is_better() {
    report.add("No better arrangement was found, so the new file is the same as the old.\n")
  } else {
    added = arranged.bytes.size - old_size
    report.add("Copies: {arranged.copies.with_commas()}, using {added.with_commas()} of the ")
    report.add("{limits.allowance.with_noun("byte")} allowed.\n")
  }

  report
}

fn patterns_line(counts: Counts) -> Text {
  (_, slower) = faster_and_slower(counts)
  "Patterns: {counts.before.size.with_noun("reader")}, {counts.before.sum().with_noun("request")} "
    + "before and {counts.after.sum().with_commas()} after, {slower.with_commas()} slower.\n"
}

fn urgent_line(counts: Counts) -> Text {
  "Urgent: {counts.before.sum().with_noun("request")} before "
    + "and {counts.after.sum().with_commas()} after.\n"
}

// Says why the urgent lookup wasn't brought down to one request, which would take `needed` bytes.
pub fn urgent_note(needed: Int, window: Int) -> Text {
  reason = if needed > window {
    "it needs {needed.with_commas()} bytes, and the window is {window.with_commas()}"
  } else {
    "each plan for it would raise the examples' or the patterns' total"
  }

  "slowlink: note: the urgent lookup takes more than one request: {reason}"
}

fn faster_and_slower(counts: Counts) -> (Int, Int) {
  var fewer = 0, more = 0
  for reader, count in counts.before {
    if counts.after[reader] < count { fewer += 1 }
    if counts.after[reader] > count { more += 1 }
  }

  (fewer, more)
}

fn mean(counts: [Size]) -> Text {
  if counts.is_empty() { "-" } else { (F64(counts.sum()) / F64(counts.size)).to_fixed(2) }
}

fn slowest(counts: [Size]) -> Text { (counts.max() else return "-").with_commas() }

test "an example that got slower is owned up to" {
  arranged = Arranged {
    bytes: List.filled(1100, u8(0)),
    copies: 2,
    examples: Counts { before: [1000, 2, 3], after: [4, 3, 3] },
    pattern_readers: Counts { before: [], after: [] },
    urgent: Counts { before: [], after: [] },
  }

  limits = Limits { window: 100, allowance: 2048, copy_limit: 50 }
  expect text(arranged, 1000, limits, has_patterns: false) == """
                       before  after
    requests            1,005     10
    per example        335.00   3.33
    slowest example     1,000      4
    bytes in the file   1,000  1,100

    Examples: 1 faster, 1 slower, 1 the same.
    Copies: 2, using 100 of the 2,048 bytes allowed.

    """
}

test "the patterns' line has singulars and commas" {
  expect patterns_line(Counts { before: [1], after: [1] })
    == "Patterns: 1 reader, 1 request before and 1 after, 0 slower.\n"

  many = Counts { before: List.filled(1000, 1) + [5000], after: List.filled(1001, 2) }
  expect patterns_line(many)
    == "Patterns: 1,001 readers, 6,000 requests before and 2,002 after, 1,000 slower.\n"
}

test "the urgent line has commas" {
  expect urgent_line(Counts { before: [2000], after: [1000] })
    == "Urgent: 2,000 requests before and 1,000 after.\n"
}
