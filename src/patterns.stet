// Patterns: examples in which a whole name may be a blank, such as {station} or {day:336-365}.

import ./lookup
import ./plain_text

pub data Range { low: Int, high: Int }

// One of a line's names, or the gap between two of its paths.
pub type Step =
  | fixed(List<u8>)
  | blank(Range?)  // a word's first use
  | repeat(Size)   // a later use, with the position of the first among the steps
  | next_path

pub data Pattern { line: Size, steps: List<Step> }

pub table Problem | message: Str {
  bad_path        | lookup.path_rule
  bad_blank       | `a blank has to be a whole name, such as {day}, and other braces are %7B and %7D`
  bad_range       | "a range has to be two numbers of 1 to 18 digits, in order, such as 1-31"
  late_range      | "only a word's first use in a line may have a range"
}

pub data Mistake { line: Size, problem: Problem }

pub Mistake is Shown {
  fn text(self) -> Text { "line {@line}: {@problem.message}" }
}

const max_range_digits = 18

// Each line that has a path is a pattern.
pub fn parse(text: [u8]) -> List<Pattern> fails Mistake {
  var patterns = List<Pattern>()
  for index, line in plain_text.lines(text) {
    paths = plain_text.words_before_comment(line)
    if paths.is_empty() { continue }
    steps = parse_steps(paths) catch problem { fail Mistake { line: index + 1, problem } }
    patterns.push(Pattern { line: index + 1, steps })
  }

  patterns
}

fn parse_steps(paths: [[u8]]) -> List<Step> fails Problem {
  var steps = List<Step>(), first_uses = Map<List<u8>, Size>()
  for number, path in paths {
    if number > 0 { steps.push(:next_path) }
    for name in (path.strip_prefix("/") else fail :bad_path).split('/') {
      if name.has('{') or name.has('}') {
        (word, range) = parse_blank(name)
        first_use = first_uses.get_or_insert(word, steps.size)
        if first_use < steps.size and range is not none { fail :late_range }
        steps.push(if first_use < steps.size { :repeat(first_use) } else { :blank(range) })
      } else if not name.is_empty() {
        steps.push(:fixed(name.percent_decode() else fail :bad_path))
      }
    }
  }

  steps
}

// Returns its word and its range.
fn parse_blank(name: [u8]) -> ([u8], Range?) fails Problem {
  inside = name.strip_prefix("\{")?.strip_suffix("}") else fail :bad_blank
  (word, rest) = inside.cut(':')
  if word.is_empty() or not word.all(byte => byte.is_letter()) { fail :bad_blank }
  range = rest else return (word, none)
  (word, parse_range(range) else fail :bad_range)
}

fn parse_range(text: [u8]) -> Range? {
  (first, second) = text.cut('-')
  (low, high) = (try parse_bound(first), try parse_bound(try second))
  if low <= high { Range { low, high } } else { none }
}

fn parse_bound(digits: [u8]) -> Int? {
  if digits.size <= max_range_digits { digits.parse_digits(10) } else { none }
}
