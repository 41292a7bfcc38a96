fn steps_of(line: Str) -> List<Step> { parse(line)[0].steps }
fn fixed(name: Str) -> Step { :fixed(copy name.bytes) }

test "a line is its names, blanks and the gaps between its paths" {
  expect steps_of(`/{place}/sea%20ice/{day:007-31} / //{day}/{Day}/%7bx%7D/{place}/ # {`) == [
    :blank(none),
    fixed("sea ice"),
    :blank(Range { low: 7, high: 31 }),
    :next_path,
    :next_path,
    :repeat(2),
    :blank(none),
    fixed(`{x}`),
    :repeat(0),
  ]
}

test "lines keep their numbers, and don't share their words" {
  expect parse("\u{feff}# note\r\n/\{a:1-1}\r\n\n\t/\{a}\n/") == [
    Pattern { line: 2, steps: [:blank(Range { low: 1, high: 1 })] },
    Pattern { line: 4, steps: [:blank(none)] },
    Pattern { line: 5, steps: [] },
  ]
}

test "a range's ends have up to 18 digits, and are compared by value" {
  (zeros, nines) = ("0".repeat(18), "9".repeat(18))
  expect steps_of("/\{n:{zeros}-{nines}}") == [:blank(Range { low: 0, high: 10.pow(18) - 1 })]
  expect steps_of(`/{n:9-10}`) == [:blank(Range { low: 9, high: 10 })]
  expect parse(each("/\{n:0{zeros}-1}", "/\{n:0-1{zeros}}")) fails Mistake {
    line: 1,
    problem: :bad_range,
  }
}

fn problem_in(line: Str) -> Problem? {
  _ = parse("/fine\n{line}") catch mistake {
    expect mistake.line == 2
    return mistake.problem
  }

  none
}

test "any other brace is refused" {
  name = each(`{`, `}`, `{}`, `{a`, `a}`, `x{a}`, `{a}x`, `{{a}}`, `{a}{b}`, `{a b}`, `{a/b}`)
  expect problem_in("/{name}") == :bad_blank
}

test "a word is ASCII letters and nothing else" {
  expect problem_in(each(`/{a1}`, `/{a_b}`, `/{é}`, `/{%61}`, `/{:1-2}`)) == :bad_blank
}

test "a range is two plain numbers in order" {
  range =
    each("", "1", "1-", "-1", "2-1", "10-9", "1-2-3", "+1-2", "1-+2", "a-b", "1-2:3", "1_0-20")
  expect problem_in("/\{n:{range}}") == :bad_range
}

test "only a word's first use may have a range" {
  expect problem_in(each(`/{n}/{n:1-2}`, `/{n:1-2} /{n:1-2}`)) == :late_range
}

test "a path is refused where an example's would be" {
  expect problem_in(each("a", `{a}`, `/{a} b`, `/{a}/100%`)) == :bad_path
}
