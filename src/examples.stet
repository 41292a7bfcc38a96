// Examples of what readers look up.

import parallel
import ./lookup { Route }
import ./plain_text

// What one reader looks up, in order. It starts with an empty cache, and keeps all that it fetches.
pub data Example { routes: List<Route> }
pub data BadPath { line: Size }

// Each line is an example, with spaces between its paths.
pub fn parse(text: [u8]) -> List<Example> fails BadPath {
  var examples = List<Example>()
  for index, line in plain_text.lines(text) {
    var routes = List<Route>()
    for word in plain_text.words_before_comment(line) {
      routes.push(lookup.parse_route(word) else fail BadPath { line: index + 1 })
    }

    if not routes.is_empty() { examples.push(Example { routes }) }
  }

  examples
}

// How many of the paths find nothing in this file.
pub fn count_missing(bytes: [u8], examples: [Example]) -> Int {
  parallel
    .map(examples, example => example.routes.count(route => lookup.locate(bytes, route) is none))
    .sum()
}

test "each line with a path is an example" {
  found = parse("# note\n/a/b\t/ # /c\r\n\n /d#e")
  expect found.map(example => example.routes.map(route => route.size)) == [[2, 0], [1]]
  expect found[1].routes[0] == [copy "d#e".bytes]
  expect parse("/a\n/b c") fails BadPath { line: 2 }
}

test "a byte-order mark isn't part of the first path" {
  expect parse("\u{feff}/a\r\n") == parse("/a")
}

test "braces are ordinary in an example" { expect parse(`/{a}/b}`) == parse("/%7Ba%7D/b%7D") }
