// Examples of what readers look up.

import parallel
import ./lookup { Route }
import ./plain_text

// What one reader looks up, in order. It starts with an empty cache, and keeps all that it fetches.
// The examples are the readers that the user lists. Patterns and an urgent path stand for others.
pub data Reader { routes: List<Route> }

pub data BadPath { line: Size }

pub BadPath is Shown {
  fn text(self) -> Text { "line {@line}: {lookup.path_rule}" }
}

// Each line is an example, with spaces between its paths.
pub fn parse(text: [u8]) -> List<Reader> fails BadPath {
  var examples = List<Reader>()
  for index, line in plain_text.lines(text) {
    var routes = List<Route>()
    for word in plain_text.words_before_comment(line) {
      routes.push(lookup.parse_route(word) else fail BadPath { line: index + 1 })
    }

    if not routes.is_empty() { examples.push(Reader { routes }) }
  }

  examples
}

// Writes lines that `parse` reads back.
pub fn write(readers: [Reader]) -> Text {
  var lines = ""
  for reader in readers {
    lines.add(reader.routes.map(route => lookup.route_text(route)).join(" "))
    lines.push('\n')
  }

  lines
}

// How many of the paths find nothing in this file.
pub fn count_missing(bytes: [u8], examples: [Reader]) -> Int {
  parallel
    .map(examples, example => example.routes.count(route => lookup.locate(bytes, route) is none))
    .sum()
}

test "each line with a path is an example" {
  found = parse("# note\n/a/b\t/ # /c\r\n\n /d#e")
  expect found.map(example => example.routes.map(route => route.size)) == [[2, 0], [1]]
  expect found[1].routes[0] == [copy "d#e".bytes]
  expect parse("/a\n/b c") fails BadPath { line: 2 }
}

test "a byte-order mark isn't part of the first path" {
  expect parse("\u{feff}/a\r\n") == parse("/a")
}

test "only letters, digits and four marks are written as they are" {
  expect write(parse("//aZ9-._~//é%20%2f%25#+%00/ \t/\n/.."))
    == "/aZ9-._~/%C3%A9%20%2F%25%23%2B%00 /\n/..\n"
}

test "written examples read back the same" (lines: List<List<Route>>) {
  // Every example has a path, and no name is empty.
  written = lines.filter(routes => not routes.is_empty()).map(routes => Reader {
    routes: routes.map(route => route.filter(name => not name.is_empty())),
  })

  expect parse(write(written)) == written
}

test "braces are ordinary in an example" { expect parse(`/{a}/b}`) == parse("/%7Ba%7D/b%7D") }
