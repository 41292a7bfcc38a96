import json
import random
import ./samples { Node }
import ./listing

// A root whose links all lead back to it.
fn looping(names: [Str]) -> List<u8> {
  links = Map.of(names, name => ("{name}", "root"))
  listing.pack(json.object().put("id", "root").put("links", links).finish()) catch e {
    panic("{e}")
  }
}

fn expanded(bytes: [u8], lines: Str, try_limit: Size = max_tries) -> List<Reader> {
  readers(bytes, patterns.parse(lines), try_limit).flat_map(found => found)
}

test "blanks are filled from left to right, in order of their names' bytes" {
  expect expanded(looping(["é", "9", "10"]), `/{a} / /{b:9-10}/{a}`) == examples.parse("""
    /10 / /10/10
    /10 / /9/10
    /9 / /10/9
    /9 / /9/9
    /é / /10/é
    /é / /9/é
    """)
}

test "a range takes names that are all digits, by their value" {
  padded = "0".repeat(40) + "8"
  bytes = looping([
    "6",
    "7",
    "007",
    padded,
    "9",
    "10",
    "+8",
    "-8",
    "8.0",
    "8 ",
    "0_8",
    "٨",
    "18446744073709551624",
  ])
  expect expanded(bytes, `/{n:7-9}`) == examples.parse("/{padded}\n/007\n/7\n/9")
}

test "the same word stands for the same name, and not just the same value" {
  nodes = [Node { links: [1] }, Node { links: [1, 1] }]
  expect expanded(samples.pack(nodes), `/0/{n} /{n}`) == examples.parse("/0/0 /0")
  expect expanded(looping(["7", "07"]), `/{n:7-7}/{n}`) == examples.parse("/07/07\n/7/7")
}

test "a line with no blanks is one reader, if all of its paths find something" {
  found = readers(looping(["a"]), patterns.parse("/a/a /\n/a /b\n/"), try_limit: 0)
  expect found == [examples.parse("/a/a /"), [], examples.parse("/")]
}

test "the limit is on all the lines together, and counts names that come to nothing" {
  bytes = looping(["1", "2", "x"])
  lines = "/\{a}/\{b}/missing\n\n/\{a:1-1}/x/\{a}\n/x"
  expect expanded(bytes, lines, 15).size == 2
  (try_limit, line) = each((14, 3), (12, 3), (11, 1))
  expect expanded(bytes, lines, try_limit) fails Excess.tries(line, try_limit)
}

// The rest is a model, from README.md's words. A sample's links are named by their numbers.
type Part = link(Int) | word(Size)

// `ranges` is by word, and words are numbered in order of their first uses.
data Line { paths: List<List<Part>>, ranges: List<Range?> }

fn random_line(edit rng: random.Rng) -> Line {
  var line = Line { paths: [], ranges: [] }
  for _ in 0..1 + rng.below(3) {
    var path = List<Part>()
    for _ in 0..rng.below(4) {
      word = rng.below(min(line.ranges.size + 1, 3))
      is_blank = rng.chance(0.7)
      path.push(if is_blank { :word(word) } else { :link(rng.below(2)) })
      if is_blank and word == line.ranges.size {
        low = rng.below(3)
        line.ranges.push(
          if rng.chance(0.3) { Range { low, high: low + rng.below(10) } } else { none }
        )
      }
    }

    line.paths.push(path)
  }

  line
}

fn Line.written(self) -> Text {
  var text = "", words_used = 0
  for path in @paths {
    text.add(" /")
    for part in path {
      match part {
        :link(number) => text.add("{number}/")
        :word(word) => {
          text.add("\{" + "w".repeat(word + 1))
          if word == words_used and @ranges[word] is some(range) {
            text.add(":{range.low}-{range.high}")
          }

          text.add("}/")
          words_used = max(words_used, word + 1)
        }
      }
    }
  }

  text
}

// Tries every name that a sample can have in every blank, and keeps what finds something.
fn Line.model_readers(self, nodes: [Node]) -> List<Reader> {
  names = List.filled_by(13, link => link).sorted_by(link => "{link}")
  var ways: List<List<Int>> = [[]]
  for range in @ranges {
    taken = names.filter(name => range is not some(ends) or ends.low <= name <= ends.high)
    ways = ways.flat_map(way => taken.map(name => way + [name]))
  }

  ways.filter_map(way => {
    paths = @paths.map(path => path.map(part => match part {
      :link(number) => number
      :word(word) => way[word]
    }))

    if not paths.all(path => samples.passed(nodes, path).size > path.size) { return none }
    Reader { routes: paths.map(path => samples.route(path)) }
  })
}

test "the readers are those that trying every name in every blank would find" (seed: u32) {
  var rng = random.new(seed)
  nodes = samples.random_nodes(edit rng)
  lines = [random_line(edit rng), random_line(edit rng), random_line(edit rng)]
  text = lines.map(line => line.written()).join("\n")
  expect readers(samples.pack(nodes), patterns.parse(text))
    == lines.map(line => line.model_readers(nodes))
}

test "patterns are refused at the line whose readers pass the limit on names, and no sooner" (
  seed: u32,
) {
  var rng = random.new(seed)
  nodes = samples.random_nodes(edit rng)
  lines = [random_line(edit rng), random_line(edit rng), random_line(edit rng)]
  bytes = samples.pack(nodes)
  all = patterns.parse(lines.map(line => line.written()).join("\n"))

  var total = 0
  for index, line in lines {
    routes = line.model_readers(nodes).flat_map(found => found.routes)
    if routes.is_empty() { continue }
    added = routes.sum(route => route.size) + routes.count(route => route.is_empty())
    for name_limit in [total, total + added - 1] {
      expect readers(bytes, all, max_tries, name_limit) fails Excess.names(index + 1, name_limit)
    }

    total += added
  }

  expect readers(bytes, all, max_tries, total) == readers(bytes, all)
}
