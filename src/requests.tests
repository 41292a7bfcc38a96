import random
import ./samples { Node }

fn requests(nodes: [Node], lines: Str, window: Window) -> List<Size> {
  for_each(samples.pack(nodes), examples.parse(lines), window)
}

test "requests, worked by hand" {
  // After the 24 bytes of the header, the records are at 24..65, 65..165 and 165..180.
  nodes = [Node { links: [1, 2] }, Node { padding: 85 }, Node {}]
  expect requests(nodes, "/\n/0\n/1\n/9", 180) == [1, 1, 1, 1]
  expect requests(nodes, "/\n/0\n/1\n/9", 179) == [1, 1, 2, 1]

  // A record that's longer than the window takes two requests, unless its head has already come.
  expect requests(nodes, "/0", 78) == [2]
  expect requests(nodes, "/0", 77) == [3]
  expect requests(nodes, "/0", 65) == [3]

  // The cache lasts for a line, and reading ahead only goes forward.
  expect requests(nodes, "/1 /1\n/1", 65) == [2, 2]
  expect requests(nodes, "/0 /1\n/1 /0", 120) == [2, 3]
}

// The plain version keeps a flag for each byte.
fn plain_requests(packed: file.File, visits: [Int], window: Window) -> Int {
  var needs: List<(Int, Int)> = [(0, 24)]
  for id in visits {
    needs.extend([(packed.offset(id), 13), (packed.offset(id), packed.size_of(id))])
  }

  var is_held = List.filled(packed.bytes.size, false), count = 0
  for (start, size) in needs {
    missing = start + (is_held[start..start + size].find(false) else continue)
    count += 1
    is_held[missing..min(max(start + size, missing + window), is_held.size)].fill(true)
  }

  count
}

test "matches a plain version" (seed: u32) {
  var rng = random.new(seed)
  nodes = samples.random_nodes(edit rng)
  bytes = samples.pack(nodes)
  window = 1 + rng.below(400)
  var routes = List<lookup.Route>(), visits = List<Int>()
  for _ in 0..1 + rng.below(12) {
    links = samples.random_links(edit rng, nodes)
    routes.push(samples.route(links))
    visits.append(samples.passed(nodes, links))
  }

  expect for_reader(bytes, Reader { routes }, window)
    == plain_requests(file.parse(bytes), visits, window)
}
