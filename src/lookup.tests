import random
import ./samples

test "paths" {
  expect parse_route("/") == Route()
  expect parse_route("/a%2Fb//%ff/") == [copy "a/b".bytes, [255]]
  expect parse_route(each("", "a/b", "/100%")) is none
}

test "a lookup finds what the listing put there" (seed: u32) {
  var rng = random.new(seed)
  nodes = samples.random_nodes(edit rng)
  bytes = samples.pack(nodes)
  for _ in 0..20 {
    links = samples.random_links(edit rng, nodes)
    found = value(bytes, samples.route(links))
    if samples.passed(nodes, links).get(links.size) is some(id) {
      expect found == samples.value_of(nodes, id).bytes
    } else {
      expect found is none
    }
  }
}
