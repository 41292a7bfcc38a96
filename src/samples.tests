// Files and lookups for the other modules' tests.
import json
import random
import ./examples { Example }
import ./file
import ./listing
import ./lookup { Route }
import ./traffic { Traffic }

// A record, whose links are named "0", "1" and so on. The first one in a list is the root.
pub data Node { links: List<Int> = [], padding: Size = 0, is_writable: Bool = false }

// No two records have the same value, so a value says which record a copy came from.
pub fn value_of(nodes: [Node], id: Int) -> Text { "{id}:" + ".".repeat(nodes[id].padding) }

fn label(id: Int) -> Text {
  if id == 0 { "root" } else { "{id}" }
}

pub fn pack(nodes: [Node]) -> List<u8> {
  var lines = ""
  for id, node in nodes {
    var links = Map<Text, Text>()
    for name, target in node.links { links["{name}"] = label(target) }
    entry = json.object().put("id", label(id)).put("text", value_of(nodes, id))
    lines.add(entry.put("writable", node.is_writable).put("links", links).finish() + "\n")
  }

  listing.pack(lines) catch e { panic("{e}") }
}

pub fn route(links: [Int]) -> Route { links.map(link => copy "{link}".bytes) }

// The records that a reader passes, starting with the root. It stops at a missing link.
pub fn passed(nodes: [Node], links: [Int]) -> List<Int> {
  var ids: List<Int> = [0]
  for link in links {
    ids.push(nodes[ids[ids.size - 1]].links.get(link) else break)
  }

  ids
}

// Up to 40 records, with sharing, cycles, unreachable records and a few large ones.
pub fn random_nodes(edit rng: random.Rng) -> List<Node> {
  count = 1 + rng.below(40)
  var nodes = List<Node>()
  for id in 0..count {
    var links = List<Int>()
    for _ in 0..rng.below(if rng.chance(0.1) { 13 } else { 4 }) {
      links.push(if rng.chance(0.8) { id + rng.below(count - id) } else { rng.below(count) })
    }

    padding = rng.below(if rng.chance(0.1) { 600 } else { 60 })
    nodes.push(Node { links, padding, is_writable: rng.chance(0.2) })
  }

  nodes
}

// A lookup that sometimes ends with a link that isn't there.
pub fn random_links(edit rng: random.Rng, nodes: [Node]) -> List<Int> {
  var links = List<Int>(), here = 0
  while not nodes[here].links.is_empty() and rng.chance(0.9) {
    link = rng.below(nodes[here].links.size)
    links.push(link)
    here = nodes[here].links[link]
  }

  if rng.chance(0.1) { links.push(99) }
  links
}

pub fn random_examples(edit rng: random.Rng, nodes: [Node]) -> List<Example> {
  var found = List<Example>()
  for _ in 0..rng.below(30) {
    var routes = List<Route>()
    for _ in 0..1 + rng.below(3) { routes.push(route(random_links(edit rng, nodes))) }
    found.push(Example { routes })
  }

  found
}

pub fn traffic_of(nodes: [Node], lines: Str) -> Traffic {
  Traffic(file.parse(pack(nodes)), examples.parse(lines))
}
