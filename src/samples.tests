// Files and lookups for the other modules' tests.
import json
import random
import ./examples { Reader }
import ./file { File }
import ./job { Job, Limits }
import ./listing
import ./lookup { Route }
import ./planner
import ./traffic { Traffic, Weights }

// A record, whose links are named "0", "1" and so on. The first one in a list is the root.
pub data Node { links: List<Int> = [], padding: Size = 0, is_writable: Bool = false }

// No two records have the same value, so a value says which record a copy came from.
pub fn value_of(nodes: [Node], id: Int) -> Text { "{id}:" + ".".repeat(nodes[id].padding) }

fn label(id: Int) -> Text {
  if id == 0 { "root" } else { "{id}" }
}

pub fn pack(nodes: [Node]) -> List<u8> {
  var lines = ""
  for id, node in nodes {
    var links = Map<Text, Text>()
    for name, target in node.links { links["{name}"] = label(target) }
    entry = json.object().put("id", label(id)).put("text", value_of(nodes, id))
    lines.add(entry.put("writable", node.is_writable).put("links", links).finish() + "\n")
  }

  listing.pack(lines) catch e { panic("{e}") }
}

pub fn route(links: [Int]) -> Route { links.map(link => copy "{link}".bytes) }

// The records that a reader passes, starting with the root. It stops at a missing link.
pub fn passed(nodes: [Node], links: [Int]) -> List<Int> {
  var ids: List<Int> = [0]
  for link in links {
    ids.push(nodes[ids[ids.size - 1]].links.get(link) else break)
  }

  ids
}

// Up to 40 records, with sharing, cycles, unreachable records and a few large ones.
pub fn random_nodes(edit rng: random.Rng) -> List<Node> {
  count = 1 + rng.below(40)
  var nodes = List<Node>()
  for id in 0..count {
    var links = List<Int>()
    for _ in 0..rng.below(if rng.chance(0.1) { 13 } else { 4 }) {
      links.push(if rng.chance(0.8) { id + rng.below(count - id) } else { rng.below(count) })
    }

    padding = rng.below(if rng.chance(0.1) { 600 } else { 60 })
    nodes.push(Node { links, padding, is_writable: rng.chance(0.2) })
  }

  nodes
}

// A file in which copies pay. The root and each of its branches nearly fill a window, and the
// branches share a few small records, some of them writable. The last record is unreachable.
fn random_sharing_nodes(edit rng: random.Rng, window: Int) -> List<Node> {
  first_shared = 4 + rng.below(6)
  count = first_shared + 2 + rng.below(5)
  root = Node { links: List.filled_by(first_shared - 1, link => link + 1), padding: window }
  var nodes: List<Node> = [root]
  for id in 1..count {
    is_branch = id < first_shared
    var links = List<Int>()
    for _ in 0..if is_branch { 1 + rng.below(2) } else { rng.below(2) } {
      links.push(
        if rng.chance(0.9) {
          first_shared + rng.below(count - first_shared)
        } else {
          rng.below(count)
        }
      )
    }

    padding = rng.below(40) + if is_branch { window / 2 } else { 0 }
    nodes.push(Node { links, padding, is_writable: rng.chance(0.15) })
  }

  nodes + [Node { links: [first_shared], padding: rng.below(100) }]
}

// A file, its readers and the limits to arrange it by.
pub data Sample {
  nodes: List<Node>,
  limits: Limits,
  examples: List<Reader> = [],
  pattern_readers: List<Reader> = [],
  urgent: Route? = none,
}

pub fn Sample.job(self, source: File) -> Job {
  Job {
    source,
    limits: @limits,
    examples: @examples,
    pattern_readers: @pattern_readers,
    urgent: @urgent,
  }
}

pub fn Sample.urgent_readers(self) -> List<Reader> {
  route = @urgent else return []
  [Reader { routes: [route] }]
}

pub fn Sample.without_allowance(self) -> Sample {
  Sample { ..self, limits: Limits { ..@limits, allowance: 0 } }
}

// The planner's own file for these readers, whether or not it's a gain.
pub fn Sample.planned(self, source: File, weights: Weights = Weights {}) -> List<u8> {
  planner.plan(@job(source), weights).write(source).bytes
}

// Most of these lead to copies, and either limit often stops another.
pub fn random_sample_with_copies(seed: u32) -> Sample {
  var rng = random.new(seed)
  window = 400 + rng.below(400)
  nodes = random_sharing_nodes(edit rng, window)
  wanted = random_examples(edit rng, nodes) + random_examples(edit rng, nodes)
  limits = Limits { window, allowance: 30 + rng.below(400), copy_limit: 40 + rng.below(40) }
  Sample { nodes, examples: wanted, limits }
}

// Half of these are made for copies to pay, and half have any shape.
pub fn random_sample(edit rng: random.Rng, seed: u32) -> Sample {
  if rng.chance(0.5) { return random_sample_with_copies(seed) }

  nodes = random_nodes(edit rng)
  limits = Limits { window: 1 + rng.below(500), allowance: rng.below(400), copy_limit: 100 }
  Sample { examples: random_examples(edit rng, nodes), nodes, limits }
}

// A lookup that sometimes ends with a link that isn't there.
pub fn random_links(edit rng: random.Rng, nodes: [Node]) -> List<Int> {
  var links = List<Int>(), here = 0
  while not nodes[here].links.is_empty() and rng.chance(0.9) {
    link = rng.below(nodes[here].links.size)
    links.push(link)
    here = nodes[here].links[link]
  }

  if rng.chance(0.1) { links.push(99) }
  links
}

pub fn random_examples(edit rng: random.Rng, nodes: [Node]) -> List<Reader> {
  var found = List<Reader>()
  for _ in 0..rng.below(30) {
    var routes = List<Route>()
    for _ in 0..1 + rng.below(3) { routes.push(route(random_links(edit rng, nodes))) }
    found.push(Reader { routes })
  }

  found
}

// Traffic doesn't depend on the limits.
pub fn traffic_of(nodes: [Node], readers: [Reader], urgent: Route? = none) -> Traffic {
  limits = Limits { window: 1, allowance: 0, copy_limit: 0 }
  Traffic(Job { source: file.parse(pack(nodes)), limits, examples: readers, urgent })
}
