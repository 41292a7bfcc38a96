// The part of a file that a plan's readers read, which is all that the planner looks at.

import graph { Graph }
import parallel
import ./examples { Reader }
import ./file { File, Id }
import ./job { Job }
import ./lookup { Route }

// A record that some reader reads. Nodes are numbered in the order that they're first read.
pub type Node = Size
pub const root: Node = 0

// The nodes that one path passes, after the root.
pub type Walk = List<Node>

// How many times each example counts, and each of the patterns' readers.
pub data Weights { examples: Size = 1, pattern_readers: Size = 1 }

// The readers are the urgent one if there is one, then the examples, and then the patterns'. The
// demand for something is the sum of the weights of the readers who need it.
pub data Traffic {
  walks: List<List<Walk>>,  // by reader
  weights: List<Size>,      // by reader
  pinned: List<Node>,       // what the first request has to bring: the root, and any urgent path
  ids: List<Id>,            // by node
  sizes: List<Size>,        // by node
  demands: List<Size>,      // by node
}

pub fn Traffic.new(job: Job, weighting: Weights = Weights {}) -> Traffic {
  source = job.source
  var numbering = Numbering(source)
  var walks = numbering.follow(source, job.urgent_readers())
  var weights = List<Size>.filled(walks.size, 1)

  // Only the root and the urgent path have been numbered so far.
  pinned: List<Node> = List.filled_by(numbering.ids.size, node => node)

  walks.append(numbering.follow(source, job.examples))
  weights.grow_by(job.examples.size, weighting.examples)
  walks.append(numbering.follow(source, job.pattern_readers))
  weights.grow_by(job.pattern_readers.size, weighting.pattern_readers)

  ids = take numbering.ids
  sizes = ids.map(id => source.size_of(id))
  demands = demands_of(walks, weights, ids.size)
  Traffic { walks, weights, pinned, ids, sizes, demands }
}

// The smallest window that could answer this lookup in one request.
pub fn window_for(source: File, route: Route) -> Int {
  ids = Set.of([source.root] + passed(source, route))
  file.header_size + ids.keys().sum(id => source.size_of(id))
}

// The records that a path passes, after the root. It stops at a missing link.
fn passed(source: File, route: Route) -> List<Id> {
  var ids = List<Id>(), here = source.root
  for name in route {
    here = source.links(here)[source.record(here).find(name) else break]
    ids.push(here)
  }

  ids
}

// The nodes that records have been given so far.
type Numbering {
  ids: List<Id>,       // by node
  nodes: List<Node?>,  // by record
}

fn Numbering.new(source: File) -> Numbering {
  var nodes = List<Node?>.filled(source.count(), none)
  nodes[source.root] = root
  Numbering { ids: [source.root], nodes }
}

// Returns each reader's walks. All the cores find the records, which then have to be numbered in
// order. Each id is overwritten with its node, since there can be 100 million of them, and a second
// set of lists would take gigabytes.
fn Numbering.follow(edit self, source: File, readers: [Reader]) -> List<List<Walk>> {
  var walks = parallel.map(readers, reader => reader.routes.map(route => passed(source, route)))
  for edit own in walks {
    for edit walk in own {
      for edit step in walk { step = @node_for(step) }
    }
  }

  walks
}

fn Numbering.node_for(edit self, id: Id) -> Node {
  if @nodes[id] is some(node) { return node }

  node = @ids.size
  @nodes[id] = node
  @ids.push(id)
  node
}

// Everyone reads the root. A reader counts once for any other node, however often it passes.
fn demands_of(walks: [List<Walk>], weights: [Size], node_count: Size) -> List<Size> {
  var demands = List<Size>.filled(node_count, 0), last_reader = List<Size?>.filled(node_count, none)
  demands[root] = weights.sum()
  for reader, own in walks {
    for walk in own {
      for node in walk {
        if node != root and last_reader[node] != reader { demands[node] += weights[reader] }
        last_reader[node] = reader
      }
    }
  }

  demands
}

// A node's parent in this tree is the nearest node that every way to it passes. So whoever reads a
// node has already read its parent, which has a lower number.
pub fn Traffic.dominator_tree(self) -> Graph {
  var links = Set<(Int, Int)>()
  for walks in @walks {
    for walk in walks {
      var from = root
      for node in walk {
        _ = links.add((from, node))
        from = node
      }
    }
  }

  followed = Graph.from_edges(@ids.size, links.keys()) else panic("over 2^30 links are followed")
  followed.dominators(root).tree
}

// For each node, whether readers reach it by more than one way. Only then can a copy do what a
// move can't. The root's left out, since every reader already has it.
pub fn Traffic.shared(self) -> List<Bool> {
  var first_parents = List<Node?>.filled(@ids.size, none), is_shared = List.filled(@ids.size, false)
  for walks in @walks {
    for walk in walks {
      var from = root
      for node in walk {
        if first_parents[node] is none { first_parents[node] = from }
        if node != root and first_parents[node] != from { is_shared[node] = true }
        from = node
      }
    }
  }

  for node in 1..@ids.size {
    if first_parents[node] is some(parent) and is_shared[parent] { is_shared[node] = true }
  }

  is_shared
}
