// The part of a file that a plan's readers read, which is all that the planner looks at.

import graph { Graph }
import parallel
import ./examples { Reader }
import ./file { File, Id }
import ./lookup { Route }

// A record that some reader reads. Nodes are numbered in the order that they're first read.
pub type Node = Size
pub const root: Node = 0

// The nodes that one path passes, after the root.
pub type Walk = List<Node>

// How many times each example counts, and each of the patterns' readers.
pub data Weights { examples: Size = 1, pattern_readers: Size = 1 }

// The readers are the urgent one if there is one, then the examples, and then the patterns'. The
// demand for something is the sum of the weights of the readers who need it.
pub data Traffic {
  walks: List<List<Walk>>,  // by reader
  weights: List<Size>,      // by reader
  pinned: List<Node>,       // what the first request has to bring: the root, and any urgent path
  ids: List<Id>,            // by node
  sizes: List<Size>,        // by node
  demands: List<Size>,      // by node
}

pub fn Traffic.new(
  source: File,
  examples: [Reader],
  urgent: Route? = none,
  pattern_readers: [Reader] = [],
  weighting: Weights = Weights {},
) -> Traffic {
  var walks = walks_of(source, examples), weights = List.filled(examples.size, weighting.examples)
  walks.append(walks_of(source, pattern_readers))
  weights.grow_by(pattern_readers.size, weighting.pattern_readers)
  if urgent is some(route) {
    walks.insert(0, [passed(source, route)])
    weights.insert(0, 1)
  }

  var ids: List<Id> = [source.root], demands: List<Size> = [weights.sum()]
  var nodes = List<Node?>.filled(source.count(), none), last_reader: List<Size?> = [none]
  nodes[source.root] = root
  for reader, edit own_walks in walks {
    for edit walk in own_walks {
      for edit step in walk {
        node = nodes[step] else ids.size
        if node == ids.size {
          nodes[step] = node
          ids.push(step)
          demands.push(0)
          last_reader.push(none)
        }

        if node != root and last_reader[node] != reader { demands[node] += weights[reader] }
        last_reader[node] = reader
        step = node
      }
    }
  }

  var pinned = Set.of([root])
  if urgent is not none { pinned.extend(walks[0][0]) }

  sizes = ids.map(id => source.size_of(id))
  Traffic { walks, weights, pinned: pinned.keys(), ids, sizes, demands }
}

// The smallest window that could answer this lookup in one request.
pub fn window_for(source: File, route: Route) -> Int {
  file.header_size + Traffic(source, [], route).sizes.sum()
}

fn walks_of(source: File, readers: [Reader]) -> List<List<Walk>> {
  parallel.map(readers, reader => reader.routes.map(route => passed(source, route)))
}

fn passed(source: File, route: Route) -> List<Id> {
  var ids = List<Id>(), here = source.root
  for name in route {
    here = source.links(here)[source.record(here).find(name) else break]
    ids.push(here)
  }

  ids
}

// A node's parent in this tree is the nearest node that every way to it passes. So whoever reads a
// node has already read its parent, which has a lower number.
pub fn Traffic.dominator_tree(self) -> Graph {
  var links = Set<(Int, Int)>()
  for walks in @walks {
    for walk in walks {
      var from = root
      for node in walk {
        _ = links.add((from, node))
        from = node
      }
    }
  }

  followed = Graph.from_edges(@ids.size, links.keys()) else panic("over 2^30 links are followed")
  followed.dominators(root).tree
}

// For each node, whether readers reach it by more than one way. Only then can a copy do what a
// move can't. The root's left out, since every reader already has it.
pub fn Traffic.shared(self) -> List<Bool> {
  var first_parents = List<Node?>.filled(@ids.size, none), is_shared = List.filled(@ids.size, false)
  for walks in @walks {
    for walk in walks {
      var from = root
      for node in walk {
        if first_parents[node] is none { first_parents[node] = from }
        if node != root and first_parents[node] != from { is_shared[node] = true }
        from = node
      }
    }
  }

  for node in 1..@ids.size {
    if first_parents[node] is some(parent) and is_shared[parent] { is_shared[node] = true }
  }

  is_shared
}
