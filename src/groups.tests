import random
import ./examples
import ./samples

// The groups, as records' ids.
fn grouped(nodes: [samples.Node], lines: Str, capacity: Int) -> List<List<Size>> {
  traffic = samples.traffic_of(nodes, examples.parse(lines))
  split(traffic, traffic.dominator_tree(), capacity, capacity)
    .map(group => group.map(n => traffic.ids[n]))
}

test "a busy directory stays with its entries, and the room goes to a record that saves a request" {
  nodes = [
    samples.Node { links: [1, 3] },
    samples.Node { links: [2], padding: 20 },
    samples.Node { padding: 100 },
    samples.Node { padding: 100 },
  ]
  expect grouped(nodes, "/0/0\n/0/0\n/1", 170) == [[0, 3], [1, 2]]
}

test "a record that everyone reaches, by different ways, goes beside the root" {
  nodes = [
    samples.Node { links: [1, 2] },
    samples.Node { links: [3], padding: 100 },
    samples.Node { links: [3], padding: 100 },
    samples.Node {},
  ]
  expect grouped(nodes, "/0/0\n/1/0", 130) == [[0, 3], [1], [2]]
}

test "a long chain is cut into as few groups as it can be" {
  nodes = List.filled_by(1000, id => samples.Node { links: [(id + 1) % 1000] })
  expect grouped(nodes, "/0".repeat(999), 3000).size == 10  // The records have 28 to 30 bytes.
}

test "every node is in one group, and every group fits" (seed: u32) {
  var rng = random.new(seed)
  nodes = samples.random_nodes(edit rng)
  traffic = samples.traffic_of(nodes, samples.random_examples(edit rng, nodes))
  capacity = rng.below(500)
  groups = split(traffic, traffic.dominator_tree(), capacity - 24, capacity)

  expect groups[0][0] == root
  expect groups.flat_map(group => group).sorted() == List.filled_by(traffic.ids.size, node => node)
  for number, group in groups {
    size = group.sum(node => traffic.sizes[node]) + if number == 0 { 24 } else { 0 }
    expect group.size == 1 or size <= capacity
  }
}

// Tries every way to cut a tree, and returns the fewest requests.
fn least_cost(traffic: Traffic, tree: Graph, capacity: Int) -> Int {
  var least = Int.max_value()
  for cuts in 0..1 << (tree.node_count - 1) {
    var tops = List.filled(tree.node_count, root), sizes = List.filled(tree.node_count, 0), cost = 0
    for node in 0..tree.node_count {
      if node == root or (cuts >> (node - 1)) & 1 == 1 {
        tops[node] = node
        cost += traffic.demands[node]
      }

      sizes[tops[node]] += traffic.sizes[node]
      for child in tree.successors(node) { tops[child] = tops[node] }
    }

    if sizes.all(size => size <= capacity) { least = min(least, cost) }
  }

  least
}

test "over many small trees, it comes within 2% of the best there is" {
  var rng = random.new(1), total = 0, best = 0
  for _ in 0..100 {
    var nodes = List<samples.Node>()
    for id in 0..11 {
      if id > 0 { nodes[rng.below(id)].links.push(id) }
      nodes.push(samples.Node { padding: rng.below(100) })
    }

    traffic = samples.traffic_of(nodes, samples.random_examples(edit rng, nodes))
    tree = traffic.dominator_tree()
    total += split(traffic, tree, 300, 300).sum(group => traffic.demands[group[0]])
    best += least_cost(traffic, tree, 300)
  }

  expect best <= total and total * 100 <= best * 102
}
