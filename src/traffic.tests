import ./samples

test "nodes are the records that are read, and a shared one hangs from where its ways part" {
  nodes = [
    samples.Node { links: [4, 3, 1] },
    samples.Node {},
    samples.Node { links: [0] },
    samples.Node { links: [2] },
    samples.Node { links: [2] },
  ]
  found = samples.traffic_of(nodes, examples.parse("/0/0 /0/0/0/1\n/1/0\n/1/9/0"))
  expect found.ids == [0, 4, 2, 3]
  expect found.demands == [3, 1, 2, 3]
  expect found.walks[0][1] == [1, 2, 0, 3] and found.walks[2][0] == [3]
  expect found.dominator_tree().successors(root).sorted() == [1, 2, 3]
}

test "what lies beyond a shared node is shared too, but a link back to the root shares nothing" {
  nodes = [
    samples.Node { links: [1, 2] },
    samples.Node { links: [2, 0] },
    samples.Node { links: [3] },
    samples.Node {},
  ]
  expect samples.traffic_of(nodes, examples.parse("/0/0/0\n/1\n/0/1")).shared()
    == [false, false, true, true]
}

test "an urgent path's records are pinned and measured once each, though it goes round a cycle" {
  // The records have 41, 41, 15 and 15 bytes.
  nodes = [
    samples.Node { links: [3, 1] },
    samples.Node { links: [2, 0] },
    samples.Node {},
    samples.Node {},
  ]

  route = samples.route([1, 1, 1, 0])
  found = samples.traffic_of(nodes, examples.parse("/0"), route)
  expect found.ids == [0, 1, 2, 3] and found.pinned == [0, 1, 2]
  expect window_for(file.parse(samples.pack(nodes)), route) == 24 + 41 + 41 + 15
  expect samples.traffic_of(nodes, []).pinned == [root]
}
