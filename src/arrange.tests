import random
import ./samples { Node }
import ./traffic { Traffic }

// Which of the sample's records this is, by its value.
fn original_of(arranged: File, id: Size) -> Int {
  arranged.record(id).value.cut(':').0.to_int() else panic("each value starts with an id")
}

// This goes by the sample's description, and not by the audit. Returns the number of copies.
fn check_rules(nodes: [Node], wanted: [Example], limits: Limits) -> Size {
  bytes = samples.pack(nodes)
  source = file.parse(bytes)
  outcome = arrange(source, wanted, limits)
  arranged = file.parse(outcome.bytes)

  var instances = List.filled(nodes.size, 0)
  expect original_of(arranged, arranged.root) == 0
  for id in 0..arranged.count() {
    original = original_of(arranged, id)
    instances[original] += 1
    expect arranged.record(id).value == samples.value_of(nodes, original).bytes
    expect arranged.record(id).is_writable == nodes[original].is_writable
    expect arranged.links(id).size == nodes[original].links.size
    for name, target in nodes[original].links {
      link = arranged.record(id).find("{name}") else panic("a link was lost")
      expect original_of(arranged, arranged.links(id)[link]) == target
    }
  }

  var copied_bytes = 0
  for id, node in nodes {
    expect instances[id] >= 1
    if node.is_writable or source.size_of(id) > limits.copy_limit { expect instances[id] == 1 }
    copied_bytes += (instances[id] - 1) * source.size_of(id)
  }

  expect copied_bytes <= limits.allowance and outcome.copies == instances.sum() - nodes.size
  expect requests.for_each(outcome.bytes, wanted, limits.window).sum()
    <= requests.for_each(bytes, wanted, limits.window).sum()

  // Unless the file is unchanged, the records that nobody reads come last, in their old order.
  read = Traffic(source, wanted).ids
  unread = List.filled_by(nodes.size, id => id).filter(id => not read.has(id))
  order = List.filled_by(arranged.count(), id => original_of(arranged, id))
  expect outcome.bytes == bytes or order.last_items(unread.size) == unread

  expect arrange(source, wanted, limits).bytes == outcome.bytes
  outcome.copies
}

test "every rule holds on random files" (seed: u32) {
  var rng = random.new(seed)
  nodes = samples.random_nodes(edit rng)
  wanted = samples.random_examples(edit rng, nodes)
  limits = Limits {
    window: 1 + rng.below(500),
    allowance: rng.below(400),
    copy_limit: rng.below(150),
  }

  _ = check_rules(nodes, wanted, limits)
}

test "every rule holds on random files in which copies pay" (seed: u32) {
  job = samples.random_job_with_copies(seed)
  _ = check_rules(job.nodes, job.examples, job.limits)
}

// Without this, a change to the samples or the planner could leave the test above with no copies.
test "most of those files do get copies, and each rule often holds one back" {
  var with_copies = 0, by_allowance = 0, by_copy_limit = 0, by_mark = 0
  for seed in 0..100 {
    samples.Job { nodes, examples: wanted, limits } = samples.random_job_with_copies(u32(seed))
    copies = check_rules(nodes, wanted, limits)
    read_only = nodes.map(node => Node { ..node, is_writable: false })
    if copies > 0 { with_copies += 1 }
    if check_rules(nodes, wanted, Limits { ..limits, allowance: 9999 }) > copies {
      by_allowance += 1
    }

    if check_rules(nodes, wanted, Limits { ..limits, copy_limit: 9999 }) > copies {
      by_copy_limit += 1
    }

    if check_rules(read_only, wanted, limits) > copies { by_mark += 1 }
  }

  expect with_copies >= 60 and by_allowance >= 10 and by_copy_limit >= 10 and by_mark >= 10
}

test "a chain that runs backward is turned around, and then left alone" {
  nodes = List.filled_by(50, id => Node { links: [(id + 49) % 50] })
  wanted = examples.parse("/0".repeat(49))
  limits = Limits { window: 1000, allowance: 0, copy_limit: 0 }
  bytes = samples.pack(nodes)
  first = arrange(file.parse(bytes), wanted, limits)

  // The first request brings records 0 to 33. The other 16 are read backward, one to a request.
  expect first.before == [17] and first.after == [2]

  second = arrange(file.parse(first.bytes), wanted, limits)
  expect second.bytes == first.bytes and second.after == [2]
}

test "with no examples, the file is unchanged" {
  bytes = samples.pack([Node { links: [2] }, Node {}, Node {}])
  limits = Limits { window: 1000, allowance: 1000, copy_limit: 1000 }
  expect arrange(file.parse(bytes), [], limits).bytes == bytes
}
