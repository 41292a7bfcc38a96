import random
import ./examples
import ./job { Limits }
import ./samples { Node, Sample }
import ./lookup { Route }

// Four branches, which can't share a window of 300 bytes, all lead to one record and on to another.
// Those two have 28 and 55 bytes, and the root leaves no room for them.
fn shared_tail(tail: Node) -> List<u8> {
  samples.pack(
    [Node { links: [1, 2, 3, 4], padding: 200 }]
      + List.filled(4, Node { links: [5], padding: 150 })
      + [Node { links: [6] }, tail]
  )
}

// Returns the requests and the bytes added. The branches have 4, 3, 2 and 1 readers.
fn outcome(tail: Node, allowance: Size, copy_limit: Size = 100) -> (Int, Int) {
  bytes = shared_tail(tail)
  source = file.parse(bytes)
  wanted =
    examples.parse("/3/0/0\n" + "/2/0/0\n".repeat(2) + "/1/0/0\n".repeat(3) + "/0/0/0\n".repeat(4))
  limits = Limits { window: 300, allowance, copy_limit }
  written = plan(Job { source, limits, examples: wanted }).write(source)
  (requests.for_each(written.bytes, wanted, 300).sum(), written.bytes.size - bytes.size)
}

test "the originals go with the busiest branch, and the allowance to the next busiest" {
  tail = Node { padding: 40 }
  expect outcome(tail, 0) == (26, 0)
  expect outcome(tail, 82) == (26, 0)
  expect outcome(tail, 83) == (23, 83)
  expect outcome(tail, 166) == (21, 166)
  expect outcome(tail, 10_000) == (20, 249)
}

test "nothing is copied if readers would still have to fetch a writable or large record" {
  expect outcome(Node { padding: 40, is_writable: true }, 10_000) == (26, 0)
  expect outcome(Node { padding: 40 }, 10_000, copy_limit: 54) == (26, 0)
}

fn check_plan(sample: Sample) {
  Sample { nodes, examples: wanted, limits, .. } = sample
  bytes = samples.pack(nodes)
  source = file.parse(bytes)
  laid_out = plan(sample.job(source))
  count = requests.for_each(laid_out.write(source).bytes, wanted, limits.window).sum()
  expect predicted_requests(Traffic(sample.job(source)), laid_out, limits.window) == count

  plain = sample.without_allowance().planned(source)
  expect count <= requests.for_each(plain, wanted, limits.window).sum()
}

test "the prediction is exact, and an allowance never makes things worse" (seed: u32) {
  var rng = random.new(seed)
  nodes = samples.random_nodes(edit rng)
  wanted = samples.random_examples(edit rng, nodes)
  limits = Limits { window: 1 + rng.below(500), allowance: rng.below(1000), copy_limit: 200 }
  check_plan(Sample { nodes, limits, examples: wanted })
}

test "the same is true of files in which copies pay" (seed: u32) {
  check_plan(samples.random_sample_with_copies(seed))
}

test "an urgent path takes one request just if it fits, whoever else wants the room" (seed: u32) {
  var rng = random.new(seed)
  sample = samples.random_sample(edit rng, seed)
  bytes = samples.pack(sample.nodes)
  source = file.parse(bytes)
  links = samples.random_links(edit rng, sample.nodes)
  needed = 24 + Set.of(samples.passed(sample.nodes, links)).keys().sum(id => source.size_of(id))
  window = needed + each(-1, 0, 1, 60, 300)

  hurried = Sample {
    ..sample,
    limits: Limits { ..sample.limits, window },
    urgent: samples.route(links),
  }

  counts = requests.for_each(hurried.planned(source), hurried.urgent_readers(), window)
  expect (counts == [1]) == (needed <= window)
}

test "a weight gives the plan that repeating those readers would" (seed: u32) {
  var rng = random.new(seed)
  sample = samples.random_sample(edit rng, seed)
  pattern_readers = samples.random_examples(edit rng, sample.nodes)
  route = samples.route(samples.random_links(edit rng, sample.nodes))
  urgent: Route? = if rng.chance(0.5) { route } else { none }
  weights = Weights { examples: 1 + rng.below(5), pattern_readers: 1 + rng.below(5) }
  repeated = List.filled(weights.examples, sample.examples)
    + List.filled(weights.pattern_readers, pattern_readers)

  bytes = samples.pack(sample.nodes)
  source = file.parse(bytes)
  weighted = Job { ..sample.job(source), pattern_readers, urgent }
  alike = Job { ..sample.job(source), examples: repeated.flat_map(each => each), urgent }
  expect plan(weighted, weights).write(source) == plan(alike).write(source)
}
