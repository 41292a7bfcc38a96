import random
import ./arranged { Counts }
import ./examples { Reader }
import ./file { File }
import ./model { Choice }
import ./requests
import ./samples { Node, Sample }
import ./traffic

fn outcome_of(bytes: [u8], sample: Sample) -> Arranged { arrange(sample.job(file.parse(bytes))) }

// A sample with a second set of readers, to stand for the patterns'.
fn random_sample_with_patterns(seed: u32) -> Sample {
  var rng = random.new(seed)
  sample = samples.random_sample(edit rng, seed)
  Sample { ..sample, pattern_readers: samples.random_examples(edit rng, sample.nodes) }
}

fn random_route(seed: u32, nodes: [Node]) -> Route {
  var rng = random.new(seed)
  samples.route(samples.random_links(edit rng, nodes))
}

// The rules that every saved file keeps.

// Which of the sample's records this is, by its value.
fn original_of(saved: File, id: Size) -> Int {
  saved.record(id).value.cut(':').0.to_int() else panic("each value starts with an id")
}

// This goes by the sample's description, and not by the audit. Returns the number of copies.
fn check_rules(sample: Sample) -> Size {
  Sample { nodes, limits, .. } = sample
  bytes = samples.pack(nodes)
  source = file.parse(bytes)
  outcome = outcome_of(bytes, sample)
  saved = file.parse(outcome.bytes)

  var instances = List.filled(nodes.size, 0)
  expect original_of(saved, saved.root) == 0
  for id in 0..saved.count() {
    original = original_of(saved, id)
    instances[original] += 1
    expect saved.record(id).value == samples.value_of(nodes, original).bytes
    expect saved.record(id).is_writable == nodes[original].is_writable
    expect saved.links(id).size == nodes[original].links.size
    for name, target in nodes[original].links {
      link = saved.record(id).find("{name}") else panic("a link was lost")
      expect original_of(saved, saved.links(id)[link]) == target
    }
  }

  var copied_bytes = 0
  for id, node in nodes {
    expect instances[id] >= 1
    if node.is_writable or source.size_of(id) > limits.copy_limit { expect instances[id] == 1 }
    copied_bytes += (instances[id] - 1) * source.size_of(id)
  }

  expect copied_bytes <= limits.allowance and outcome.copies == instances.sum() - nodes.size
  for readers in [sample.examples, sample.pattern_readers] {
    expect model.total(outcome.bytes, readers, limits.window)
      <= model.total(bytes, readers, limits.window)
  }

  // Unless the file is unchanged, the records that none of its plan's readers read come last, in
  // their old order. These are the readers that a plan can have. A weighted plan has the same ones
  // as the plan for everyone, and weights don't change which records they read.
  (wanted, urgent) = (sample.examples, sample.urgent)
  everyone = wanted + sample.pattern_readers
  var plans: List<(List<Reader>, Route?)> = [(everyone, none), (wanted, none)]
  if urgent is not none {
    plans += [(everyone, urgent), (wanted, urgent), ([], urgent)]
  }

  order = List.filled_by(saved.count(), id => original_of(saved, id))
  expect outcome.bytes == bytes or plans.any(((readers, route)) => {
    read = samples.traffic_of(nodes, readers, route).ids
    unread = List.filled_by(nodes.size, id => id).filter(id => not read.has(id))
    order.last_items(unread.size) == unread
  })

  expect outcome_of(bytes, sample).bytes == outcome.bytes
  outcome.copies
}

test "every rule holds on random files" (seed: u32) {
  var rng = random.new(seed)
  nodes = samples.random_nodes(edit rng)
  wanted = samples.random_examples(edit rng, nodes)
  limits = Limits {
    window: 1 + rng.below(500),
    allowance: rng.below(400),
    copy_limit: rng.below(150),
  }

  _ = check_rules(Sample { nodes, limits, examples: wanted })
}

test "every rule holds on random files in which copies pay" (seed: u32) {
  _ = check_rules(samples.random_sample_with_copies(seed))
}

// Without this, a change to the samples or the planner could leave the test above with no copies.
test "most of those files do get copies, and each rule often holds one back" {
  var with_copies = 0, by_allowance = 0, by_copy_limit = 0, by_mark = 0
  for seed in 0..100 {
    sample = samples.random_sample_with_copies(u32(seed))
    any_allowance = Limits { ..sample.limits, allowance: 9999 }
    any_size = Limits { ..sample.limits, copy_limit: 9999 }
    read_only = sample.nodes.map(node => Node { ..node, is_writable: false })

    copies = check_rules(sample)
    if copies > 0 { with_copies += 1 }
    if check_rules(Sample { ..sample, limits: any_allowance }) > copies { by_allowance += 1 }
    if check_rules(Sample { ..sample, limits: any_size }) > copies { by_copy_limit += 1 }
    if check_rules(Sample { ..sample, nodes: read_only }) > copies { by_mark += 1 }
  }

  expect with_copies >= 60 and by_allowance >= 10 and by_copy_limit >= 10 and by_mark >= 10
}

test "every rule holds with patterns too" (seed: u32) {
  _ = check_rules(random_sample_with_patterns(seed))
}

// Which plan is chosen.

// Checks that the saved file is the model's, and returns where the model got it.
fn check_choice(sample: Sample) -> Choice {
  bytes = samples.pack(sample.nodes)
  outcome = outcome_of(bytes, sample)
  before = requests.for_each(bytes, sample.urgent_readers(), sample.limits.window)
  after = requests.for_each(outcome.bytes, sample.urgent_readers(), sample.limits.window)
  expect outcome.urgent == Counts { before, after }
  expect outcome.misses_urgent() == model.is_late(outcome.bytes, sample)
  expect outcome.is_better() == (outcome.bytes != bytes)

  (choice, expected) = model.saved_file(file.parse(bytes), sample)
  expect outcome.bytes == expected
  choice
}

// Readers who all look up /1.
fn many(count: Size) -> List<Reader> { examples.parse("/1\n".repeat(count)) }

test "the plan for all the readers is saved if it passes, or else the best other one" (seed: u32) {
  _ = check_choice(random_sample_with_patterns(seed))
}

test "a chain that runs backward is turned around, and then left alone" {
  sample = Sample {
    nodes: List.filled_by(50, id => Node { links: [(id + 49) % 50] }),
    limits: Limits { window: 1000, allowance: 0, copy_limit: 0 },
    examples: examples.parse("/0".repeat(49)),
  }

  // The first request brings records 0 to 33. The other 16 are read backward, one to a request.
  first = outcome_of(samples.pack(sample.nodes), sample)
  expect first.examples == Counts { before: [17], after: [2] }

  second = outcome_of(first.bytes, sample)
  expect second.bytes == first.bytes and second.examples.after == [2]
}

test "with no examples, the file is unchanged" {
  nodes = [Node { links: [2] }, Node {}, Node {}]
  limits = Limits { window: 1000, allowance: 1000, copy_limit: 1000 }
  bytes = samples.pack(nodes)
  expect outcome_of(bytes, Sample { nodes, limits }).bytes == bytes
}

// Random files seldom come down to the plan for the examples alone, so this one is made by hand.
test "the examples' own plan is saved when the patterns would crowd them out" {
  // The window has room for the root and either the large record or both small ones.
  small = Node { padding: 30 }
  nodes = [Node { links: [1, 2, 3] }, small, Node { padding: 100 }, small]
  limits = Limits { window: 200, allowance: 0, copy_limit: 0 }
  (lines, choice) =
    each(("/2", Choice.all_readers), ("/0\n/2", :examples_alone), ("/0", :old_bytes))
  sample = Sample { nodes, limits, examples: examples.parse(lines), pattern_readers: many(100) }
  expect check_choice(sample) == choice
}

test "neither total rises by one request, however many the other would save" {
  // The window has room for the root and one of its two records.
  sample = Sample {
    nodes: [Node { links: [1, 2] }, Node { padding: 100 }, Node { padding: 100 }],
    limits: Limits { window: 200, allowance: 1000, copy_limit: 1000 },
  }

  bytes = samples.pack(sample.nodes)
  (one, others) = (examples.parse("/0"), many(1000))
  expect outcome_of(bytes, Sample { ..sample, examples: one, pattern_readers: others }).bytes
    == bytes
  expect outcome_of(bytes, Sample { ..sample, examples: others, pattern_readers: one }).bytes
    == bytes
  expect outcome_of(bytes, Sample { ..sample, pattern_readers: others }).pattern_readers.saving()
    == 1000
}

// Weighted plans.

// The first request has room for the root and either /0, which it has now, or /1. A chain at /2 is
// stored backward, and would fit in one more. /3 is last, and small enough to join the root too.
// One reader looks up /0, and a crowd has `size` readers each for /1 and for the chain's end.
fn crowded(size: Size, allowance: Size) -> Sample {
  large = Node { padding: 200 }
  chain = List.filled_by(9, n => Node { links: if n == 0 { [] } else { [n + 2] } })
  Sample {
    nodes: [Node { links: [1, 2, 11, 12] }, large, large] + chain + [Node {}],
    limits: Limits { window: 335, allowance, copy_limit: 1000 },
    examples: examples.parse("/0"),
    pattern_readers: examples.parse(("/1\n/2" + "/0".repeat(8) + "\n").repeat(size)),
  }
}

// The examples and the patterns' readers change places.
fn swapped(sample: Sample) -> Sample {
  Sample { ..sample, examples: sample.pattern_readers, pattern_readers: sample.examples }
}

test "a lone reader keeps its place, and a crowd of any size still gains" (seed: u32) {
  var rng = random.new(seed)
  size = 2 + rng.below(1 << rng.below(11))
  is_lone_example = rng.chance(0.5)
  urgent: Route? = if rng.chance(0.5) { samples.route([3]) } else { none }
  sample = Sample { ..crowded(size, allowance: 1000 * rng.below(2)), urgent }
  (lone, crowd) = (sample.examples, sample.pattern_readers)

  bytes = samples.pack(sample.nodes)
  outcome = outcome_of(bytes, if is_lone_example { sample } else { swapped(sample) })
  expect requests.for_each(outcome.bytes, lone, sample.limits.window) == [1]
  expect requests.for_each(outcome.bytes, crowd[..2], sample.limits.window) == [2, 2]
  expect not outcome.misses_urgent()
}

test "it's a weighted plan that does that, and every rule holds of it" {
  sample = crowded(20, allowance: 1000)
  expect check_choice(sample) == :weighted
  expect check_choice(swapped(sample)) == :weighted
  expect check_choice(Sample { ..sample, urgent: samples.route([3]) }) == :weighted
  _ = check_rules(sample)
}

test "on random files, repeating an example 5,000 times finds no gain that's missed without it" {
  var gains = 0
  for seed in 0..60 {
    drawn = random_sample_with_patterns(u32(seed))
    sample = Sample { ..drawn, examples: drawn.examples.first_items(1) }
    alone = Sample { ..sample, pattern_readers: [] }

    // A file that suits the example already is the hardest to improve without slowing it.
    suited = outcome_of(samples.pack(sample.nodes), alone).bytes
    repeated = List.filled(5000, sample.examples).flat_map(each => each) + sample.pattern_readers
    tricked = Sample { ..alone, examples: repeated }.planned(file.parse(suited))
    groups = [sample.examples, sample.pattern_readers]
    if model.helps(suited, tricked, groups, sample.limits.window) {
      expect outcome_of(suited, sample).is_better()
      gains += 1
    }
  }

  expect gains >= 20
}

// The urgent path.

test "every rule holds with an urgent path, and the model's file is saved" (seed: u32) {
  drawn = random_sample_with_patterns(seed)
  route = random_route(seed, drawn.nodes)
  needed = traffic.window_for(file.parse(samples.pack(drawn.nodes)), route)
  sample = Sample {
    ..drawn,
    limits: Limits { ..drawn.limits, window: needed + each(-1, 0, 100) },
    pattern_readers: drawn.pattern_readers.first_items(each(0, 30)),
    urgent: route,
  }

  _ = check_rules(sample)
  _ = check_choice(sample)
}

// The window has room for the root and one of its three records, and at first that's /0.
fn choice_for(urgent: Int, wanted: [Reader], pattern_readers: [Reader] = []) -> Choice {
  check_choice(Sample {
    nodes: [Node { links: [1, 2, 3] }] + List.filled(3, Node { padding: 100 }),
    limits: Limits { window: 200, allowance: 0, copy_limit: 0 },
    examples: wanted,
    pattern_readers,
    urgent: samples.route([urgent]),
  })
}

test "one request for the urgent path outranks any gain for the others" {
  expect choice_for(1, many(1000)) == :usual_answers
  expect choice_for(2, many(1000)) == :all_readers
  expect choice_for(2, []) == :all_readers
  expect choice_for(0, many(1000)) == :old_bytes
  expect choice_for(0, [], pattern_readers: many(1000)) == :old_bytes
}

test "neither total rises by one request for the urgent path's sake" {
  one = examples.parse("/0")
  expect choice_for(2, one) == :usual_misses
  expect choice_for(2, many(1), pattern_readers: one) == :usual_misses
}

test "the urgent path gets a plan for fewer readers if the others would raise a total" {
  // Beside the root and /3, there's room for the large record or both small ones. Only /0 has it
  // yet.
  small = Node { padding: 30 }
  nodes = [Node { links: [1, 2, 3, 4] }, small, Node { padding: 100 }, small, Node {}]
  limits = Limits { window: 228, allowance: 0, copy_limit: 0 }
  (wanted, pattern_readers, choice) = each(
    (examples.parse("/2"), many(100), Choice.all_readers),
    (examples.parse("/0\n/2"), many(100), Choice.examples_alone),
    (many(100), examples.parse("/0"), Choice.urgent_alone),
  )

  sample = Sample { nodes, limits, examples: wanted, pattern_readers, urgent: samples.route([3]) }
  expect check_choice(sample) == choice
}

// The allowance.

test "an allowance never gives a worse file than none, whatever else is given" (seed: u32) {
  drawn = random_sample_with_patterns(seed)
  sample = Sample {
    ..drawn,
    urgent: if each(false, true) { random_route(seed, drawn.nodes) } else { none },
    pattern_readers: drawn.pattern_readers.first_items(each(0, 2, 30)),
  }

  bytes = samples.pack(sample.nodes)
  allowed = outcome_of(bytes, sample).bytes
  without = outcome_of(bytes, sample.without_allowance()).bytes
  expect model.rank_of(allowed, sample) <= model.rank_of(without, sample)
}
