import random
import ./samples { Node }
import ./traffic { Traffic }

// Which of the sample's records this is, by its value.
fn original_of(arranged: File, id: Size) -> Int {
  arranged.record(id).value.cut(':').0.to_int() else panic("each value starts with an id")
}

// This goes by the sample's description, and not by the audit. Returns the number of copies.
fn check_rules(
  nodes: [Node],
  wanted: [Reader],
  limits: Limits,
  pattern_readers: [Reader] = [],
  urgent: Route? = none,
) -> Size {
  bytes = samples.pack(nodes)
  source = file.parse(bytes)
  outcome = arrange(source, wanted, pattern_readers, limits, urgent)
  arranged = file.parse(outcome.bytes)

  var instances = List.filled(nodes.size, 0)
  expect original_of(arranged, arranged.root) == 0
  for id in 0..arranged.count() {
    original = original_of(arranged, id)
    instances[original] += 1
    expect arranged.record(id).value == samples.value_of(nodes, original).bytes
    expect arranged.record(id).is_writable == nodes[original].is_writable
    expect arranged.links(id).size == nodes[original].links.size
    for name, target in nodes[original].links {
      link = arranged.record(id).find("{name}") else panic("a link was lost")
      expect original_of(arranged, arranged.links(id)[link]) == target
    }
  }

  var copied_bytes = 0
  for id, node in nodes {
    expect instances[id] >= 1
    if node.is_writable or source.size_of(id) > limits.copy_limit { expect instances[id] == 1 }
    copied_bytes += (instances[id] - 1) * source.size_of(id)
  }

  expect copied_bytes <= limits.allowance and outcome.copies == instances.sum() - nodes.size
  for readers in [wanted, pattern_readers] {
    expect requests.for_each(outcome.bytes, readers, limits.window).sum()
      <= requests.for_each(bytes, readers, limits.window).sum()
  }

  // Unless the file is unchanged, the records that nobody reads come last, in their old order.
  // That's nobody among the examples, if it fell back on their own plan, and an urgent reader may
  // join either plan or have its own.
  var plans: List<(List<Reader>, Route?)> = [(wanted + pattern_readers, none), (wanted, none)]
  if urgent is not none {
    plans += [(wanted + pattern_readers, urgent), (wanted, urgent), ([], urgent)]
  }

  order = List.filled_by(arranged.count(), id => original_of(arranged, id))
  expect outcome.bytes == bytes or plans.any(((readers, route)) => {
    read = Traffic(source, readers, route).ids
    unread = List.filled_by(nodes.size, id => id).filter(id => not read.has(id))
    order.last_items(unread.size) == unread
  })

  expect arrange(source, wanted, pattern_readers, limits, urgent).bytes == outcome.bytes
  outcome.copies
}

test "every rule holds on random files" (seed: u32) {
  var rng = random.new(seed)
  nodes = samples.random_nodes(edit rng)
  wanted = samples.random_examples(edit rng, nodes)
  limits = Limits {
    window: 1 + rng.below(500),
    allowance: rng.below(400),
    copy_limit: rng.below(150),
  }

  _ = check_rules(nodes, wanted, limits)
}

test "every rule holds on random files in which copies pay" (seed: u32) {
  job = samples.random_job_with_copies(seed)
  _ = check_rules(job.nodes, job.examples, job.limits)
}

// Without this, a change to the samples or the planner could leave the test above with no copies.
test "most of those files do get copies, and each rule often holds one back" {
  var with_copies = 0, by_allowance = 0, by_copy_limit = 0, by_mark = 0
  for seed in 0..100 {
    samples.Job { nodes, examples: wanted, limits } = samples.random_job_with_copies(u32(seed))
    copies = check_rules(nodes, wanted, limits)
    read_only = nodes.map(node => Node { ..node, is_writable: false })
    if copies > 0 { with_copies += 1 }
    if check_rules(nodes, wanted, Limits { ..limits, allowance: 9999 }) > copies {
      by_allowance += 1
    }

    if check_rules(nodes, wanted, Limits { ..limits, copy_limit: 9999 }) > copies {
      by_copy_limit += 1
    }

    if check_rules(read_only, wanted, limits) > copies { by_mark += 1 }
  }

  expect with_copies >= 60 and by_allowance >= 10 and by_copy_limit >= 10 and by_mark >= 10
}

test "a chain that runs backward is turned around, and then left alone" {
  nodes = List.filled_by(50, id => Node { links: [(id + 49) % 50] })
  wanted = examples.parse("/0".repeat(49))
  limits = Limits { window: 1000, allowance: 0, copy_limit: 0 }
  bytes = samples.pack(nodes)
  first = arrange(file.parse(bytes), wanted, [], limits)

  // The first request brings records 0 to 33. The other 16 are read backward, one to a request.
  expect first.examples == Counts { before: [17], after: [2] }

  second = arrange(file.parse(first.bytes), wanted, [], limits)
  expect second.bytes == first.bytes and second.examples.after == [2]
}

test "with no examples, the file is unchanged" {
  bytes = samples.pack([Node { links: [2] }, Node {}, Node {}])
  limits = Limits { window: 1000, allowance: 1000, copy_limit: 1000 }
  expect arrange(file.parse(bytes), [], [], limits).bytes == bytes
}

// A job, and a second set of readers to stand for the patterns'.
fn random_job_with_patterns(seed: u32) -> (samples.Job, List<Reader>) {
  var rng = random.new(seed)
  job = samples.random_job(edit rng, seed)
  readers = samples.random_examples(edit rng, job.nodes)
  (job, readers)
}

test "every rule holds with patterns too" (seed: u32) {
  (job, readers) = random_job_with_patterns(seed)
  _ = check_rules(job.nodes, job.examples, job.limits, readers)
}

type Choice = all_readers | examples_alone | urgent_alone | weighted | old_bytes

// Whether no group of readers needs more requests than it did, and one needs fewer.
fn helps(before: [u8], after: [u8], groups: [[Reader]], window: Window) -> Bool {
  changes = groups.map(group => {
    requests.for_each(after, group, window).sum() - requests.for_each(before, group, window).sum()
  })

  changes.all(change => change <= 0) and changes.any(change => change < 0)
}

// The urgent lookup's miss, all the other requests, and the size. Lower is better.
fn rank_of(bytes: [u8], readers: [Reader], urgent: Route?, window: Window) -> (Bool, Int, Int) {
  is_late =
    urgent is some(route) and requests.for_each(bytes, [Reader { routes: [route] }], window) != [1]
  (is_late, requests.for_each(bytes, readers, window).sum(), bytes.size)
}

// The plan that NOTES.md's rules choose with this allowance, before it's compared with none.
fn choose(
  source: File,
  wanted: [Reader],
  readers: [Reader],
  limits: Limits,
  route: Route? = none,
) -> (Choice, List<u8>) {
  window = limits.window
  even = planner.plan(source, wanted + readers, limits, route).write(source).bytes
  var proposals: List<(Choice, List<u8>)> = [(:all_readers, even)]
  proposals.push((:examples_alone, planner.plan(source, wanted, limits, route).write(source).bytes))
  if route is not none {
    proposals.push((:urgent_alone, planner.plan(source, [], limits, route).write(source).bytes))
  }

  risen = [wanted, readers].map(group => {
    requests.for_each(even, group, window).sum()
      > requests.for_each(source.bytes, group, window).sum()
  })

  var weight = 4
  while weight <= 16_777_216 {
    for side, weights in [Weights { examples: weight }, Weights { pattern_readers: weight }] {
      if risen[1 - side] and not risen[side] { continue }
      plan = planner.plan(source, wanted, limits, route, readers, weights)
      proposals.push((:weighted, plan.write(source).bytes))
    }

    weight *= 4
  }

  urgent = route.map(path => Reader { routes: [path] })
  groups = [wanted, readers, if urgent is some(reader) { [reader] } else { [] }]
  proposals.retain(((_, bytes)) => {
    helps(source.bytes, bytes, groups, window) and not rank_of(bytes, [], route, window).0
  })

  if proposals.first() is some((:all_readers, _)) { return (:all_readers, even) }
  proposals.min_by(((_, bytes)) => rank_of(bytes, wanted + readers, route, window))
    else (:old_bytes, copy source.bytes)
}

// Checks which file is saved, by the rules in NOTES.md.
fn check_choice(nodes: [Node], wanted: [Reader], readers: [Reader], limits: Limits) -> Choice {
  bytes = samples.pack(nodes)
  source = file.parse(bytes)
  outcome = arrange(source, wanted, readers, limits)
  expect outcome.is_better() == (outcome.bytes != bytes)

  (choice, expected) = [limits, Limits { ..limits, allowance: 0 }]
      .map(tried => choose(source, wanted, readers, tried))
      .min_by(((_, saved)) => rank_of(saved, wanted + readers, none, limits.window))
    else panic("there are two")

  expect outcome.bytes == expected
  choice
}

test "the first plan that lowers a total and raises neither is saved" (seed: u32) {
  (job, readers) = random_job_with_patterns(seed)
  _ = check_choice(job.nodes, job.examples, readers, job.limits)
}

// Only about one random file in 400 needs the second plan.
test "the examples' own plan is saved when the patterns would crowd them out" {
  // The window has room for the root and either the large record or both small ones.
  small = Node { padding: 30 }
  nodes = [Node { links: [1, 2, 3] }, small, Node { padding: 100 }, small]
  limits = Limits { window: 200, allowance: 0, copy_limit: 0 }
  (lines, choice) =
    each(("/2", Choice.all_readers), ("/0\n/2", :examples_alone), ("/0", :old_bytes))
  many = examples.parse("/1\n".repeat(100))
  expect check_choice(nodes, examples.parse(lines), many, limits) == choice
}

test "neither total rises by one request, however many the other would save" {
  // The window has room for the root and one of its two records.
  bytes = samples.pack([Node { links: [1, 2] }, Node { padding: 100 }, Node { padding: 100 }])
  limits = Limits { window: 200, allowance: 1000, copy_limit: 1000 }
  (one, many) = (examples.parse("/0"), examples.parse("/1\n".repeat(1000)))
  source = file.parse(bytes)
  expect arrange(source, one, many, limits).bytes == bytes
  expect arrange(source, many, one, limits).bytes == bytes
  expect arrange(source, [], many, limits).pattern_readers.saving() == 1000
}

type Answer = as_usual | planned(Choice) | kept_old | missed

// The file that NOTES.md's rules choose with this allowance, before it's compared with none.
fn urgent_choice(
  source: File,
  wanted: [Reader],
  readers: [Reader],
  limits: Limits,
  route: Route,
) -> (Answer, List<u8>) {
  urgent: List<Reader> = [Reader { routes: [route] }]
  usual = arrange(source, wanted, readers, limits).bytes
  if requests.for_each(usual, urgent, limits.window) == [1] { return (:as_usual, usual) }

  (choice, proposed) = choose(source, wanted, readers, limits, route)
  if choice != :old_bytes { return (:planned(choice), proposed) }

  was_answered = requests.for_each(source.bytes, urgent, limits.window) == [1]
  if was_answered { (:kept_old, copy source.bytes) } else { (:missed, usual) }
}

// Checks which file is saved for an urgent path, by the rules in NOTES.md.
fn check_urgent(job: samples.Job, readers: [Reader], route: Route) -> Answer {
  samples.Job { nodes, examples: wanted, limits } = job
  bytes = samples.pack(nodes)
  source = file.parse(bytes)
  urgent: List<Reader> = [Reader { routes: [route] }]
  outcome = arrange(source, wanted, readers, limits, route)
  before = requests.for_each(bytes, urgent, limits.window)
  after = requests.for_each(outcome.bytes, urgent, limits.window)
  expect outcome.urgent == Counts { before, after } and outcome.misses_urgent() == (after != [1])
  expect outcome.is_better() == (outcome.bytes != bytes)

  (answer, expected) = [limits, Limits { ..limits, allowance: 0 }]
      .map(tried => urgent_choice(source, wanted, readers, tried, route))
      .min_by(((_, saved)) => rank_of(saved, wanted + readers, route, limits.window))
    else panic("there are two")

  expect outcome.bytes == expected
  answer
}

test "every rule holds with an urgent path, and the first file that serves it is saved" (
  seed: u32,
) {
  (job, readers) = random_job_with_patterns(seed)
  var rng = random.new(seed)
  route = samples.route(samples.random_links(edit rng, job.nodes))
  needed = traffic.window_for(file.parse(samples.pack(job.nodes)), route)
  limits = Limits { ..job.limits, window: needed + each(-1, 0, 100) }
  pattern_readers = readers.first_items(each(0, 30))
  _ = check_rules(job.nodes, job.examples, limits, pattern_readers, route)
  _ = check_urgent(samples.Job { ..job, limits }, pattern_readers, route)
}

// The window has room for the root and one of its three records, and at first that's /0.
fn answer_for(urgent: Int, lines: Str, pattern_readers: Str = "") -> Answer {
  job = samples.Job {
    nodes: [Node { links: [1, 2, 3] }] + List.filled(3, Node { padding: 100 }),
    examples: examples.parse(lines),
    limits: Limits { window: 200, allowance: 0, copy_limit: 0 },
  }

  check_urgent(job, examples.parse(pattern_readers), samples.route([urgent]))
}

test "one request for the urgent path outranks any gain for the others" {
  many = "/1\n".repeat(1000)
  expect answer_for(1, many) == :as_usual
  expect answer_for(2, many) == :planned(:all_readers)
  expect answer_for(2, "") == :planned(:all_readers)
  expect answer_for(0, many) == :kept_old
  expect answer_for(0, "", pattern_readers: many) == :kept_old
}

test "neither total rises by one request for the urgent path's sake" {
  expect answer_for(2, "/0") == :missed
  expect answer_for(2, "/1", pattern_readers: "/0") == :missed
}

test "the urgent path gets a plan for fewer readers if the others would raise a total" {
  // Beside the root and /3, there's room for the large record or both small ones. Only /0 has it
  // yet.
  small = Node { padding: 30 }
  nodes = [Node { links: [1, 2, 3, 4] }, small, Node { padding: 100 }, small, Node {}]
  limits = Limits { window: 228, allowance: 0, copy_limit: 0 }
  many = "/1\n".repeat(100)
  (lines, pattern_readers, answer) = each(
    ("/2", many[..], Answer.planned(:all_readers)),
    ("/0\n/2", many[..], Answer.planned(:examples_alone)),
    (many[..], "/0", Answer.planned(:urgent_alone)),
  )

  job = samples.Job { nodes, examples: examples.parse(lines), limits }
  expect check_urgent(job, examples.parse(pattern_readers), samples.route([3])) == answer
}

test "an allowance never gives a worse file than none, whatever else is given" (seed: u32) {
  (job, readers) = random_job_with_patterns(seed)
  var rng = random.new(seed)
  route = samples.route(samples.random_links(edit rng, job.nodes))
  urgent: Route? = if each(false, true) { route } else { none }
  pattern_readers = readers.first_items(each(0, 2, 30))
  bytes = samples.pack(job.nodes)
  source = file.parse(bytes)
  ranks = [job.limits, Limits { ..job.limits, allowance: 0 }].map(limits => {
    saved = arrange(source, job.examples, pattern_readers, limits, urgent).bytes
    rank_of(saved, job.examples + pattern_readers, urgent, limits.window)
  })

  expect ranks[0] <= ranks[1]
}

// The first request has room for the root and either /0, which it has now, or /1. A chain at /2 is
// stored backward, and would fit in one more. /3 is last, and small enough to join the root too.
fn crowded_nodes() -> List<Node> {
  large = Node { padding: 200 }
  chain = List.filled_by(9, n => Node { links: if n == 0 { [] } else { [n + 2] } })
  [Node { links: [1, 2, 11, 12] }, large, large] + chain + [Node {}]
}

test "a lone reader keeps its place, and a crowd of any size still gains" (seed: u32) {
  var rng = random.new(seed)
  size = 2 + rng.below(1 << rng.below(11))
  lone = examples.parse("/0")
  crowd = examples.parse(("/1\n/2" + "/0".repeat(8) + "\n").repeat(size))
  (wanted, pattern_readers) = if rng.chance(0.5) {
    (lone[..], crowd[..])
  } else {
    (crowd[..], lone[..])
  }

  urgent: Route? = if rng.chance(0.5) { samples.route([3]) } else { none }
  limits = Limits { window: 335, allowance: 1000 * rng.below(2), copy_limit: 1000 }

  bytes = samples.pack(crowded_nodes())
  outcome = arrange(file.parse(bytes), wanted, pattern_readers, limits, urgent)
  expect requests.for_each(outcome.bytes, lone, limits.window) == [1]
  expect requests.for_each(outcome.bytes, crowd[..2], limits.window) == [2, 2]
  expect not outcome.misses_urgent()
}

test "it's a weighted plan that does that, and every rule holds of it" {
  lone = examples.parse("/0")
  crowd = examples.parse(("/1\n/2" + "/0".repeat(8) + "\n").repeat(20))
  job = samples.Job {
    nodes: crowded_nodes(),
    examples: lone,
    limits: Limits { window: 335, allowance: 1000, copy_limit: 1000 },
  }

  expect check_choice(job.nodes, lone, crowd, job.limits) == :weighted
  expect check_choice(job.nodes, crowd, lone, job.limits) == :weighted
  expect check_urgent(job, crowd, samples.route([3])) == :planned(:weighted)
  _ = check_rules(job.nodes, lone, job.limits, crowd)
}

test "on random files, repeating an example 5,000 times finds no gain that's missed without it" {
  var gains = 0
  for seed in 0..60 {
    (job, pattern_readers) = random_job_with_patterns(u32(seed))
    lone = job.examples.first_items(1)

    // A file that suits the example already is the hardest to improve without slowing it.
    bytes = samples.pack(job.nodes)
    suited = arrange(file.parse(bytes), lone, [], job.limits).bytes
    source = file.parse(suited)
    repeated = List.filled(5000, copy lone).flat_map(each => each)
    tricked = planner.plan(source, repeated + pattern_readers, job.limits).write(source).bytes
    if helps(suited, tricked, [lone, pattern_readers], job.limits.window) {
      expect arrange(source, lone, pattern_readers, job.limits).is_better()
      gains += 1
    }
  }

  expect gains >= 20
}
