// Cuts the dominator tree into groups that each fit in one request.
//
// A reader pays once for each group that it enters, and always enters by the group's top node. So
// a grouping costs the sum of its top nodes' demands. Taking the busiest nodes first does badly at
// that: it's no use to fetch a directory early if its entries then need a request of their own.
// So one pass from the leaves up works out what each node really saves by joining its parent's
// group, and one from the root down fills the groups.

import graph { Graph }
import ./traffic { Node, Traffic, root }

// Nodes that are best taken together, and the requests that taking them saves.
data Bundle { saving: Int, size: Size }

fn Bundle.density(self) -> F64 { F64(@saving) / F64(@size) }

// `saving` is for the node alone, and may be negative. `density` is for its bundle.
data Worth { saving: Int, density: F64 }

// Returns the groups, with the root's first. Each has its top node first. A group holds no more
// than its capacity, unless it's a single node or just the pinned ones, which all go with the root.
pub fn split(traffic: Traffic, tree: Graph, root_capacity: Int, capacity: Int) -> List<List<Node>> {
  worths = appraise(traffic, tree, capacity)
  var groups = List<List<Node>>(), is_grouped = List.filled(tree.node_count, false)
  for top in 0..tree.node_count {
    if is_grouped[top] { continue }
    var group = List<Node>(), frontier = Heap<Member>()
    var added: List<Node> = if top == root { traffic.pinned } else { [top] }
    var room = if top == root { root_capacity } else { capacity }
    loop {
      for node in added {
        is_grouped[node] = true
        room -= traffic.sizes[node]
      }

      for node in added {
        for child in tree.successors(node) {
          if not is_grouped[child] { offer(edit frontier, worths, Member { node: child }) }
        }
      }

      group.append(added)
      best = take_best(edit frontier, worths) else break
      added = without_losses(bundle_within(traffic, tree, worths, best.node, room), worths)
    }

    groups.push(group.sorted())
  }

  groups
}

fn appraise(traffic: Traffic, tree: Graph, capacity: Int) -> List<Worth> {
  var worths = List.filled(tree.node_count, Worth { saving: 0, density: 0.0 })
  var offers = List.filled(tree.node_count, List<Bundle>())
  for node in reverse 0..tree.node_count {
    var below = List<Bundle>()
    for child in tree.successors(node) { below.append(replace(edit offers[child], [])) }
    below = best_that_fit(below, capacity - traffic.sizes[node])

    // A node that joins its parent saves its readers a request, and gives up a group of its own.
    saving = traffic.demands[node] - below.sum(bundle => bundle.saving)
    var own = Bundle { saving, size: traffic.sizes[node] }, absorbed = 0
    while below.get(absorbed) is some(next) and next.density() >= own.density() {
      own = Bundle { saving: own.saving + next.saving, size: own.size + next.size }
      absorbed += 1
    }

    worths[node] = Worth { saving, density: own.density() }
    below.remove_range(0, absorbed)
    below.insert(0, own)
    offers[node] = below
  }

  worths
}

// The usual greedy answer to a knapsack problem, with the densest first.
fn best_that_fit(take bundles: List<Bundle>, room: Int) -> List<Bundle> {
  bundles.sort_by(bundle => -bundle.density())
  var chosen = List<Bundle>(), left = room
  for bundle in bundles {
    if bundle.size <= left {
      left -= bundle.size
      chosen.push(bundle)
    }
  }

  chosen
}

// A node, and its parent's position among the members of a bundle.
data Member { node: Node, parent: Size = 0 }

// Returns as much of a node's bundle as there's room for.
fn bundle_within(
  traffic: Traffic,
  tree: Graph,
  worths: [Worth],
  top: Node,
  room: Int,
) -> List<Member> {
  var members = List<Member>(), frontier = Heap<Member>(), left = room
  var next: Member? = Member { node: top }
  while next is some(member) {
    if traffic.sizes[member.node] <= left {
      left -= traffic.sizes[member.node]
      for child in tree.successors(member.node) {
        if worths[child].density < worths[top].density { continue }
        offer(edit frontier, worths, Member { node: child, parent: members.size })
      }

      members.push(member)
    }

    next = take_best(edit frontier, worths)
  }

  members
}

// Leaves out each branch that saves nothing, as the start of a bundle may when the rest didn't fit.
fn without_losses(members: [Member], worths: [Worth]) -> List<Node> {
  var savings = members.map(member => worths[member.node].saving)
  for position in reverse 1..members.size {
    if savings[position] > 0 { savings[members[position].parent] += savings[position] }
  }

  var kept = List<Node>()
  for position, member in members {
    if savings[member.parent] <= 0 { savings[position] = 0 }
    if savings[position] > 0 { kept.push(member.node) }
  }

  kept
}

fn offer(edit frontier: Heap<Member>, worths: [Worth], member: Member) {
  frontier.push(member, (a, b) => is_better(worths, a, b))
}

fn take_best(edit frontier: Heap<Member>, worths: [Worth]) -> Member? {
  frontier.pop((a, b) => is_better(worths, a, b))
}

// On a tie, the branch that was begun last is finished first.
fn is_better(worths: [Worth], a: Member, b: Member) -> Bool {
  (worths[a.node].density, a.parent, b.node) > (worths[b.node].density, b.parent, a.node)
}
