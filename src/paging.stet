// Puts groups side by side when readers go from one to the other, even if no link joins them.

import graph { UnionFind }
import ./file
import ./layout { Page }
import ./traffic { Node, Traffic }

// Every reader starts with the first page, which has the root and comes after the header.
pub const root_page: Size = 0

// The pages hold nodes, and not records' ids.
pub type Paging {
  pub readonly pages: List<Page>,
  pub readonly sizes: List<Size>,  // by page
  homes: List<Size>,               // the page of each node's original
  copies: Set<(Size, Node)>,       // each copy's page and node
}

pub fn Paging.new(traffic: Traffic, groups: [List<Node>]) -> Paging {
  pages = groups.map(group => Page { originals: group })
  var homes = List<Size>.filled(traffic.ids.size, 0)
  for number, page in pages {
    for node in page.originals { homes[node] = number }
  }

  var sizes: List<Size> = pages.map(page => page.originals.sum(node => traffic.sizes[node]))
  sizes[root_page] += file.header_size
  Paging { pages, sizes, homes, copies: Set() }
}

// The page that a link to this node leads to, from this page.
pub fn Paging.target(self, from: Size, node: Node) -> Size {
  if @copies.has((from, node)) { from } else { @homes[node] }
}

pub fn Paging.add_copy(edit self, traffic: Traffic, page: Size, node: Node) {
  require @target(page, node) != page

  _ = @copies.add((page, node))
  @pages[page].copies.push(node)
  @sizes[page] += traffic.sizes[node]
}

// Two pages, and the demand of the readers who would save a request if `to` came along with `from`.
data Succession { from: Size, to: Size, demand: Int }

// A reader that needs a new page could have had it with the last one that it fetched, or with the
// one that links to it. The result has those that save the most for their size first.
fn Paging.successions(self, traffic: Traffic) -> List<Succession> {
  var counts = Map<(Size, Size), Int>(), last_reader = List<Size?>.filled(@pages.size, none)
  for reader, walks in traffic.walks {
    weight = traffic.weights[reader]
    last_reader[root_page] = reader
    var last_fetched = root_page
    for walk in walks {
      var here = root_page
      for node in walk {
        next = @target(here, node)
        if last_reader[next] != reader {
          last_reader[next] = reader
          counts.get_or_insert((last_fetched, next), 0) += weight
          if here != last_fetched { counts.get_or_insert((here, next), 0) += weight }
          last_fetched = next
        }

        here = next
      }
    }
  }

  var found = counts.map(((from, to), demand) => Succession { from, to, demand })
  found.sort_by(each => -F64(each.demand) / F64(@sizes[each.to]))
  found
}

// Joins pages while the result fits in the capacity, or in the window if it has the root. It keeps
// no copies, so add those afterward.
pub fn Paging.merged(self, traffic: Traffic, capacity: Int, window: Int) -> Paging {
  var runs = Runs(@sizes)
  for succession in @successions(traffic) {
    (front, back) = (runs.of(succession.from), runs.of(succession.to))
    limit = if front.first == root_page { window } else { capacity }
    if back.first != root_page and front.size + back.size <= limit { runs.join(front, back) }
  }

  Paging(traffic, runs.in_order().map(run => run.flat_map(page => @pages[page].originals)))
}

// Orders the pages so that a request that runs past the end of one brings the start of a likely
// next.
pub fn Paging.ordered(self, traffic: Traffic) -> List<Page> {
  var runs = Runs(@sizes)
  for succession in @successions(traffic) {
    (front, back) = (runs.of(succession.from), runs.of(succession.to))
    if front.last == succession.from and back.first == succession.to { runs.join(front, back) }
  }

  runs.in_order().flat_map(run => run.map(page => @pages[page]))
}

// Pages that have been joined end to end.
data Run { first: Size, last: Size, size: Size }

type Runs {
  sets: UnionFind,
  by_leader: List<Run>,
  next: List<Size?>,  // by page
}

fn Runs.new(sizes: [Size]) -> Runs {
  Runs {
    sets: UnionFind.new(),
    by_leader: List.filled_by(sizes.size, page => Run {
      first: page,
      last: page,
      size: sizes[page],
    }),
    next: List.filled(sizes.size, none),
  }
}

fn Runs.of(edit self, page: Size) -> Run { @by_leader[@sets.find(page)] }

// Does nothing if they're the same run.
fn Runs.join(edit self, front: Run, back: Run) {
  if not @sets.union(front.first, back.first) { return }
  @next[front.last] = back.first
  leader = @sets.find(front.first)
  @by_leader[leader] = Run { first: front.first, last: back.last, size: front.size + back.size }
}

// Each run's pages, with the runs in order of their first pages.
fn Runs.in_order(edit self) -> List<List<Size>> {
  var runs = List<List<Size>>()
  for first in 0..@next.size {
    if @of(first).first != first { continue }
    var pages: List<Size> = [first]
    while @next[pages[pages.size - 1]] is some(page) { pages.push(page) }
    runs.push(pages)
  }

  runs
}
