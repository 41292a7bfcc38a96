// Spends the allowance on the copies that save the most requests for their size.

import ./paging { Paging, root_page }
import ./traffic { Node, Traffic }

// A copy of a node, on a page.
data Placement { page: Size, node: Node }

// Copies that together would save the request for one page, and the demand of those who would gain.
data Wish { placements: List<Placement>, demand: Int, size: Size }

// A copy can lead on to a record that's worth copying in its turn, so this goes round a few times.
const max_rounds = 4

// No page is grown past the window.
pub fn add(
  edit paged: Paging,
  traffic: Traffic,
  is_candidate: [Bool],
  window: Int,
  allowance: Size,
) {
  var left = allowance
  for _ in 0..max_rounds {
    left_before = left
    for wish in wishes(paged, traffic, is_candidate) {
      lacking = wish.placements.filter(each => paged.target(each.page, each.node) != each.page)
      size = lacking.sum(each => traffic.sizes[each.node])
      if size > left or not has_room(paged, traffic, lacking, window) { continue }
      for each in lacking { paged.add_copy(traffic, each.page, each.node) }
      left -= size
    }

    if left == left_before { break }
  }
}

fn has_room(paged: Paging, traffic: Traffic, placements: [Placement], window: Int) -> Bool {
  placements.chunks_by(each => each.page).all(added => {
    paged.sizes[added[0].page] + added.sum(each => traffic.sizes[each.node]) <= window
  })
}

// A reader can do without a page if all that it reads there is copied to the pages that it came
// from. The best wishes are first, and each one's placements are in order of their pages.
fn wishes(paged: Paging, traffic: Traffic, is_candidate: [Bool]) -> List<Wish> {
  var counts = Map<List<Placement>, Int>(), reads = List<(Size, Placement)>()
  for reader, walks in traffic.walks {
    reads.clear()
    for walk in walks {
      var here = root_page, came_from = root_page
      for node in walk {
        next = paged.target(here, node)
        if next != here { (came_from, here) = (here, next) }
        if here != root_page { reads.push((here, Placement { page: came_from, node })) }
      }
    }

    reads.sort_by(((page, each)) => (page, each.page, each.node))
    reads.dedup()
    for on_page in reads.chunks_by(((page, _)) => page) {
      if on_page.all(((_, each)) => is_candidate[each.node]) {
        counts.get_or_insert(on_page.map(((_, each)) => each), 0) += traffic.weights[reader]
      }
    }
  }

  var found = counts.map((placements, demand) => {
    Wish { placements, demand, size: placements.sum(each => traffic.sizes[each.node]) }
  })

  found.sort_by(wish => -F64(wish.demand) / F64(wish.size))
  found
}
