// Proposes a layout. A mistake here can cost requests, but can't get past the audit.

import graph { Graph }
import parallel
import ./audit
import ./copies
import ./file { File }
import ./groups
import ./job { Job }
import ./layout { Layout, Page }
import ./paging { Paging }
import ./requests { Cache, Window }
import ./traffic { Traffic, Weights, root }

// How full to make the groups, in eighths of the window. Smaller ones leave room for copies, and
// give more freedom to merge them. Which is best depends on the file, so each is tried.
const eighths_to_try = [8, 7, 6, 4, 2]

data Proposal { pages: List<Page>, requests: Int, size: Size }

// The records on an urgent path come straight after the header.
pub fn plan(job: Job, weights: Weights = Weights {}) -> Layout {
  traffic = Traffic(job, weights)
  tree = traffic.dominator_tree()
  is_candidate = candidates(job, traffic)
  proposals = parallel.map(eighths_to_try, eighths => {
    propose(job, traffic, tree, is_candidate, capacity: job.limits.window * eighths / 8)
  })

  Layout(job.source, best(proposals).pages)
}

// For each node, whether a copy of it is allowed and might help.
fn candidates(job: Job, traffic: Traffic) -> List<Bool> {
  largest = min(job.limits.copy_limit, job.limits.allowance)
  var is_candidate = traffic.shared()
  for node, id in traffic.ids {
    if not audit.may_copy(job.source.record(id), largest) { is_candidate[node] = false }
  }

  is_candidate
}

// Copies are only kept if they do better than using their room for more merging.
fn propose(
  job: Job,
  traffic: Traffic,
  tree: Graph,
  is_candidate: [Bool],
  capacity: Int,
) -> Proposal {
  (source, window) = (job.source, job.limits.window)
  grouped = Paging(traffic, groups.split(traffic, tree, window - file.header_size, capacity))
  without_copies = finish(source, traffic, grouped.merged(traffic, window, window), window)
  if not is_candidate.has(true) { return without_copies }

  var paged = grouped.merged(traffic, capacity, window)
  copies.add(edit paged, traffic, is_candidate, window, job.limits.allowance)
  best([without_copies, finish(source, traffic, paged, window)])
}

fn best(proposals: [Proposal]) -> Proposal {
  proposals.min_by(each => (each.requests, each.size)) else panic("there's always a proposal")
}

fn finish(source: File, traffic: Traffic, paged: Paging, window: Window) -> Proposal {
  pages = paged.ordered(traffic).map(page => Page {
    originals: page.originals.map(node => traffic.ids[node]),
    copies: page.copies.map(node => traffic.ids[node]),
  })

  laid_out = Layout(source, pages)
  Proposal { pages, requests: predicted_requests(traffic, laid_out, window), size: laid_out.size }
}

// Counts the requests, by their readers' weights, without writing the file.
fn predicted_requests(traffic: Traffic, laid_out: Layout, window: Window) -> Int {
  start = laid_out.original(traffic.ids[root])
  var total = 0
  for reader, walks in traffic.walks {
    var cache = Cache(window)
    cache.read_record(start.offset, traffic.sizes[root])
    for walk in walks {
      var here = start
      for node in walk {
        here = laid_out.target(here.page, traffic.ids[node])
        cache.read_record(here.offset, traffic.sizes[node])
      }
    }

    total += cache.requests * traffic.weights[reader]
  }

  total
}
