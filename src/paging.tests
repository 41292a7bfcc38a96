import ./examples
import ./samples

// A root of 67 bytes, with four children of 115.
fn fan(lines: Str) -> Traffic {
  samples.traffic_of(
    [samples.Node { links: [1, 2, 3, 4] }] + List.filled(4, samples.Node { padding: 100 }),
    examples.parse(lines),
  )
}

fn one_to_a_page(traffic: Traffic) -> Paging {
  Paging(traffic, List<List<Node>>.filled_by(traffic.ids.size, node => [node]))
}

fn ids(traffic: Traffic, pages: [Page]) -> List<List<Size>> {
  pages.map(page => page.originals.map(node => traffic.ids[node]))
}

test "records that are read in succession share a page, in that order, if they fit" {
  traffic = fan("/0\n/1\n/2 /0\n/1 /3\n/1 /3\n/3 /2")
  expect ids(traffic, one_to_a_page(traffic).merged(traffic, 230, 100).pages)
    == [[0], [2, 4], [3, 1]]
  expect one_to_a_page(traffic).merged(traffic, 229, 100).pages.size == 5
}

test "the root's page takes in what fits after the header, and stays first" {
  traffic = fan("/0\n/1 /\n/1")
  expect ids(traffic, one_to_a_page(traffic).merged(traffic, 0, 24 + 67 + 115).pages)
    == [[0, 2], [1]]
  expect one_to_a_page(traffic).merged(traffic, 0, 24 + 67 + 114).pages.size == 3
}

test "pages follow the order that most readers take" {
  traffic = fan("/0\n" + "/3 /2 /1 /0\n".repeat(3) + "/3\n".repeat(3) + "/0 /3")
  expect ids(traffic, one_to_a_page(traffic).ordered(traffic)) == [[0], [4], [3], [2], [1]]
}
