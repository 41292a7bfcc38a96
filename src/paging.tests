import ./samples

// A root of 67 bytes, with four children of 115.
fn fan(lines: Str) -> Traffic {
  samples.traffic_of(
    [samples.Node { links: [1, 2, 3, 4] }] + List.filled(4, samples.Node { padding: 100 }),
    lines,
  )
}

fn one_to_a_page(read: Traffic) -> Paging {
  Paging(read, List<List<Node>>.filled_by(read.ids.size, node => [node]))
}

fn ids(read: Traffic, pages: [Page]) -> List<List<Size>> {
  pages.map(page => page.originals.map(node => read.ids[node]))
}

test "records that are read in succession share a page, in that order, if they fit" {
  read = fan("/0\n/1\n/2 /0\n/1 /3\n/1 /3\n/3 /2")
  expect ids(read, one_to_a_page(read).merged(read, 230, 100).pages) == [[0], [2, 4], [3, 1]]
  expect one_to_a_page(read).merged(read, 229, 100).pages.size == 5
}

test "the root's page takes in what fits after the header, and stays first" {
  read = fan("/0\n/1 /\n/1")
  expect ids(read, one_to_a_page(read).merged(read, 0, 24 + 67 + 115).pages) == [[0, 2], [1]]
  expect one_to_a_page(read).merged(read, 0, 24 + 67 + 114).pages.size == 3
}

test "pages follow the order that most readers take" {
  read = fan("/0\n" + "/3 /2 /1 /0\n".repeat(3) + "/3\n".repeat(3) + "/0 /3")
  expect ids(read, one_to_a_page(read).ordered(read)) == [[0], [4], [3], [2], [1]]
}
