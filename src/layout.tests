import ./samples { Node }

test "with no pages, the file is written as it was" {
  bytes = samples.pack([Node { links: [2, 1] }, Node { links: [0] }, Node { is_writable: true }])
  source = file.parse(bytes)
  expect Layout(source, []).write(source).bytes == bytes
}

test "links lead to the copies on their own page, and otherwise to the originals" {
  nodes = [
    Node { links: [1, 2] },
    Node { links: [3] },
    Node { links: [3] },
    Node { links: [3, 5] },
    Node {},
    Node {},
  ]
  bytes = samples.pack(nodes)
  source = file.parse(bytes)
  layout = Layout(source, [Page { originals: [2], copies: [3] }, Page { originals: [3, 0] }])
  written = layout.write(source)
  arranged = file.parse(written.bytes)

  for position, id in [2, 3, 3, 0, 1, 4, 5] {
    expect arranged.record(position).value == samples.value_of(nodes, id).bytes
    expect written.origins[position] == id
  }

  expect arranged.count() == 7 and arranged.root == 3 and layout.size == written.bytes.size
  expect arranged.links(0) == [1] and arranged.links(1) == [1, 6]
  expect arranged.links(2) == [2, 6] and arranged.links(3) == [4, 0] and arranged.links(4) == [2]
}
