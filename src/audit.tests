import ./layout { Layout, Page, Written }
import ./samples { Node }

// Records 1 and 2 share a small record, a writable one and one of 115 bytes.
fn diamond() -> List<u8> {
  samples.pack([
    Node { links: [1, 2] },
    Node { links: [3, 4, 5] },
    Node { links: [3, 4, 5] },
    Node { links: [0] },
    Node { is_writable: true },
    Node { padding: 100 },
  ])
}

fn with_copy_of(before: [u8], id: Int) -> Written {
  source = file.parse(before)
  Layout(source, [Page { originals: [2], copies: [id] }]).write(source)
}

fn passes_with_copy_of(id: Int, copy_limit: Size) -> Bool {
  written = with_copy_of(diamond(), id)
  is_faithful(diamond(), written.bytes, written.origins, copy_limit)
}

test "only a small, read-only record may be copied" {
  expect passes_with_copy_of(3, 100)
  expect not passes_with_copy_of(4, 1000)
  expect passes_with_copy_of(5, 115) and not passes_with_copy_of(5, 114)
}

test "a change to any byte from the root's offset on is noticed" {
  before = diamond()
  var written = with_copy_of(before, 3)
  written.bytes[each(16..written.bytes.size)] ^= each(1, 'R' ^ 'W')
  expect not is_faithful(before, written.bytes, written.origins, 100)
}

test "a link to the wrong record is noticed, and so is a record that isn't accounted for" {
  before = diamond()
  written = with_copy_of(before, 3)

  var relinked = copy written.bytes
  record.set_target(edit relinked, file.header_size, 0, file.header_size)
  expect not is_faithful(before, relinked, written.origins, 100)

  var origins = copy written.origins
  _ = origins.swap_remove(origins.keys()[each(0..7)])
  expect not is_faithful(before, written.bytes, origins, 100)
}
