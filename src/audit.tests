import ./layout { Layout, Page, Written }
import ./listing
import ./samples { Node }

// Records 1 and 2 share a small record, a writable one and one of 115 bytes.
fn diamond() -> List<u8> {
  samples.pack([
    Node { links: [1, 2] },
    Node { links: [3, 4, 5] },
    Node { links: [3, 4, 5] },
    Node { links: [0] },
    Node { is_writable: true },
    Node { padding: 100 },
  ])
}

fn with_copy_of(before: [u8], id: Int) -> Written {
  source = file.parse(before)
  Layout(source, [Page { originals: [2], copies: [id] }]).write(source)
}

// `arrange` parses the new file before it audits it.
fn passes(
  before: [u8],
  after: [u8],
  origins: [Id],
  allowance: Size = 1000,
  copy_limit: Size = 100,
) -> Bool {
  parsed = file.parse(after) catch _ { return false }
  is_faithful(file.parse(before), parsed, origins, allowance, copy_limit)
}

fn passes_with_copy_of(id: Int, copy_limit: Size) -> Bool {
  written = with_copy_of(diamond(), id)
  passes(diamond(), written.bytes, written.origins, copy_limit: copy_limit)
}

test "only a small, read-only record may be copied" {
  expect passes_with_copy_of(3, 100)
  expect not passes_with_copy_of(4, 1000)
  expect passes_with_copy_of(5, 115) and not passes_with_copy_of(5, 114)
}

test "a change to any byte from the root's offset on is noticed" {
  before = diamond()
  var written = with_copy_of(before, 3)
  written.bytes[each(16..written.bytes.size)] ^= each(1, 'R' ^ 'W')
  expect not passes(before, written.bytes, written.origins)
}

test "a link to the wrong record is noticed, and so is a record that isn't accounted for" {
  before = diamond()
  written = with_copy_of(before, 3)

  var relinked = copy written.bytes
  record.set_target(edit relinked, file.header_size, 0, file.header_size)
  expect not passes(before, relinked, written.origins)

  var origins = copy written.origins
  _ = origins.remove(each(0..7))
  expect not passes(before, written.bytes, origins)
}

test "a copy's own size has to fit in the allowance" {
  written = with_copy_of(diamond(), 3)
  expect passes(diamond(), written.bytes, written.origins, allowance: 28)
  expect not passes(diamond(), written.bytes, written.origins, allowance: 27)
}

// A root with two links, the first to "1", and then records that all hold the same value.
fn twins(is_writable: Bool, second_link: Str, others: [Str]) -> List<u8> {
  var lines = `{"id": "root", "links": {"a": "1", "b": "` + second_link + `"}}`
  for id in others {
    lines.add("\n\{\"id\": \"{id}\", \"text\": \"same\", \"writable\": {is_writable}}")
  }

  listing.pack(lines) catch e { panic("{e}") }
}

test "a lost record is noticed, even if it's unreachable and a copy has taken its room" {
  before = twins(false, "1", ["1", "unreachable"])
  expect passes(before, before, [0, 1, 2])
  expect not passes(before, twins(false, "1", ["1"]), [0, each(0..4)])

  after = twins(false, "copy", ["1", "copy"])
  expect after.size == before.size
  expect not passes(before, after, [0, each(0..4), each(0..4)])
}

test "two records with the same value can't become one, even if the other is left in the file" {
  is_writable = each(true, false)
  before = twins(is_writable, "2", ["1", "2"])
  expect passes(before, before, [0, 1, 2])
  expect not passes(before, twins(is_writable, "1", ["1"]), [0, each(0..4)])
  expect not passes(before, twins(is_writable, "1", ["1", "2"]), [0, each(0..4), each(0..4)])
}

test "neither a small record nor its copy can become writable" {
  before = diamond()
  var written = with_copy_of(before, 3)
  expect passes(before, written.bytes, written.origins)

  id = each(written.origins.find(3), written.origins.find_last_where(origin => origin == 3))
  offset = file.parse(written.bytes).offset(id else panic("record 3 is there twice"))
  written.bytes[offset] = 'W'
  expect not passes(before, written.bytes, written.origins)
}
