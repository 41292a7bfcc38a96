// A whole file: a header, and then records with no gaps between them.
//
//   8 bytes   "SLOWLNK1"
//   8 bytes   the size of the file
//   8 bytes   the offset of the root record, where every lookup starts

import ./record { Record }

const magic = "SLOWLNK1"
pub const header_size = 24

// A record's position among the file's records, from 0.
pub type Id = Size

// A file that's known to be well formed, with an index of its records and links.
pub type File {
  pub readonly bytes: [u8],
  pub readonly root: Id,
  starts: List<Size>,       // each record's offset, and then the size of the file
  first_links: List<Size>,  // where each record's links start in `targets`, and then its size
  targets: List<Id>,
}

// The last three hold the offset of the record.
pub type Damage =
  | wrong_format
  | wrong_size
  | bad_root
  | bad_record(Size)
  | bad_names(Size)
  | bad_link(Size)

pub Damage is Shown {
  fn text(self) -> Text {
    match self {
      :wrong_format => "it isn't a file of linked records"
      :wrong_size => "it isn't the size that its header gives, so it may have been cut short"
      :bad_root => "its header doesn't lead to the start of a record"
      :bad_record(offset) => "there's no whole record at byte {offset}"
      :bad_names(offset) => "the record at byte {offset} has missing or unordered link names"
      :bad_link(offset) => "the record at byte {offset} has a link that doesn't lead to a record"
    }
  }
}

pub fn header(size: Size, root_offset: Size) -> List<u8> {
  var bytes = copy magic.bytes
  bytes.put_le64(u64(size))
  bytes.put_le64(u64(root_offset))
  bytes
}

pub fn root_offset(bytes: [u8]) -> Size? { Size.of(try bytes.le_i64(16)) }

pub fn parse(bytes: [u8]) -> File fails Damage {
  if bytes.size < header_size or not bytes.starts_with(magic) { fail :wrong_format }
  if bytes.load_le64(8) != u64(bytes.size) { fail :wrong_size }

  var starts: List<Size> = [header_size], first_links: List<Size> = [0], targets = List<Size>()
  var offset: Size = header_size
  while offset < bytes.size {
    found = record.at(bytes, offset) else fail :bad_record(offset)
    if not found.has_ordered_names() { fail :bad_names(offset) }
    for link in 0..found.link_count { targets.push(found.target(link) else fail :bad_link(offset)) }
    offset += found.size
    starts.push(offset)
    first_links.push(targets.size)
  }

  // Every start is known now, so the links' offsets can become ids.
  record_starts = starts[..starts.size - 1]
  for id, start in record_starts {
    for edit target in targets[first_links[id]..first_links[id + 1]] {
      target = id_at(record_starts, target) else fail :bad_link(start)
    }
  }

  root = id_at(record_starts, root_offset(bytes) else fail :bad_root) else fail :bad_root
  File { bytes, root, starts, first_links, targets }
}

fn id_at(starts: [Size], offset: Size) -> Id? {
  id = starts.partition_point(start => start < offset)
  if starts.get(id) == offset { id } else { none }
}

pub fn File.count(self) -> Size { @starts.size - 1 }
pub fn File.offset(self, id: Id) -> Size { @starts[id] }
pub fn File.size_of(self, id: Id) -> Size { @starts[id + 1] - @starts[id] }
pub fn File.links(self, id: Id) -> [Id] { @targets[@first_links[id]..@first_links[id + 1]] }

pub fn File.record(self, id: Id) -> Record {
  record.at(@bytes, @starts[id]) else panic("parse found a record at each start")
}
