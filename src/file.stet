// A whole file: a header, and then records with no gaps between them.
//
//   8 bytes   "SLOWLNK1"
//   8 bytes   the size of the file
//   8 bytes   the offset of the root record, where every lookup starts

import ./record { Record }

part proofs/file

const magic = "SLOWLNK1"
pub const header_size = 24

// A record's position among the file's records, from 0.
pub type Id = Size

// A file that's known to be well formed, with an index of its records and links.
pub type File {
  pub readonly bytes: [u8],
  pub readonly root: Id,
  starts: List<Size>,       // each record's offset, and then the size of the file
  first_links: List<Size>,  // where each record's links start in `targets`, and then its size
  targets: List<Id>,
}
  claim is_well_formed(@bytes)
  claim @starts == offsets(@bytes) + [@bytes.size]
  claim offsets(@bytes).get(@root) is some(offset) and root_offset(@bytes) == offset
  claim @first_links.size == @starts.size
  claim every id in 0..offsets(@bytes).size {
    @first_links[id] <= @first_links[id + 1] <= @targets.size
      and are_links_of(@bytes, id, @targets[@first_links[id]..@first_links[id + 1]])
  }

// Where the records start: the first after the header, and each other where the one before it ends.
pub spec fn offsets(bytes: [u8]) -> [Size] {
  claim every offset in result { record.at(bytes, offset) is not none }
  claim ascends(result)

  offsets_from(bytes, header_size)
}

spec fn offsets_from(bytes: [u8], start: Size) -> [Size] {
  decreases max(bytes.size - start, 0)
  claim every offset in result { offset >= start and record.at(bytes, offset) is not none }
  claim ascends(result)

  found = record.at(bytes, start) else return []
  [start] + offsets_from(bytes, start + found.size)
}

pub spec fn record_by_id(bytes: [u8], id: Int) -> Record? {
  record.at(bytes, try offsets(bytes).get(id))
}

// The format's rules, as README.md gives them.
pub spec fn is_well_formed(bytes: [u8]) -> Bool {
  bytes.starts_with(magic)
    and bytes.le64(8) == u64(bytes.size)
    and starts_a_record(bytes, root_offset(bytes))
    and every offset in offsets(bytes) { is_sound(bytes, offset) }
}

// The record's names are in order, its links lead to records, and no stray bytes follow it.
pub spec fn is_sound(bytes: [u8], offset: Size) -> Bool {
  found = record.at(bytes, offset) else return false
  found.is_well_named()
    and every link in 0..found.link_count { starts_a_record(bytes, found.target(link)) }
    and (offset + found.size == bytes.size or record.at(bytes, offset + found.size) is not none)
}

pub spec fn starts_a_record(bytes: [u8], offset: Size?) -> Bool {
  offset is some(start) and offsets(bytes).has(start)
}

// Whether these are the ids of the records that this one's links lead to.
pub spec fn are_links_of(bytes: [u8], id: Int, targets: [Id]) -> Bool {
  found = record_by_id(bytes, id) else return false
  targets.size == found.link_count and every link in 0..found.link_count {
    offsets(bytes).get(targets[link]) is some(offset) and found.target(link) == offset
  }
}

// The last three hold the offset of the record.
pub type Damage =
  | wrong_format
  | wrong_size
  | bad_root
  | bad_record(Size)
  | bad_names(Size)
  | bad_link(Size)

pub Damage is Shown {
  fn text(self) -> Text {
    match self {
      :wrong_format => "it isn't a file of linked records"
      :wrong_size => "it isn't the size that its header gives, so it may have been cut short"
      :bad_root => "its header doesn't lead to the start of a record"
      :bad_record(offset) => "there's no whole record at byte {offset}"
      :bad_names(offset) => "the record at byte {offset} has missing or unordered link names"
      :bad_link(offset) => "the record at byte {offset} has a link that doesn't lead to a record"
    }
  }
}

pub fn header(size: Size, root_offset: Size) -> List<u8> {
  var bytes = copy magic.bytes
  bytes.put_le64(u64(size))
  bytes.put_le64(u64(root_offset))
  bytes
}

pub fn root_offset(bytes: [u8]) -> Size? { Size.of(try bytes.le_i64(16)) }

pub fn parse(bytes: [u8]) -> File fails Damage {
  // Every damaged file is refused, without a crash, and no other is.
  claim never panics
  claim succeeds == is_well_formed(bytes)
  claim if succeeds { result.bytes == bytes }

  if bytes.size < header_size or not bytes.starts_with(magic) { fail :wrong_format }
  if bytes.load_le64(8) != u64(bytes.size) { fail :wrong_size }

  var starts: List<Size> = [header_size], first_links: List<Size> = [0], targets = List<Size>()
  var offset: Size = header_size
  while offset < bytes.size {
    invariant starts.size >= 1 and starts[starts.size - 1] == offset and offset <= bytes.size
    invariant offsets(bytes) == starts[..starts.size - 1] + offsets_from(bytes, offset)
    invariant is_scanned(bytes, starts, first_links, targets)

    found = record.at(bytes, offset) else fail :bad_record(offset)
    if not found.has_ordered_names() { fail :bad_names(offset) }
    push_targets(edit targets, found, offset)
    offset += found.size
    starts.push(offset)
    first_links.push(targets.size)
  }

  // Every start is known now, so the links' offsets can become ids.
  record_starts = starts[..starts.size - 1]
  spec scanned = targets
  prove record_starts == offsets(bytes)
  for id, start in record_starts {
    // The earlier records' links hold ids, and the rest still hold offsets.
    invariant every at in 0..first_links[id] { record_starts.get(targets[at]) == scanned[at] }
    invariant every at in first_links[id]..targets.size { targets[at] == scanned[at] }

    if not turn_into_ids(edit targets[first_links[id]..first_links[id + 1]], record_starts) {
      fail :bad_link(start)
    }
  }

  prove every id in 0..record_starts.size {
    is_sound(bytes, record_starts[id])
      and are_links_of(bytes, id, targets[first_links[id]..first_links[id + 1]])
  } by {
    is_indexed(bytes, starts, first_links, scanned, targets, id)
  }

  root = id_at(record_starts, root_offset(bytes) else fail :bad_root) else fail :bad_root
  File { bytes, root, starts, first_links, targets }
}

fn push_targets(edit targets: List<Size>, found: Record, offset: Size) fails Damage {
  claim succeeds == every link in 0..found.link_count { found.target(link) is not none }
  claim if succeeds {
    targets.size == (old targets).size + found.link_count
      and every at in 0..(old targets).size { targets[at] == (old targets)[at] }
      and every link in 0..found.link_count {
        found.target(link) == targets[(old targets).size + link]
      }
  }

  for link in 0..found.link_count { targets.push(found.target(link) else fail :bad_link(offset)) }
}

// Returns false if one of the offsets isn't a start.
fn turn_into_ids(edit targets: [Size], starts: [Size]) -> Bool {
  proved require ascends(starts)
  claim result == every target in old targets { starts.has(target) }
  claim if result {
    every at in 0..targets.size { starts.get(targets[at]) == (old targets)[at] }
  }

  for edit target in targets { target = id_at(starts, target) else return false }
  true
}

fn id_at(starts: [Size], offset: Size) -> Id? {
  proved require ascends(starts)
  claim if result is some(id) { starts.get(id) == offset } else { not starts.has(offset) }

  id = starts.partition_point(start => start < offset)
  if starts.get(id) == offset { id } else { none }
}

spec fn ascends(starts: [Size]) -> Bool {
  every later in 0..starts.size {
    every earlier in 0..later { starts[earlier] < starts[later] }
  }
}

pub fn File.count(self) -> Size { @starts.size - 1 }
pub fn File.offset(self, id: Id) -> Size { @starts[id] }
pub fn File.size_of(self, id: Id) -> Size { @starts[id + 1] - @starts[id] }
pub fn File.links(self, id: Id) -> [Id] { @targets[@first_links[id]..@first_links[id + 1]] }

pub fn File.record(self, id: Id) -> Record {
  record.at(@bytes, @starts[id]) else panic("parse found a record at each start")
}
