// One record of a file, as bytes. Numbers are little-endian.
//
//   1 byte     'R' if it's read-only, or 'W' if it's writable
//   4 bytes    how many links it has
//   4 bytes    the total size of their names
//   4 bytes    the size of its value
//   8 a link   the offset in the file of the record that the link leads to
//   4 a link   where the link's name ends, counted from the start of the names
//   the names, in ascending order of their bytes
//   the value

must not panic

// The first four fields, which tell a reader how long the record is.
pub const head_size = 13
const target_size = 8
const name_end_size = 4

pub data Record {
  is_writable: Bool,
  size: Size,
  link_count: u32,
  targets: [u8],
  name_ends: [u8],
  names: [u8],
  value: [u8],
}

// Returns none unless a whole record starts at this offset.
pub fn at(bytes: [u8], offset: Int) -> Record? {
  if not 0 <= offset <= bytes.size - head_size { return none }
  kind = bytes[offset]
  if kind != 'R' and kind != 'W' { return none }

  link_count = bytes.load_le32(offset + 1)
  targets_at = offset + head_size
  name_ends_at = targets_at + target_size * Int(link_count)
  names_at = name_ends_at + name_end_size * Int(link_count)
  value_at = names_at + bytes.load_le32(offset + 5)
  end = value_at + bytes.load_le32(offset + 9)
  if end > bytes.size { return none }

  Record {
    is_writable: kind == 'W',
    size: end - offset,
    link_count,
    targets: bytes[targets_at..name_ends_at],
    name_ends: bytes[name_ends_at..names_at],
    names: bytes[names_at..value_at],
    value: bytes[value_at..end],
  }
}

// Returns the offset that a link leads to, or none if no file could be that long.
pub fn Record.target(self, link: u32) -> Size? {
  Size.of(try @targets.le_i64(target_size * Int(link)))
}

pub fn Record.name(self, link: u32) -> [u8]? { name_at(@name_ends, @names, link) }

// The number of the link that has this name, found by trying every link.
pub spec fn Record.link_named(self, name: [u8]) -> u32? {
  scan_for_name(@name_ends, @names, @link_count, name)
}

spec fn scan_for_name(name_ends: [u8], names: [u8], count: u32, wanted: [u8]) -> u32? {
  claim if result is some(link) { link < count and name_at(name_ends, names, link) == wanted }
  claim if result is none {
    every link in 0..count { name_at(name_ends, names, link) != wanted }
  }

  if count == 0 { return none }
  if name_at(name_ends, names, count - 1) == wanted { return count - 1 }
  scan_for_name(name_ends, names, count - 1, wanted)
}

// The names fill their space, with none empty, repeated or out of order.
pub spec fn Record.is_well_named(self) -> Bool {
  names_ascend(@name_ends, @names, @link_count)
    and if @link_count == 0 {
      @names.is_empty()
    } else {
      @name_ends.le32(@name_ends.size - name_end_size) is some(last) and last == @names.size
    }
}

spec fn names_ascend(name_ends: [u8], names: [u8], count: u32) -> Bool {
  every link in 0..count {
    name_at(name_ends, names, link) is some(name)
      and not name.is_empty()
      and every earlier in 0..link {
        name_at(name_ends, names, earlier) is some(other) and other.less(name)
      }
  }
}

// Returns the number of the link that has this name.
pub fn Record.find(self, name: [u8]) -> u32? {
  claim if @is_well_named() { result == @link_named(name) }

  find_name(@name_ends, @names, @link_count, name)
}

pub fn Record.has_ordered_names(self) -> Bool {
  claim result == @is_well_named()

  var previous = @names[..0]
  for link in 0..@link_count {
    // The order is transitive, so each name only has to be compared with the one before it.
    invariant if link == 0 {
      previous.is_empty()
    } else {
      name_at(@name_ends, @names, link - 1) == previous
    }

    name = name_at(@name_ends, @names, link) else return false
    if not previous.less(name) { return false }
    previous = name
  }

  end = if @link_count == 0 { 0 } else { @name_ends.le32(@name_ends.size - name_end_size) }
  end is some(last) and last == @names.size
}

fn name_at(name_ends: [u8], names: [u8], link: u32) -> [u8]? {
  end_at = name_end_size * Int(link)
  start = if link == 0 { 0 } else { try name_ends.le32(end_at - name_end_size) }
  names.slice(start, try name_ends.le32(end_at))
}

fn find_name(name_ends: [u8], names: [u8], count: u32, wanted: [u8]) -> u32? {
  claim if names_ascend(name_ends, names, count) {
    result == scan_for_name(name_ends, names, count, wanted)
  }

  var low = u32(0), high = count
  while low < high {
    invariant high <= count
    invariant if names_ascend(name_ends, names, count) {
      every link in 0..count {
        if name_at(name_ends, names, link) == wanted { low <= link < high }
      }
    }

    middle = low + (high - low) / 2
    name = try name_at(name_ends, names, middle)
    if name == wanted { return middle }
    if name.less(wanted) { low = middle + 1 } else { high = middle }
  }

  none
}

pub data Link { name: [u8], target: Size }
pub data TooLarge {}

// Appends a record. Its links have to be in order of their names.
pub fn write(edit out: List<u8>, is_writable: Bool, links: [Link], value: [u8]) fails TooLarge {
  var names = List<u8>(), name_ends = List<u8>()
  for link in links {
    names.extend(link.name)
    name_ends.put_le32(length(names.size))
  }

  out.push(if is_writable { 'W' } else { 'R' })
  for size in [links.size, names.size, value.size] { out.put_le32(length(size)) }
  for link in links { out.put_le64(u64(link.target)) }
  out.extend(name_ends)
  out.extend(names)
  out.extend(value)
}

fn length(size: Size) -> u32 fails TooLarge { u32.of(size) else fail TooLarge {} }

// Points a link of the record at this offset somewhere else.
pub fn set_target(edit bytes: [u8], offset: Size, link: u32, target: Size) {
  require offset + head_size + target_size * (Int(link) + 1) <= bytes.size

  bytes.store_le64(offset + head_size + target_size * Int(link), u64(target))
}
