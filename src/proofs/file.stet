// Why `parse` builds the right index.
part of file

// What the first pass knows of the records so far. `targets` still holds offsets.
spec fn is_scanned(bytes: [u8], starts: [Size], first_links: [Size], targets: [Size]) -> Bool {
  first_links.size == starts.size
    and first_links.first() == 0
    and first_links.last() == targets.size
    and every id in 0..starts.size - 1 {
      record.at(bytes, starts[id]) is some(found)
        and found.is_well_named()
        and starts[id + 1] == starts[id] + found.size
        and first_links[id + 1] == first_links[id] + found.link_count
        and first_links[id + 1] <= targets.size
        and every link in 0..found.link_count {
          found.target(link) == targets[first_links[id] + link]
        }
    }
}

// Once the offsets in `scanned` have become the ids in `targets`, this record is sound and indexed.
proof fn is_indexed(
  bytes: [u8],
  starts: [Size],
  first_links: [Size],
  scanned: [Size],
  targets: [Id],
  id: Int,
) {
  require starts == offsets(bytes) + [bytes.size], is_scanned(bytes, starts, first_links, scanned)
  require targets.size == scanned.size, 0 <= id < offsets(bytes).size
  require every at in 0..targets.size { offsets(bytes).get(targets[at]) == scanned[at] }
  claim is_sound(bytes, offsets(bytes)[id])
  claim are_links_of(bytes, id, targets[first_links[id]..first_links[id + 1]])

  if record.at(bytes, starts[id]) is some(found) {
    prove every link in 0..found.link_count {
      offsets(bytes).get(targets[first_links[id] + link]) is some(offset)
        and found.target(link) == offset
    }
  }
}
