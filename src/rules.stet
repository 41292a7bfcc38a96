// What a rearranged file owes to the old one. This is for claims alone, and shares no rule with the
// planner or the audit. `origins` has the id of an old record for each record of the new file.

import ./file { Id }
import ./lookup
import ./record

part proofs/rules

pub spec fn is_rearrangement(
  before: [u8],
  after: [u8],
  origins: [Id],
  allowance: Size,
  copy_limit: Size,
) -> Bool {
  records_match(before, after, origins) and keeps_records(before, origins, allowance, copy_limit)
}

// Every new record is an old one, and the root is the old root.
pub spec fn records_match(before: [u8], after: [u8], origins: [Id]) -> Bool {
  origins.size == file.offsets(after).size
    and stands_for(before, after, origins, file.root_offset(before), file.root_offset(after))
    and every id in 0..origins.size { matches_origin(before, after, origins, id) }
}

// It has its origin's mark, names and value, and its links lead where its origin's did.
pub spec fn matches_origin(before: [u8], after: [u8], origins: [Id], id: Int) -> Bool {
  origin = origins.get(id) else return false
  original = file.record_by_id(before, origin) else return false
  written = file.record_by_id(after, id) else return false
  written.is_writable == original.is_writable
    and written.link_count == original.link_count
    and written.name_ends == original.name_ends
    and written.names == original.names
    and written.value == original.value
    and every link in 0..original.link_count {
      stands_for(before, after, origins, original.target(link), written.target(link))
    }
}

// Whether the record at the new offset has its origin at the old one.
spec fn stands_for(
  before: [u8],
  after: [u8],
  origins: [Id],
  old_offset: Size?,
  new_offset: Size?,
) -> Bool {
  old_offset is not none and new_offset is not none and any id, origin in origins {
    file.offsets(before).get(origin) == old_offset and file.offsets(after).get(id) == new_offset
  }
}

// No record is lost, even an unreachable one, and the copies' own sizes fit in the allowance.
pub spec fn keeps_records(before: [u8], origins: [Id], allowance: Size, copy_limit: Size) -> Bool {
  count = file.offsets(before).size
  every id in 0..count { is_kept(before, origins, id, copy_limit) }
    and range_list(0, count).sum(id => copied_bytes(before, origins, id)) <= allowance
}

// An old record appears once, or more than once if it's small and read-only.
pub spec fn is_kept(before: [u8], origins: [Id], id: Int, copy_limit: Size) -> Bool {
  original = file.record_by_id(before, id) else return false
  instances(origins, id) == 1
    or (instances(origins, id) > 1 and not original.is_writable and original.size <= copy_limit)
}

pub spec fn copied_bytes(before: [u8], origins: [Id], id: Int) -> Int {
  original = file.record_by_id(before, id) else return 0
  (instances(origins, id) - 1) * original.size
}

pub spec fn instances(origins: [Id], id: Int) -> Int { origins.count(origin => origin == id) }

// The rest are the same rules as a reader would meet them, with no mention of origins.

// If two routes met at a record that's writable or large, they still meet, at one with the same
// mark.
pub spec fn stays_single(
  before: [u8],
  after: [u8],
  first: [List<u8>],
  second: [List<u8>],
  copy_limit: Size,
) -> Bool {
  offset = lookup.place(before, first) else return true
  met = record.at(before, offset) else return true
  if lookup.place(before, second) != offset { return true }
  if not met.is_writable and met.size <= copy_limit { return true }
  new_offset = lookup.place(after, first) else return false
  kept = record.at(after, new_offset) else return false
  lookup.place(after, second) == new_offset and kept.is_writable == met.is_writable
}

// Routes that led to different records still do, even if those hold the same value.
pub spec fn stays_apart(before: [u8], after: [u8], first: [List<u8>], second: [List<u8>]) -> Bool {
  lookup.place(before, first) == lookup.place(before, second)
    or lookup.place(after, first) != lookup.place(after, second)
}

// Whether a route ends at a writable record, or none if it finds nothing.
pub spec fn mark_at(bytes: [u8], route: [List<u8>]) -> Bool? {
  (try record.at(bytes, try lookup.place(bytes, route))).is_writable
}
