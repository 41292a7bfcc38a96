// Checks a new file against the old one. It trusts neither the planner nor the writer, and passing
// it is proved to mean that the rules in src/rules.stet hold.

import ./file { File, Id }
import ./record { Record }
import ./rules

// What may be duplicated. The planner asks this too, so the claims have their own wording of it.
pub fn may_copy(original: Record, copy_limit: Size) -> Bool {
  not original.is_writable and original.size <= copy_limit
}

// `origins` says which old record each new one stands for.
pub fn is_faithful(
  before: File,
  after: File,
  origins: [Id],
  allowance: Size,
  copy_limit: Size,
) -> Bool {
  claim if result {
    rules.is_rearrangement(before.bytes, after.bytes, origins, allowance, copy_limit)
  }

  links_match(before, after, origins) and copies_are_allowed(before, origins, allowance, copy_limit)
}

fn links_match(before: File, after: File, origins: [Id]) -> Bool {
  claim if result { rules.records_match(before.bytes, after.bytes, origins) }

  origins.size == after.count()
    and origins[after.root] == before.root
    and every id, origin in origins {
      origin < before.count() and record_matches(before, after, origins, id)
    }
}

// Whether a record differs from its origin only in its links, and those lead to matching records.
fn record_matches(before: File, after: File, origins: [Id], id: Id) -> Bool {
  require origins.size == after.count(), id < origins.size, origins[id] < before.count()
  claim if result { rules.matches_origin(before.bytes, after.bytes, origins, id) }

  (written, original) = (after.record(id), before.record(origins[id]))
  (targets, old_targets) = (after.links(id), before.links(origins[id]))
  written.is_writable == original.is_writable
    and written.link_count == original.link_count
    and written.name_ends == original.name_ends
    and written.names == original.names
    and written.value == original.value
    and every link in 0..original.link_count { origins[targets[link]] == old_targets[link] }
}

// Each old record has to be there, and its other instances are copies.
fn copies_are_allowed(before: File, origins: [Id], allowance: Size, copy_limit: Size) -> Bool {
  claim if result {
    rules.keeps_records(before.bytes, origins, allowance, copy_limit)
  }

  var instances = List<Size>.filled(before.count(), 0)
  for done, origin in origins {
    invariant every id, count in instances { count == rules.instances(origins[..done], id) }

    instances[origin] += 1
  }

  var copied = 0
  for id, count in instances {
    invariant copied
      == range_list(0, id).sum(each => rules.copied_bytes(before.bytes, origins, each))

    // Each earlier record is there, and was only copied if it may be.
    invariant every earlier in 0..id { rules.is_kept(before.bytes, origins, earlier, copy_limit) }

    original = before.record(id)
    if count == 0 or (count > 1 and not may_copy(original, copy_limit)) { return false }
    copied += (count - 1) * original.size
  }

  copied <= allowance
}
