// Why a reader can't tell a rearrangement from the old file.
part of rules

pub proof fn looks_the_same(
  before: [u8],
  after: [u8],
  origins: [Id],
  allowance: Size,
  copy_limit: Size,
) {
  require is_rearrangement(before, after, origins, allowance, copy_limit)
  claim every route: lookup.Route {
    lookup.value_at(after, route) == lookup.value_at(before, route)
  } by {
    routes_end_alike(before, after, origins, route)
  }

  claim every route: lookup.Route { mark_at(after, route) == mark_at(before, route) }

  claim every first: lookup.Route {
    every second: lookup.Route { stays_apart(before, after, first, second) }
  }

  claim every first: lookup.Route {
    every second: lookup.Route { stays_single(before, after, first, second, copy_limit) }
  } by {
    routes_still_meet(before, after, origins, first, second, copy_limit)
  }
}

// A route finds nothing in either file, or else it finds records that stand for each other.
proof fn routes_end_alike(before: [u8], after: [u8], origins: [Id], route: [List<u8>]) {
  require records_match(before, after, origins)
  claim (lookup.place(before, route) is none and lookup.place(after, route) is none)
    or stands_for(before, after, origins, lookup.place(before, route), lookup.place(after, route))

  if route.size > 0 {
    routes_end_alike(before, after, origins, route[..route.size - 1])
  }
}

proof fn routes_still_meet(
  before: [u8],
  after: [u8],
  origins: [Id],
  first: [List<u8>],
  second: [List<u8>],
  copy_limit: Size,
) {
  require records_match(before, after, origins)
  require every id in 0..file.offsets(before).size { is_kept(before, origins, id, copy_limit) }
  claim stays_single(before, after, first, second, copy_limit)

  routes_end_alike(before, after, origins, first)
  routes_end_alike(before, after, origins, second)
}

// A file is a rearrangement of itself.
pub proof fn unchanged_is_allowed(source: file.File, allowance: Size, copy_limit: Size) {
  claim any origins: List<Id> {
    is_rearrangement(source.bytes, source.bytes, origins, allowance, copy_limit)
  }

  same = own_ids(file.offsets(source.bytes).size)
  prove records_match(source.bytes, source.bytes, same)
  prove keeps_records(source.bytes, same, allowance, copy_limit)
  prove is_rearrangement(source.bytes, source.bytes, same, allowance, copy_limit)
}

spec fn own_ids(count: Size) -> [Id] {
  claim result.size == count and every id, origin in result { origin == id }
  claim every id in 0..count { instances(result, id) == 1 }

  if count == 0 { [] } else { own_ids(count - 1) + [count - 1] }
}
