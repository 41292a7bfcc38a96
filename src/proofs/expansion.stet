// Why the search meets each way to fill a line once, and in order.
part of expansion

// Where the last of the paths ends, or none if any of them finds nothing.
spec fn position(bytes: [u8], names: [List<u8>]) -> Size? {
  claim if file.is_well_formed(bytes) and result is not none { file.starts_a_record(bytes, result) }

  name = names.last() else return file.root_offset(bytes)
  offset = try position(bytes, names[..names.size - 1])
  if name.is_empty() { file.root_offset(bytes) } else { lookup.step(bytes, offset, name) }
}

// Which of a step's choices this name is.
spec fn rank(bytes: [u8], step: Step, offset: Size, name: [u8]) -> Int? {
  if step is not :blank(_) { return 0 }
  Int(try (try record.at(bytes, offset)).link_named(name))
}

spec fn choice_count(bytes: [u8], step: Step, offset: Size) -> Int {
  if step is not :blank(_) { return 1 }
  found = record.at(bytes, offset) else return 0
  found.link_count
}

// Whether this is the level's next choice of name.
spec fn is_choice(bytes: [u8], step: Step, earlier: [List<u8>], level: Level, name: [u8]) -> Bool {
  rank(bytes, step, level.offset, name) == level.chosen
    and if step is :blank(_) { not name.is_empty() } else { filling.takes(step, earlier, name) }
}

// Each name is taken by its step, is that level's latest choice, and leads to the next level.
spec fn is_trail(bytes: [u8], steps: [Step], names: [List<u8>], levels: [Level]) -> Bool {
  names.size <= steps.size
    and (levels.size == names.size + 1 or (levels.is_empty() and names.is_empty()))
    and every at, level in levels { position(bytes, names[..at]) == level.offset }
    and every at, name in names {
      filling.takes(steps[at], names[..at], name)
        and rank(bytes, steps[at], levels[at].offset, name) == levels[at].chosen - 1
    }
}

// `is_way`, in the search's own terms.
spec fn fits(bytes: [u8], steps: [Step], way: [List<u8>]) -> Bool {
  way.size == steps.size
    and every at, step in steps { filling.takes(step, way[..at], way[at]) }
    and position(bytes, way) is not none
}

// Whether the way starts with the names before this level, and then makes a choice that's left.
spec fn is_left_at(
  bytes: [u8],
  steps: [Step],
  names: [List<u8>],
  level: Level,
  way: [List<u8>],
) -> Bool {
  way.size == steps.size
    and names.size <= way.size
    and way[..names.size] == names
    and (names.size == steps.size
      or (rank(bytes, steps[names.size], level.offset, way[names.size]) is some(number)
        and number >= level.chosen))
}

// Whether the search has yet to pass this way.
spec fn is_ahead(
  bytes: [u8],
  steps: [Step],
  names: [List<u8>],
  levels: [Level],
  way: [List<u8>],
) -> Bool {
  fits(bytes, steps, way) and any at, level in levels {
    at <= names.size and is_left_at(bytes, steps, names[..at], level, way)
  }
}

spec fn Search.has_ahead(self, way: [List<u8>]) -> Bool {
  is_ahead(@bytes, @steps, @names, @levels, way)
}

proof fn starts_are_found(bytes: [u8], names: [List<u8>], count: Int) {
  require 0 <= count <= names.size
  claim if position(bytes, names) is not none { position(bytes, names[..count]) is not none }

  if count < names.size { starts_are_found(bytes, names[..names.size - 1], count) }
}

proof fn one_path(bytes: [u8], names: [List<u8>]) {
  require every name in names { not name.is_empty() }
  claim position(bytes, names) == lookup.place(bytes, names)

  if names.size > 0 { one_path(bytes, names[..names.size - 1]) }
}

proof fn starts_again(bytes: [u8], names: [List<u8>], gap: Int) {
  require 0 <= gap < names.size, names[gap].is_empty()
  claim position(bytes, names)
    == if position(bytes, names[..gap]) is none { none } else { position(bytes, names[gap + 1..]) }

  if gap + 1 < names.size { starts_again(bytes, names[..names.size - 1], gap) }
}

proof fn every_path(bytes: [u8], names: [List<u8>]) {
  decreases names.size
  claim (position(bytes, names) is not none)
    == every path in filling.paths_in(names) { lookup.place(bytes, path) is not none }

  if names.find_where(name => name.is_empty()) is some(gap) {
    one_path(bytes, names[..gap])
    starts_again(bytes, names, gap)
    every_path(bytes, names[gap + 1..])
  }
}

// A record's links are in order of their names, so the choices that are left come later.
proof fn rest_come_later(
  bytes: [u8],
  steps: [Step],
  names: [List<u8>],
  levels: [Level],
  way: [List<u8>],
  at: Int,
) {
  require bytes.size <= Size.max_items(), file.is_well_formed(bytes)
  require is_trail(bytes, steps, names, levels), 0 <= at < names.size
  claim if is_left_at(bytes, steps, names[..at], levels[at], way) {
    filling.comes_before(names, way)
  }

  prove file.is_sound(bytes, levels[at].offset)
}

// With no choices left at the last level, going back passes only the way that's filled, if any.
proof fn goes_back(bytes: [u8], steps: [Step], names: [List<u8>], levels: [Level]) {
  require bytes.size <= Size.max_items(), file.is_well_formed(bytes)
  require is_trail(bytes, steps, names, levels), levels.size > 0
  require names.size == steps.size
    or levels[names.size].chosen
      >= choice_count(bytes, steps[names.size], levels[names.size].offset)

  spec fewer_names = names[..max(names.size - 1, 0)]
  spec fewer_levels = levels[..names.size]
  claim every way: Filling {
    is_ahead(bytes, steps, names, levels, way)
      == (is_ahead(bytes, steps, fewer_names, fewer_levels, way)
        or (names.size == steps.size and way == names))
  }

  claim every way: Filling {
    if is_ahead(bytes, steps, fewer_names, fewer_levels, way) { filling.comes_before(names, way) }
  } by {
    prove every at in 0..names.size {
      if is_left_at(bytes, steps, names[..at], levels[at], way) { filling.comes_before(names, way) }
    } by {
      rest_come_later(bytes, steps, names, levels, way, at)
    }
  }
}

// Making a choice passes no way. Those that made it are left at the next level, if it has one.
proof fn goes_on(
  bytes: [u8],
  steps: [Step],
  names: [List<u8>],
  levels: [Level],
  name: List<u8>,
  new_names: [List<u8>],
  new_levels: [Level],
) {
  require bytes.size <= Size.max_items(), file.is_well_formed(bytes)
  require is_trail(bytes, steps, names, levels), levels.size > 0
  require names.size < steps.size,
    is_choice(bytes, steps[names.size], names, levels[names.size], name)
  require new_levels.size > names.size, new_levels[..names.size] == levels[..names.size]
  require new_levels[names.size].offset == levels[names.size].offset
  require new_levels[names.size].chosen == levels[names.size].chosen + 1
  require if filling.takes(steps[names.size], names, name)
      and position(bytes, names + [name]) is some(offset) {
    new_names == names + [name]
      and new_levels.size == levels.size + 1
      and new_levels[levels.size] == Level { offset }
  } else {
    new_names == names and new_levels.size == levels.size
  }

  claim every way: Filling {
    is_ahead(bytes, steps, new_names, new_levels, way) == is_ahead(bytes, steps, names, levels, way)
  } by {
    if fits(bytes, steps, way) {
      at = names.size
      prove new_names[..at] == names and names[..at] == names
      starts_are_found(bytes, way, at + 1)
      if at + 1 < steps.size { starts_are_found(bytes, way, at + 2) }
      prove is_left_at(bytes, steps, names, levels[at], way)
        == (is_left_at(bytes, steps, names, new_levels[at], way)
          or (new_names.size > at
            and is_left_at(bytes, steps, new_names[..at + 1], new_levels[at + 1], way)))
    }
  }
}
