// A root with links named "a" and "bc", which both lead to a writable record that holds "hi".
fn sample() -> List<u8> {
  var bytes = header(79, 39)
  bytes.extend(['W', 0, 0, 0, 0, 0, 0, 0, 0, 2, 0, 0, 0, 'h', 'i'])
  bytes.extend(['R', 2, 0, 0, 0, 3, 0, 0, 0, 0, 0, 0, 0])
  bytes.extend([24, 0, 0, 0, 0, 0, 0, 0, 24, 0, 0, 0, 0, 0, 0, 0])
  bytes.extend([1, 0, 0, 0, 3, 0, 0, 0, 'a', 'b', 'c'])
  bytes
}

fn damage(bytes: [u8]) -> Damage? {
  _ = parse(bytes) catch e { return e }
  none
}

fn damage_after_setting(position: Int, byte: u8) -> Damage? {
  var bytes = sample()
  bytes[position] = byte
  damage(bytes)
}

test "the format, worked by hand" {
  bytes = sample()
  parsed = parse(bytes)
  expect parsed.count() == 2 and parsed.root == 1
  expect parsed.offset(1) == 39 and parsed.size_of(1) == 40 and parsed.links(1) == [0, 0]
  expect parsed.record(0).is_writable and parsed.record(0).value == "hi".bytes

  root = parsed.record(1)
  expect not root.is_writable and root.value.is_empty()
  expect root.find("a") == 0 and root.find("bc") == 1
  expect root.find(each("", "b", "abc", "z")) is none
}

test "each kind of damage is named" {
  expect damage_after_setting(0, 's') == :wrong_format
  expect damage_after_setting(8, 80) == :wrong_size
  expect damage_after_setting(16, 40) == :bad_root
  expect damage_after_setting(16, 79) == :bad_root
  expect damage_after_setting(23, 255) == :bad_root
  expect damage(header(24, 24)) == :bad_root
  expect damage_after_setting(24, 'X') == :bad_record(24)
  expect damage_after_setting(43, 255) == :bad_record(39)
  expect damage_after_setting(52, 25) == :bad_link(39)
  expect damage_after_setting(59, 255) == :bad_link(39)
  expect damage_after_setting(68, 0) == :bad_names(39)
  expect damage_after_setting(72, 2) == :bad_names(39)
  expect damage_after_setting(76, 'c') == :bad_names(39)
}

test "a file that's cut short anywhere is refused" {
  expect damage(sample()[..each(0..79)]) is some(:wrong_format | :wrong_size)
}

test "whatever byte is changed, the links of an accepted file lead to its records" {
  var bytes = sample()
  bytes[each(0..79)] = each(0, 1, 24, 39, 128, 255)
  parsed = parse(bytes) catch _ { return }
  for id in 0..parsed.count() {
    for link, target in parsed.links(id) {
      expect parsed.record(id).target(u32(link)) == parsed.offset(target)
    }
  }
}
