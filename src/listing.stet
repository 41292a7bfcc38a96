// Makes a file from a listing, which has one line of JSON for each record, in the file's order.

import codec
import json { Json }
import ./file
import ./plain_text
import ./record

const root_id = "root"

data Entry is Json {
  id: Text,
  text: Text? = none,
  base64: Text? = none,
  writable: Bool = false,
  links: Map<Text, Text> = Map(),  // from a link's name to the id of its target
}

// Each case but the last starts with a line number.
pub type Mistake =
  | bad_json(Size, Text)
  | bad_value(Size)
  | empty_name(Size)
  | too_large(Size)
  | repeated_id(Size, Text)
  | unknown_id(Size, Text)
  | no_root

pub Mistake is Shown {
  fn text(self) -> Text {
    match self {
      :bad_json(line, reason) => "line {line}: {reason}"
      :bad_value(line) => "line {line}: a value has to be either text or valid base64"
      :empty_name(line) => "line {line}: a link's name can't be empty"
      :too_large(line) => "line {line}: a value, or a record's link names, must be under 4 GiB"
      :repeated_id(line, id) => "line {line}: the id {json.quote(id)} is already taken"
      :unknown_id(line, id) => "line {line}: no record has the id {json.quote(id)}"
      :no_root => "no record has the id \"{root_id}\""
    }
  }
}

// A link that's been written without its target, which may be on a later line.
data OpenLink { line: Size, offset: Size, link: u32, target_id: Text }

pub fn pack(listing: [u8]) -> List<u8> fails Mistake {
  var bytes = List.filled(file.header_size, u8(0))
  var offsets = Map<Text, Size>(), open_links = List<OpenLink>()
  for index, source in plain_text.json_lines(listing) {
    if source.trim().is_empty() { continue }
    line = index + 1
    offset = bytes.size
    entry = json.decode_strict<Entry>(source) catch e { fail :bad_json(line, "{e}") }
    if offsets.has(entry.id) { fail :repeated_id(line, entry.id) }
    if entry.links.has("") { fail :empty_name(line) }
    offsets[entry.id] = offset

    named = entry.links.entry_list().sorted_by(link => link.key[..])
    links = named.map(link => record.Link { name: link.key.bytes, target: 0 })
    value = entry.value() else fail :bad_value(line)
    record.write(edit bytes, entry.writable, links, value) catch _ { fail :too_large(line) }
    for number, link in named {
      open_links.push(OpenLink { line, offset, link: u32(number), target_id: link.value })
    }
  }

  for open in open_links {
    target = offsets.get(open.target_id) else fail :unknown_id(open.line, open.target_id)
    record.set_target(edit bytes, open.offset, open.link, target)
  }

  header = file.header(bytes.size, offsets.get(root_id) else fail :no_root)
  bytes[..file.header_size].copy_from(header)
  bytes
}

fn Entry.value(self) -> List<u8>? {
  encoded = @base64 else return copy (@text else "").bytes
  if @text is none { codec.from_base64(encoded) } else { none }
}
