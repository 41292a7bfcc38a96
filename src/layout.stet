// Where each record goes in the new file, and how that file is written.

import ./file { File, Id }
import ./record

// Records that go side by side, so that one request can fetch them. A link from a page leads to
// that page's own copy of its target if there is one, and otherwise to the original.
pub data Page { originals: List<Id>, copies: List<Id> = [] }

pub data Place { page: Size, offset: Size }

pub type Layout {
  pages: List<Page>,
  originals: List<Place>,         // by record
  copies: Map<(Size, Id), Size>,  // from a page and a record to the copy's offset
  pub readonly size: Size,
}

// Records whose originals are on none of the pages go last, in their old order.
pub fn Layout.new(source: File, take pages: List<Page>) -> Layout {
  var is_placed = List.filled(source.count(), false)
  for page in pages {
    for id in page.originals { is_placed[id] = true }
  }

  var rest = List<Id>()
  for id in 0..source.count() {
    if not is_placed[id] { rest.push(id) }
  }

  pages.push(Page { originals: rest })

  var originals = List.filled(source.count(), Place { page: 0, offset: 0 })
  var copies = Map<(Size, Id), Size>(), offset: Size = file.header_size
  for number, page in pages {
    for id in page.originals {
      originals[id] = Place { page: number, offset }
      offset += source.size_of(id)
    }

    for id in page.copies {
      copies[(number, id)] = offset
      offset += source.size_of(id)
    }
  }

  Layout { pages, originals, copies, size: offset }
}

pub fn Layout.original(self, id: Id) -> Place { @originals[id] }

// Where a link to this record leads, from a record on this page.
pub fn Layout.target(self, page: Size, id: Id) -> Place {
  Place { page, offset: @copies.get((page, id)) else return @originals[id] }
}

// `origins` has the old record that each new one came from.
pub data Written { bytes: List<u8>, origins: List<Id> }

pub fn Layout.write(self, source: File) -> Written {
  var bytes = file.header(@size, @originals[source.root].offset), origins = List<Id>()
  bytes.reserve(@size - bytes.size)
  origins.reserve(source.count() + @copies.size)
  for number, page in @pages {
    for id in page.originals + page.copies {
      offset = bytes.size
      old_offset = source.offset(id)
      origins.push(id)
      bytes.extend(source.bytes[old_offset..old_offset + source.size_of(id)])
      for link, target in source.links(id) {
        record.set_target(edit bytes, offset, u32(link), @target(number, target).offset)
      }
    }
  }

  Written { bytes, origins }
}
