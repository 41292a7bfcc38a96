// Proposes a layout. A mistake here can cost requests, but can't get past the audit.

import ./examples { Example }
import ./file { File }
import ./groups
import ./layout { Layout, Page }
import ./paging { Paging }
import ./requests { Window }
import ./traffic { Traffic }

pub data Limits {
  window: Window,
  allowance: Size,   // the most bytes that copies may add
  copy_limit: Size,  // the size of the largest record that may be copied
}

pub fn plan(source: File, examples: [Example], limits: Limits) -> Layout {
  read = Traffic(source, examples)
  window = limits.window
  grouped = groups.split(read, read.dominator_tree(), window - file.header_size, window)
  paged = Paging(read, grouped.map(group => Page { originals: group })).merged(read, window, window)
  Layout(source, paged.ordered(read)
    .map(page => Page { originals: page.originals.map(node => read.ids[node]) }))
}
