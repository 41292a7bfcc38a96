# Notes

## Open questions
SPEC.md is a brief, so these were decided here. Each is the owner's to change.

- **Which file format?** None is named, so the program has its own (README.md). It can't rearrange
  HDF5, NetCDF or any other existing format.
- **How do readers fetch?** One request at a time, with read-ahead, and with a cache that lasts for
  one example. A reader that fetches aligned blocks, or several ranges at once, would see other
  counts.
- **What is the allowance measured against?** The file that's given. Copies from an earlier run are
  ordinary records to a later one, so always rearrange the original.
- **May a file be written to while it's rearranged?** It's read once, at the start. A later change to
  a writable record is missing from the new file, with no warning, so stop writers until the new file
  is in use. A last look before saving would catch most such changes, but only a lock that writers
  share would catch them all.
- **How much slower may one reader get?** There's no limit, since only the total is promised. A rare
  reader who goes against the others can go from 14 requests to 350. The report counts such examples.
  A limit for each example would cost some of the total gain.
- **Should the new file be as private as the old?** A new output gets the usual permissions, even if
  only its owner could read the input. One that's replaced keeps its own. It could take the input's.

## Rules that must always hold
1. Every lookup returns exactly the same value from the new file, whether or not it was among the
   examples. One that found nothing still finds nothing.
2. The examples, taken together, never need more round trips than they did before.
3. The copies never add up to more than the allowance, and the file never grows by more.
4. A writable record is never duplicated, so a change to it is seen by every path that leads to it.
   No two records become one, and none becomes writable or stops being so.
5. Only small records are duplicated, and no record is lost.
6. A damaged input is refused, and a run that fails never leaves half an output or harms an input.

## Other rules
- A lookup that's unlike any of the examples may get slower.
- The plan isn't always the best possible. It may find no gain for a chain that's read from both ends.
- Records that no example reads go at the end of the file, in their old order.
- Offsets change, so a reader mustn't carry cached bytes or offsets from the old file to the new.
- A larger allowance may go unused, and is never worse than no allowance. It can be worse than a
  smaller one.
- An original is kept even if all its links now lead to copies, so some of the allowance may be wasted.
- The same inputs always give the same file.
- An example's path that finds nothing counts as far as it gets, and standard error says how many
  there were.
- Lines of examples and listings end with LF or CR LF, and a byte-order mark at the start is ignored.
  A lone CR doesn't end a line, so examples that only have those count as one reader.
- Empty names in a path are skipped, so `/a//b/` is `/a/b`.
- `get` prints a value's exact bytes, with no newline added.
- An output that is one of the inputs is refused. Any other existing file is replaced.
- `arrange` also refuses an output that its standard output or standard error leads to, as in
  `-o /dev/stdout | gzip`, since the report would spoil the file. `pack` prints nothing, and allows it.
- A run that's interrupted while it saves may leave a hidden, partial `.NAME.….saving~` beside the
  output. The next save to that output removes it.
- The report is printed after the file is saved, so losing the report doesn't lose the file.
