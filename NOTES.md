# Notes

## Rules that must always hold
1. Every lookup returns exactly the same value from the new file, whether or not it was among the
   examples. One that found nothing still finds nothing.
2. The examples, taken together, never need more round trips than they did before. Nor do the
   patterns' readers, taken together. Neither total rises, however much the other would gain, or the
   urgent lookup, even if its path fits in the window.
3. The copies never add up to more than the allowance, and the file never grows by more.
4. A writable record is never duplicated, so a change to it is seen by every path that leads to it.
   No two records become one, and none becomes writable or stops being so.
5. Only small records are duplicated, and no record is lost.
6. A damaged input is refused, and a run that fails never leaves half an output or harms an input.
   An output that is one of the inputs is refused, and the patterns are an input too.
7. `expand` prints exactly the readers that the patterns stand for, and `count` on them gives the two
   totals on the report's "Patterns" line.
8. The urgent lookup takes one request in the saved file, or else standard error says that it doesn't.
   A path that `--urgent` names is never ignored, and the "Urgent" line's two numbers are what `count`
   gives for it, on the old file and the new.
9. The file saved with an allowance never ranks below the one that the same run saves without. Files
   rank by whether the urgent lookup takes one request, then by fewer requests, with the two totals
   added, and then by fewer bytes.

## Other rules

### Which file is saved
A plan's file *passes* if neither total rises, and one falls or the urgent lookup comes down to one
request. A plan that begins with the urgent path's records also has to answer it in one. The same
inputs always give the same file, by these steps. No other plans are tried.

1. **Plans.** The first plan weighs every example and every one of the patterns' readers alike, and a
   repeated line counts again. If it passes, it's chosen. Otherwise the highest ranked of these that
   passes is chosen, the earliest on a tie, or else the old bytes:
   - the plan for the examples alone;
   - with an urgent path, the plan for that alone, with all the other records in their old order;
   - plans that count the examples, or the patterns' readers, 4, 16, 64 and so on up to 16,777,216
     times. If the first plan raised just one total, only its readers are weighted.
2. **The urgent path.** The usual file, which is saved without `--urgent`, is chosen if it answers the
   path in one request. Otherwise step 1 is taken again, with plans that begin with the path's
   records. If none passes and the path took one request already, the old bytes are chosen, even if
   the usual file would have helped the others. Otherwise the usual file is.
3. **The allowance.** With patterns or an urgent path, the choice is made again with no allowance, and
   that file is saved if it ranks higher, but not on a tie. So an allowance may go unused, and it can
   still be worse than a smaller one.

### The new file
- There's no limit on how much slower a single reader may get, and a lookup that's unlike any of the
  examples or patterns may get slower too. A chain that's read from both ends may gain nothing.
- Records that none of the plan's readers read go at the end of the file, in their old order.
- A record that the urgent path passes twice needs room in the window once.
- An original is kept even if all its links now lead to copies, so some of the allowance may be wasted.
- The allowance is measured against the file that's given. Copies from an earlier run are ordinary
  records to a later one, so always rearrange the original.
- The file is read once, at the start. A later change to a writable record is missing from the new
  file, with no warning, so writers have to stop until the new file is in use.
- Offsets change, so a reader mustn't carry cached bytes or offsets from the old file to the new.

### Inputs
- Lines of examples, patterns and listings end with LF or CR LF, and a byte-order mark at the start
  is ignored. A lone CR ends a line of examples or patterns too, but in a listing it's a space.
- Empty names in a path are skipped, so `/a//b/` is `/a/b`.
- An example's path that finds nothing counts as far as it gets, and standard error says how many
  there were.
- A blank's word is case-sensitive. A range on a later use of it is refused, even the same range.
- Braces in a comment are ignored. All the patterns are checked for mistakes before any is expanded.
- Toward the 5,000,000 names, a word's first use tries every link of the record that it has reached,
  even those outside its range. Written-out names and a word's later uses count for nothing. A line is
  worked from left to right, so a path that finds nothing only spares the blanks that come after it.
  Patterns that pass both this limit and the one of 100,000,000 are refused for whichever they pass
  first, as their readers are found in order.

### Outputs
- The report says "No better arrangement" just when the file is unchanged. `--patterns` always brings
  its "Patterns" line, even if they stand for no readers.
- `get` prints a value's exact bytes, with no newline added.
- An existing output is replaced, and keeps its permissions. A new one gets the usual permissions,
  whatever the input's are.
- `arrange` refuses an output that its standard output or standard error leads to, as in
  `-o /dev/stdout | gzip`, since the report would spoil the file. `pack` prints nothing, and allows it.
- A run that's interrupted while it saves may leave a hidden, partial `.NAME.….saving~` beside the
  output. The next save to that output removes it.
