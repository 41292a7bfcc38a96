# Notes

## Open questions
- **Should the limit on the patterns' readers count their names' bytes too?** It counts names alone, as
  the ticket says. Each reader holds its own names, so 100,000,000 of 200 bytes would take some 27 GB.

## Rules that must always hold
1. Every lookup returns exactly the same value from the new file, whether or not it was among the
   examples. One that found nothing still finds nothing.
2. The examples, taken together, never need more round trips than they did before. Nor do the
   patterns' readers, taken together. Neither total rises, however much the other would gain, or the
   urgent lookup, even if its path fits in the window.
3. The copies never add up to more than the allowance, and the file never grows by more.
4. A writable record is never duplicated, so a change to it is seen by every path that leads to it.
   No two records become one, and none becomes writable or stops being so.
5. Only small records are duplicated, and no record is lost.
6. A damaged input is refused, and a run that fails never leaves half an output or harms an input.
   The patterns are an input too, so a file that `--patterns` names is never overwritten.
7. `expand` prints exactly the readers that the patterns stand for, and `count` on them gives the two
   totals on the report's "Patterns" line.
8. The urgent lookup takes one request in the saved file, or else standard error says that it doesn't.
   A path that `--urgent` names is never ignored.
9. The "Urgent" line's two numbers are what `count` gives for that path, on the old file and the new.
10. The file saved with an allowance never ranks below the one that the same run saves without. Files
    rank by whether the urgent lookup takes one request, then by fewer requests, with the two totals
    added, and then by fewer bytes. This outranks the rules below on which file is saved.

Rules 1 to 6 and 10 hold with patterns or without, and with an urgent path or without.

## Other rules
- Only the program's own format is read, and requests are counted for README.md's reader alone.
- The allowance is measured against the file that's given. Copies from an earlier run are ordinary
  records to a later one, so always rearrange the original.
- The file is read once, at the start. A later change to a writable record is missing from the new
  file, with no warning, so writers have to stop until the new file is in use.
- There's no limit on how much slower a single reader may get. The report counts those that do.
- A new output gets the usual permissions, whatever the input's are. One that's replaced keeps its own.
- A lookup that's unlike any of the examples or patterns may get slower.
- A new arrangement is saved only if neither total rises, and one falls or the urgent lookup comes
  down to one request. "No better arrangement" appears just when the file is unchanged.
- The usual file, which is saved without `--urgent`, is from the plan that weighs all the readers alike,
  if that passes the test. Otherwise it's the highest ranked that passes, of the plan for the examples
  alone and the weighted plans, and the earliest on a tie. If none does, it's the old bytes.
- A weighted plan counts the examples, or the patterns' readers, 4, 16, 64 and so on up to 16,777,216
  times. If the first plan raised just one total, only its readers are weighted.
- With `--urgent`, the usual file is saved if it answers the path in one request. Otherwise the choice is
  made again among plans that begin with the path's records. After the plan for the examples alone,
  one more is then tried, with all the other records in their old order.
- If none passes and the path took one request already, the old bytes are saved, even if the usual file
  would have helped the others. Otherwise the usual file is, in which the path may be slower than it was.
- Only those plans are tried, so the old bytes may be kept, or the urgent lookup left at more than one
  request, though some other order would pass.
- The urgent reader counts only in the report's "Urgent" line. A record that its path passes twice
  needs room in the window once.
- In the first plan, a pattern's reader weighs as much as an example, and a repeated line counts again.
- `--patterns` always brings the report's "Patterns" line, even if they stand for no readers.
- A blank's word is case-sensitive. A range on a later use of it is refused, even the same range.
- Toward the 5,000,000 names, a word's first use tries every link of the record that it has reached,
  even those outside its range. Written-out names and a word's later uses count for nothing. A line is
  worked from left to right, so a path that finds nothing only spares the blanks that come after it.
- Patterns that pass both that limit and the one of 100,000,000 are refused for whichever they pass
  first, as their readers are found in order.
- Braces in a comment are ignored. All the patterns are checked for mistakes before any is expanded.
- The plan isn't always the best possible. It may find no gain for a chain that's read from both ends.
- Records that none of the plan's readers read go at the end of the file, in their old order.
- Offsets change, so a reader mustn't carry cached bytes or offsets from the old file to the new.
- An allowance may go unused, and can be worse than a smaller one, though never than none. If the files
  with it and without rank the same, the one with it is saved.
- An original is kept even if all its links now lead to copies, so some of the allowance may be wasted.
- The same inputs always give the same file.
- An example's path that finds nothing counts as far as it gets, and standard error says how many
  there were.
- Lines of examples, patterns and listings end with LF or CR LF, and a byte-order mark at the start
  is ignored. A lone CR ends a line of examples or patterns too, but in a listing it's a space.
- Empty names in a path are skipped, so `/a//b/` is `/a/b`.
- `get` prints a value's exact bytes, with no newline added.
- An output that is one of the inputs is refused. Any other existing file is replaced.
- `arrange` also refuses an output that its standard output or standard error leads to, as in
  `-o /dev/stdout | gzip`, since the report would spoil the file. `pack` prints nothing, and allows it.
- A run that's interrupted while it saves may leave a hidden, partial `.NAME.….saving~` beside the
  output. The next save to that output removes it.
- The report is printed after the file is saved, so losing the report doesn't lose the file.
