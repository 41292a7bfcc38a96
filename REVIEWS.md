# Reviews

## 2027-01-07, at c9d2f48

A second look at the same code, where the review below didn't go. One more small bug, against the
same rule. No wrong value, lost data or panic was found.

### Bug: with `--urgent` and no patterns, an allowance can give a worse file than none

NOTES.md says that a larger allowance "is never worse than no allowance". The review below only saw
that broken with patterns, so try a fix on both cases.

    cat > listing <<END
    {"id": "root", "links": {"a": "A", "b": "D", "c": "H"}}
    {"id": "A", "links": {"c": "D"}}
    {"id": "D", "links": {"a": "G", "b": "E", "c": "F"}, "text": "$(printf %30s)"}
    {"id": "E", "text": "$(printf %30s)"}
    {"id": "F", "links": {"a": "G"}}
    {"id": "G", "text": "$(printf %60s)"}
    {"id": "H"}
    END
    printf '/b/c/a\n/b/c/a\n/a/c/a /c\n' > log
    slowlink pack listing -o old
    slowlink arrange old log --urgent /a/c/a -o new --window 290
    slowlink arrange old log --urgent /a/c/a -o new --window 290 --allowance 1K

| | Examples' requests | Urgent requests | Bytes |
|-|-|-|-|
| the old file | 6 | 2 | 339 |
| no allowance | 4 | 1 | 339 |
| `--allowance 1K` | **5** | 1 | **494** |

The last run should need at most 4 requests, since the file before it is within its allowance too. It
saved a larger file that needs 5, and exited with 0. NOTES.md also says that the usual file is saved if
it answers the path in one request, as this one does, so here the two rules can't both hold.

It's rare. Of 120,000 small random jobs, 5 gave a larger file for the same requests, and none gave more
requests. This case came from varying those. It wasn't seen in 779 pairs of runs on the demo.

### For the owner to decide

1. **Patterns within the limit can take far more memory than README.md's 11 GB.** The limit counts the
   names tried, but memory also grows with a line's length. On the 35 MB demo, with 20 examples and
   `--allowance 256K`, this line has 4.8 million readers and took 10.9 GB:

       /{a}/{y}/{d}/readings /{a}/{y}/{d}/calibration/units /{a}/2026/{e}/readings /{a}/2026/{e}/calibration/units

   With `/{a}/{y}/{d}/status /date/{y}/{d}/{a}` and the same two paths for `2026` and `{e}` as well,
   it passed 16 GB after 21 s, with no warning, and I stopped it.
2. **A table that's read by rows and by columns can be arranged much better by giving a wrong window.**
   Take 300 by 300 cells with 30-byte values, a directory for each row and column, and 2,000 readers
   of a random whole row or column. With the default options they go from 307,658 requests to 139,937.
   Arranged with `--window 2K`, the same readers, still fetching 16K, need only 84,009.

### What was tried

- Eleven shapes of file and readers, such as quadtrees, time series, grids, logs, skip lists, random
  links and records larger than the window. Each was shuffled, arranged with three windows and two
  allowances, and compared with its natural, depth-first and first-read orders. Without copies, the
  plan was at worst 31% behind the best of those, and usually level or ahead. No run took over 5 s.
- A record with 2 million links, all read by one reader (25 s), and paths of up to 600,000 names
  through cycles, with windows up to 4M (under 4 s).
- Names with Unicode spaces, NUL, `+`, `#`, `..` and 30 digits, through `pack`, `get`, `count` and
  `expand`. Examples in UTF-16 and Latin-1. Listings with repeated keys, wrong types and bad base64.
- Inputs from pipes, and examples swapped with patterns. Outputs that are a folder, a pipe, a full
  device or a 255-byte name, a save that fails partway, and six runs saving to one name at once.
- The same job on one to four cores, which gave the same bytes.

## 2027-01-07, at b3cd90e

One small bug. No wrong value, wrong count, lost data or panic was found.

### Bug: with patterns, an allowance can give a worse file than none

NOTES.md says that a larger allowance "is never worse than no allowance".

    cat > listing <<END
    {"id": "root", "links": {"a": "A", "c": "C", "d": "D"}, "text": "$(printf %60s)"}
    {"id": "A", "links": {"a": "E", "d": "E"}, "text": "$(printf %300s)"}
    {"id": "D", "links": {"d": "E"}, "text": "0123456789"}
    {"id": "E"}
    {"id": "C", "links": {"a": "root", "b": "root", "d": "root"}}
    END
    echo /d/d > log
    printf '/a/a /c/a/c\n/a /a/d\n' > patterns
    slowlink pack listing -o old
    slowlink arrange old log --patterns patterns -o new --window 100
    slowlink arrange old log --patterns patterns -o new --window 100 --allowance 1K

| | Examples' requests | Patterns' requests | Bytes |
|-|-|-|-|
| the old file | 3 | 8 | 576 |
| no allowance | 2 | 7 | 576 |
| `--allowance 1K` | 2 | **8** | **589** |

The last run should be no worse than the one before it, whose file is within its allowance too. It
saved a larger file that needs more requests, and exited with 0. This happened in 11 of 38,546 small
random jobs with patterns, by 1 to 5 requests. It wasn't seen without patterns, or on the demo.

### For the owner to decide

NOTES.md allows each of these, but they could hurt a user. The first three use the demo's weather.slk
and patterns.txt, with just one line of examples.

1. **An urgent path can be missed when it could be done, even on an original file.** Take the example
   `/aws2/2024/2/calibration /aws2/2024/1`, with `--urgent /aws12/2026/365/status --window 8K
   --allowance 256K`. The path stays at 3 requests, with the note. Repeat the line 5,000 times, and
   the saved file answers it in 1, while both totals fall: the example from 3 to 2, and the patterns
   from 221,560 to 187,773. The ticket only excuses a miss "if it can't be done".
2. **One example can cost the patterns nearly all of their gain,** with no note. With
   `/aws1/2024/1/readings` and the default options, they go from 221,064 requests to 220,582. Repeat
   the line 5,000 times, and they reach 171,790, while the example takes its old 2. With
   `/aws1/2024/1/status /aws2/2024/1/status /aws3/2024/1/status`, no better arrangement is found.
3. **So can `--urgent`,** though the ticket says that the others are still planned for. Take
   `/aws2/2024/2/calibration/units /aws12/2024/1/status`, with `--window 64K --allowance 256K`. The
   patterns go from 219,272 to 134,071, but only to 216,432 with the urgent path above. Repeating the
   line 5,000 times gives 140,071, with 1 request each for the example and the urgent path.
4. **A missed urgent path can get slower,** as it did in 59 of 20,000 small random jobs, such as from
   2 requests to 3. The report shows it, but the note only says "more than one request".
5. **A chain that's read from both ends gains nothing.** 100,000 small records in order, linked both
   ways and read once from each end, stay at 99,838 requests. The same records in a random order need
   only 1,916.
6. **A second `--urgent` or `--patterns` silently replaces the first.** The first path is then not
   checked, and the first patterns aren't protected: `--patterns a --patterns b -o a` overwrites a.
7. **Examples whose lines end with a lone CR** count as one reader, or as none if the first line is a
   comment. There's no note.

### What was tried

- 20,000 random jobs with cycles, shared and writable records, windows from 1 to 600 bytes, patterns
  and urgent paths, against a separate parser and reader in Python. Values, marks, both totals, the
  file's growth, the "Urgent" line, its note and "No better arrangement" were always right.
- README.md's demo, whose numbers hold, and some 1,500 runs on it with other examples and options.
  Arranging an arranged file, which meets the open question in NOTES.md.
- Odd names, sizes, urgent paths, ranges and listings, and `expand` piped into `count`. `pack` names
  two lines for an unknown field, as in "line 3: line 1: Text isn't allowed here". The first is right.
- Files that are cut short, doubled or swapped. Outputs that lead to an input by a link or by standard
  input, closed and full streams, and a kill during a save, which left the old output whole.
- A 1 GB file with a million examples and an urgent path (30 s, 4.3 GB), 4.8 million pattern readers
  (44 s, 5.7 GB), and chains and directories of 100,000 records (under 2 s each).
