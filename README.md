# slowlink

slowlink is a command for people who read small parts of a large remote file over a slow link, such as
a satellite's. The file is made of records that link to each other, and each link that a reader follows
can cost it another request. You give slowlink the file and examples of what readers look up. It writes
a new file with the same values, in which records that are needed in succession are side by side, and
it compares the requests before and after. If you give it an allowance of bytes, it also copies small
read-only records to where they're needed.

## Arranging a file

From the project's top folder, build the program. Then make up a weather archive with two samples of
its readers, which needs Python 3.9, and pack the archive into slowlink's format:

    stet release -o out/slowlink
    PATH=$PWD/out:$PATH
    mkdir -p tmp/demo && cd tmp/demo
    python3 ../../demo/weather.py
    slowlink pack weather.jsonl -o weather.slk

Arrange it for the readers in examples.txt, and let copies add up to 256 KiB:

    slowlink arrange weather.slk examples.txt -o arranged.slk --allowance 256K

That saves arranged.slk, and prints this report:

                           before       after
    requests               28,025      13,439
    per example              5.61        2.69
    slowest example             9           4
    bytes in the file  34,622,354  34,863,437

    Examples: 4,953 faster, 0 slower, 47 the same.
    Copies: 794, using 241,083 of the 262,144 bytes allowed.

You can look up a value with `get`, and use `count` to see how readers fare who weren't among the
examples:

    slowlink get arranged.slk /aws1/2026/365    # mean -30.1 C
    slowlink count weather.slk others.txt       # 27,806 requests for 5,000 examples
    slowlink count arranged.slk others.txt      # 18,635 requests for 5,000 examples

## Planning for readers who aren't in the log

A short log names few records. Arranged for just the first 20 examples, the file still costs the
others 27,648 requests. Patterns say what shape their lookups have. The demo's patterns.txt holds these
lines, and has the last three five times, to give recent days more weight:

    # Every day
    /{station}/{year}/{day}/readings /{station}/{year}/{day}/calibration/units
    /date/{year}/{day}/{station}/calibration
    /{station}/{year}/{day}/status
    # The last 66 days, five more times
    /{station}/2026/{day:300-365}/readings /{station}/2026/{day}/calibration/units
    /date/2026/{day:300-365}/{station}/calibration
    /{station}/2026/{day:300-365}/status

Arrange for those too, and use `expand` to see which readers they stand for:

    head -n 20 examples.txt > few.txt
    slowlink arrange weather.slk few.txt --patterns patterns.txt -o shaped.slk --allowance 256K
    slowlink count shaped.slk others.txt        # 16,423 requests for 5,000 examples
    slowlink expand weather.slk patterns.txt > readers.txt
    slowlink count shaped.slk readers.txt       # 164,859 requests for 51,300 examples

The report's table and its "Examples" line still cover the examples alone, and it gains this line:

    Patterns: 51,300 readers, 221,064 requests before and 164,859 after, 299 slower.

## Answering an urgent lookup in one request

One lookup may be rare, and still be what someone waits on. Name it, and it takes a single request:

    slowlink arrange weather.slk examples.txt --urgent /aws12/2026/365/status -o urgent.slk --allowance 256K

The examples then need 13,497 requests, which is 58 more than without it. The urgent reader counts
only in a line of its own:

    Urgent: 3 requests before and 1 after.

If the header and the path's records exceed the window, or no plan for it is found that may be saved,
you get the file that you would without `--urgent`, and a note on standard error. The exit code is
still 0. A path that's malformed or finds nothing is refused.

## Which file is saved

The examples' total of requests and that of the patterns' readers are judged apart. A new arrangement
is saved only if neither total rises above the old file's, and either one of them falls or the urgent
lookup comes down to one request. Otherwise the output has the same bytes as the old file.

If the plan for all the readers would raise a total, more plans are tried that give its readers more
weight. So there's no need to repeat a short log to keep it from being crowded out.

An allowance never gives a worse file than none. Files rank by whether the urgent lookup takes one
request, then by the two totals added, and then by size. To be sure of that, a run with patterns or
an urgent path is also planned without its allowance, and the better file is saved. NOTES.md has each
step of the choice.

## Options and exit codes

Besides `-o FILE`, which names its output, `arrange` takes these options.

| Option | Default | Meaning |
|-|-|-|
| `--patterns PATTERNS` | none | Other readers to plan for. The examples or the patterns may be empty. |
| `--urgent PATH` | none | One path, written as for `get`, to answer in a single request |
| `--window SIZE` | 16K | How many bytes a reader asks for at once. `count` takes it too. |
| `--allowance SIZE` | 0 | How many bytes copies may add to the file |
| `--copy-limit SIZE` | 1K | The size of the largest record that may be copied |

A second `--patterns` or `--urgent` is refused. For any other option, the last one counts. K, M and G
are powers of 1,024. The exit code is 1 if `get` finds nothing, 2 for a bad option or input, and 3 if
the output can't be written.

## Time and memory

Both files are held in memory. On four cores, a 1 GB file with a million examples took 18 s and 2.7
GB. One of 11 million tiny records took about the same. An urgent path and an allowance together
take more plans, so the 1 GB file then took 55 s and 5 GB.

The patterns' readers are held too. Near the limit of 100,000,000 names, the demo with 4.8 million
readers and 96 million names took 64 s and 7.6 GB to arrange with an allowance, and 15 s and 5.2 GB
to expand. With mostly one name to a path, arranging took 11.3 GB. Those names are short, and **the
limit doesn't count their bytes,** so names of 200 bytes take 2.7 GB for every 10 million. If the first
plan would raise a total, up to 26 more are tried, and the demo then took 4 minutes with no allowance.

## The inputs and the file format

**Examples** have one reader on each line: the paths that it looks up, with spaces between them.
Repeat a line to give it more weight. A path names the links to follow from the root, with `%20` for
a space, `%2F` for a slash and `%25` for a percent sign. A word that starts with `#` begins a comment.

    /aws1/2026/365/readings /aws1/2026/365/calibration/units

**Patterns** are written like examples, but a whole name may be a blank: a word of ASCII letters in
braces. It stands for the name of any link there, and for the same name throughout its line. Its first
use may have a range, as in `{day:336-365}`, of two numbers with up to 18 digits. It then takes only
names that are all digits, with a value in that range, ends included, so `007` counts as 7. Any other
brace in a path is refused, so write `%7B` and `%7D` for real ones.

A line stands for one reader for each way to fill its blanks so that all of its paths find something.
If there's none, standard error gets a note. Readers come line by line, and blanks are filled from
left to right, each trying names in ascending order of their bytes. Patterns that need more than
5,000,000 names to be tried in all are refused. So are those whose readers would have more than
100,000,000 names in all, counting each name of each path of each reader, and a bare `/` as one.
`expand` prints the readers as examples, with each byte of a name but ASCII letters, digits and
`-._~` written as `%` and two hex digits.

**A listing,** for `pack`, has a line of JSON for each record, in the file's order. One has the id
`root`. A value is `text` or `base64`, and only `id` is required. Links may be shared or form cycles.

    {"id": "root", "links": {"ice": "a", "status": "b"}}
    {"id": "a", "text": "2 m"}
    {"id": "b", "base64": "AAE=", "writable": true}

**A file** is a header and then records, with no gaps. Numbers are little-endian.

| Part | Bytes | Holds |
|-|-|-|
| header | 8, 8, 8 | `SLOWLNK1`, the file's size, and the root record's offset |
| a record's head | 1, 4, 4, 4 | `R` or `W` (writable), the number of links, their names' total size, and the value's size |
| its targets | 8 a link | the offset of the record that the link leads to |
| its names' ends | 4 a link | counted from the start of the names |
| its names | | none empty or repeated, in ascending order of their bytes |
| its value | | any bytes |

**A reader** needs the header, and then the head and the rest of each record on its path. When it
lacks a byte that it needs, it makes one request, from that byte on: for a window of bytes, or for
the rest of the record if that's more. It keeps what it has fetched until its line ends.

## What's proved, and what's only tested

**Checked on every run.** The planner and the writer aren't proved. `arrange` checks their work,
and saves either a file that passes or the old bytes. It's proved that, either way:

- The new file is well formed.
- Every path, among the examples or not, gives the same value from both files, or nothing from both.
  A writable record stays writable, and a read-only one stays read-only.
- Paths that led to different records still do, even if those hold the same value.
- Paths that met at a writable record, or at one over the copy limit, still meet at a single record.
- Every old record is in the new file, even an unreachable one. The only additions are copies of
  read-only records within the copy limit.
- The copies' sizes add up to no more than the allowance, and the file has grown by no more.
- The examples' total of requests hasn't risen, and nor has that of the patterns' readers.
- The file only changes if one of those totals falls, or the urgent lookup comes down to one request.
- An urgent lookup that took one request still does.
- If the urgent lookup is left at more than one request, you get the file that you would without
  `--urgent`, and a note goes to standard error before it's saved. The lookup may be slower than it was.
- The file doesn't rank below the one that you'd get with no allowance, if the patterns stand for any
  readers, or that file answers an urgent lookup in one request. For other runs, that's only tested.

A plan that loses or alters a record, or breaks the rules on copies, would be a bug, and stops the
program with nothing written. That this doesn't happen is only tested.

These rules don't promise a gain. A better order can be missed, and so can a single request for an
urgent path that fits in the window. This much is proved: if planning for the
examples alone would lower one total and raise neither, you don't get the old bytes back, unless
that's to keep an urgent lookup at one request.

**Proved of the code itself.** These hold for every input:

- A file is accepted if it follows the format above, and refused if it doesn't. No bytes can crash
  that check, short of running out of memory.
- In such a file, a lookup finds the record that its path leads to. `get` prints no value but one that
  was found that way.
- `arrange` and `count` count each reader's requests as the reader above would make them. That goes
  for examples, patterns' readers and the urgent lookup. The totals and other numbers that they print
  from those counts are only tested.
- A line of patterns gives one reader for each way to fill its blanks so that all its paths find
  something, in order, and no other, unless it's refused for passing a limit. `arrange` and
  `expand` both use those readers. That `count` reads them back from `expand`'s text is only tested.
- `arrange`, `count` and `expand` use the files, the urgent path and the sizes that you gave them.
- `arrange` saves before it prints its report.
- No file is written but the output of `arrange` or `pack`, and only after a check that it isn't one of
  the inputs. Another program could still swap the files between the check and the save.

**Where the proofs stop.** They begin once the command line, paths, examples and patterns have been
read from text. That reading is only tested. They also trust the code that picks out the root's offset
and a record's fields (`root_offset`, `at`, `target` and `name_at`), and the plain definitions in
src/file.stet, src/record.stet, src/lookup.stet, src/reading.stet, src/filling.stet, src/rules.stet
and src/ranking.stet. To check those, the program is tested against bytes and counts worked by hand, a
separate reader in Python, and a slow model of which file is saved.

**Only tested.** Tests alone check that the plans are good and the same each time, which of the plans
that pass is chosen, that a crash leaves the old output or the new, and that nothing printed ends up in
the output. The same goes for how `pack` reads a listing and what it writes, the exit codes, the text
of reports, messages and `expand`'s lines, the two limits on patterns, and the options' defaults.

## How the code is laid out

src/main.stet has the five commands, and src/command/ has their options, inputs, output and errors.
src/patterns.stet reads the patterns, and src/expansion.stet finds the readers that they stand for.
The file, all of its readers and the limits then make up a job, in src/job.stet.

src/arrange.stet has the main claims. src/choice.stet decides which plans to try and which file to
save, and src/arranged.stet ranks those files. For each plan, src/planner.stet runs these steps for a
few group sizes, and keeps the best result.

1. src/traffic.stet follows the readers, and finds which records must be read before which.
2. src/groups.stet cuts that tree into groups that each fit in one request. An urgent path's records
   all go in the first.
3. src/paging.stet merges and orders the groups by what readers fetch in succession.
4. src/copies.stet spends the allowance where it saves the most requests for each byte.

src/layout.stet writes the result, and src/audit.stet checks it without trusting any of them.
src/proofs/ has the lemmas.

Each module's tests are beside it, and src/model.tests is their model of which file is saved. The tests
in src/scenes/ run whole commands on a simulated machine, and the scripts in test/ run the built
program. `stet prove --thorough` checks the proofs, and `stet test --thorough --scripts` runs all of
those tests. slow/names.sh takes about a minute and 8 GB, so it's run by hand.
