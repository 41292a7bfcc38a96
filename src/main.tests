// These tests run the real main on a simulated machine.
import file_details
import server/scenarios {
  CommandResult, check_all_or_nothing, check_concurrent, main_host, read_file, read_file_bytes,
  run_command, write_file,
}
import ./samples { Node }
import ./record

const records = """
  \{"id": "root", "links": \{"sea ice": "ice", "log": "log"}}
  \{"id": "log", "text": "all well", "writable": true}
  \{"id": "ice", "text": "2 m"}
  """

fn with_tool(scene: fn()) {
  packed = listing.pack(records) catch e { panic("{e}") }
  files = [
    ("records", records.bytes),
    ("file", packed[..]),
    ("notes", "not a listing".bytes),
    ("wanted", "/sea%20ice\n/sea%20ice /nothing\n".bytes),
  ]
  scenarios.run(main, autostart: false, files: files, scene)
}

// Also packs these lines as "old".
fn with_listing(lines: Str, scene: fn()) {
  with_tool(() => {
    write_file("listing", lines)
    expect run_command("pack listing -o old") == CommandResult {}
    scene()
  })
}

// The table that a report begins with. Each row is given as its figures before and after: "4 2".
fn report_table(requests: Str, mean: Str, slowest: Str, size: Str) -> Text {
  """
    {table_row("", "before after")}
    {table_row("requests", requests)}
    {table_row("per example", mean)}
    {table_row("slowest example", slowest)}
    {table_row("bytes in the file", size)}


    """
}

fn table_row(label: Str, figures: Str) -> Text {
  (before, some(after)) = figures.cut(' ') else panic("a row has two figures")
  label.pad_end(17) + before.pad_start(8) + after.pad_start(7)
}

const missing_note = "slowlink: note: there's nothing at 1 path in the examples\n"

fn refusal(exit_code: u8, message: Str) -> CommandResult {
  CommandResult { exit_code, stderr: "slowlink: {message}\n" }
}

test "pack writes the file" with scenarios {
  with_tool(() => {
    expect run_command("pack records -o new") == CommandResult {}
    expect read_file_bytes("new") == listing.pack(records)
  })
}

test "pack says why it can't, and writes nothing" with scenarios {
  with_tool(() => {
    expect run_command("pack x -o new") == refusal(2, "x: no such file or folder")
    expect run_command("pack notes -o new").stderr.starts_with("slowlink: notes: line 1: ")
    expect run_command("pack records -o ./records")
      == refusal(2, "records: the output would replace this input")
    expect run_command("pack records -o x/new").exit_code == 3
    expect read_file_bytes("new") is none and read_file_bytes("records") == copy records.bytes
  })
}

test "whatever fails, pack leaves the old output or the new" with scenarios {
  with_tool(() => check_all_or_nothing("pack records -o notes"))
}

test "get prints a value exactly, or says why it can't" with scenarios {
  with_tool(() => {
    expect run_command("get file /sea%20ice") == CommandResult { stdout: "2 m" }
    expect run_command("get file '/sea ice/'") == CommandResult { stdout: "2 m" }
    expect run_command("get file /") == CommandResult {}
    expect run_command("get file /log/x") == refusal(1, "there's nothing at /log/x")
    expect run_command("get file log") == refusal(2, lookup.path_rule)
    expect run_command("get notes /") == refusal(2, "notes: it isn't a file of linked records")
  })
}

test "count adds up the examples' requests" with scenarios {
  with_tool(() => {
    expect run_command("count file wanted")
      == CommandResult { stdout: "2 requests for 2 examples\n", stderr: missing_note }
    expect run_command("count file wanted --window 0.09K").stdout == "4 requests for 2 examples\n"
    expect run_command("count file notes") == refusal(2, "notes: line 1: {lookup.path_rule}")
    expect run_command("count file wanted --window 0")
      == refusal(2, "--window has to be at least 1")
    expect run_command("count file wanted --window wide")
      == refusal(2, "--window has to be a size, such as 4096, 64K or 2M")
  })
}

test "arrange writes a file with the same values, and compares the requests" with scenarios {
  with_tool(() => {
    report = """
                         before  after
      requests                4      2
      per example          2.00   1.00
      slowest example         2      1
      bytes in the file     108    108

      Examples: 2 faster, 0 slower, 0 the same.
      Copies: 0, using 0 of the 1,024 bytes allowed.

      """
    expect run_command("arrange file wanted -o new --window 92 --allowance 1K")
      == CommandResult { stdout: report, stderr: missing_note }
    expect run_command("count new wanted --window 92").stdout == "2 requests for 2 examples\n"
    expect run_command("get new /sea%20ice").stdout == "2 m"
    expect run_command("get new /log").stdout == "all well"
  })
}

// Two branches, which can't share a window of 3,000 bytes, lead to one record of this size, and the
// root leaves no room for it. Returns how many bytes `arrange` adds to that file.
fn growth(shared_size: Size, options: Str) -> Int {
  branch = Node { links: [3], padding: 1600 }
  bytes = samples.pack([
    Node { links: [1, 2], padding: 2900 },
    branch,
    branch,
    Node { padding: shared_size - 15 },
  ])

  write_file("shared", bytes)
  write_file("both", "/0/0\n/1/0\n")
  expect run_command("arrange shared both -o new --window 3000 {options}").exit_code == 0
  (read_file_bytes("new") else panic("arrange wrote nothing")).size - bytes.size
}

test "a copy has to fit in --allowance, which is 0 unless it's given" with scenarios {
  with_tool(() => {
    expect growth(200, "--allowance 200") == 200
    expect growth(200, "--allowance 199") == 0
    expect growth(200, "") == 0
    expect growth(200, "--copy-limit 1M") == 0
  })
}

test "a copy has to fit in --copy-limit, which is 1K unless it's given" with scenarios {
  with_tool(() => {
    expect growth(200, "--allowance 1M --copy-limit 200") == 200
    expect growth(200, "--allowance 1M --copy-limit 199") == 0
    expect growth(200, "--allowance 1M --copy-limit 0") == 0
    expect growth(1024, "--allowance 1M") == 1024
    expect growth(1025, "--allowance 1M") == 0
    expect growth(1025, "--allowance 1M --copy-limit 1025") == 1025
  })
}

test "the report accounts for a copy" with scenarios {
  with_tool(() => {
    expect growth(200, "--allowance 300") == 200

    // The shared record already came with the second branch, and its copy comes with the first.
    report =
      report_table(requests: "5 4", mean: "2.50 2.00", slowest: "3 2", size: "6,421 6,621") + """
        Examples: 1 faster, 0 slower, 1 the same.
        Copies: 1, using 200 of the 300 bytes allowed.

        """
    expect run_command("arrange shared both -o new --window 3000 --allowance 300").stdout == report
  })
}

test "--window is 16K unless it's given" with scenarios {
  with_tool(() => {
    (size, count) = each((16_384, 1), (16_385, 2))
    write_file("one", samples.pack([Node { padding: size - 24 - 15 }]))
    write_file("root", "/")
    expect run_command("count one root").stdout == "{count.with_noun("request")} for 1 example\n"
    report = run_command("arrange one root -o new").stdout
    expect report.lines()[1].words().list() == ["requests", "{count}", "{count}"]
  })
}

test "the largest sizes are accepted, and anything more is refused" with scenarios {
  with_tool(() => {
    option = each("--window", "--allowance", "--copy-limit")
    expect run_command("arrange file wanted -o new {option} {(1 << 56) + 1}")
      == refusal(2, "{option} has to be a size, such as 4096, 64K or 2M")
    expect read_file_bytes("new") is none
    expect run_command("arrange file wanted -o new {option} {1 << 56}").exit_code == 0
  })
}

test "arrange says so when it can't do better" with scenarios {
  with_tool(() => {
    expect run_command("arrange file wanted -o new").stdout.ends_with("the same as the old.\n")
    expect read_file_bytes("new") == read_file_bytes("file")
  })
}

test "arrange says why it can't, and writes nothing" with scenarios {
  with_tool(() => {
    expect run_command("arrange notes wanted -o new")
      == refusal(2, "notes: it isn't a file of linked records")
    expect run_command("arrange file notes -o new")
      == refusal(2, "notes: line 1: {lookup.path_rule}")
    expect run_command("arrange file wanted -o new --allowance=-1")
      == refusal(2, "--allowance has to be a size, such as 4096, 64K or 2M")
    expect read_file_bytes("new") is none

    input = each("file", "wanted")
    expect run_command("arrange file wanted -o {input}")
      == refusal(2, "{input}: the output would replace this input")
  })
}

test "a damaged file is refused by each command that reads one" with scenarios {
  with_tool(() => {
    var bytes = read_file_bytes("file") else panic("with_tool writes it")
    bytes[24 + record.head_size] += 1
    write_file("file", bytes)
    reason = "the record at byte 24 has a link that doesn't lead to a record"
    command =
      each("arrange file wanted -o new", "count file wanted", "get file /", "expand file wanted")
    expect run_command(command) == refusal(2, "file: {reason}")
    expect read_file_bytes("new") is none
  })
}

test "whatever fails, arrange leaves the old output or the new" with scenarios {
  with_tool(() => check_all_or_nothing("arrange file wanted -o notes --window 92"))
}

table Concurrent | arguments: Str {
  arrange        | "arrange file wanted -o notes --window 92"
  pack           | "pack records -o notes"
  count          | "count notes wanted --window 92"
}

test "two commands at once act as if one ran after the other" (
  first: Concurrent,
  second: Concurrent,
) with scenarios {
  with_tool(() => check_concurrent(first.arguments, second.arguments))
}

// Names that can be neither read nor written, once `with_obstacles` has set them up.
table Obstacle | path: Text {
  denied       | "theirs/new"
  looping_link | "loop"
  long_name    | "x".repeat(300)
  folder       | "theirs"
  below_file   | "notes/new"
  no_folder    | "x/new"
}

fn with_obstacles(scene: fn()) {
  with_tool(() => {
    write_file("theirs/new", "old")
    file_details.make_symlink("loop", "loop")
    main_host().edit_disk(disk => { disk.denied = ["theirs/new"] })
    scene()
  })
}

test "whatever is wrong with a name, the code is 2 for an input and 3 for the output"
    with scenarios {
  with_obstacles(() => {
    bad = each(Obstacle.all).path
    (arguments, code) = each(
      ("pack {bad} -o notes", 2),
      ("arrange {bad} wanted -o notes", 2),
      ("arrange file {bad} -o notes", 2),
      ("arrange file wanted --patterns {bad} -o notes", 2),
      ("expand {bad} wanted", 2),
      ("expand file {bad}", 2),
      ("pack records -o {bad}", 3),
      ("arrange file wanted -o {bad}", 3),
    )
    ended = run_command(arguments)
    expect ended.exit_code == code and ended.stderr.contains("slowlink: {bad}: ")
  })
}

// The choices that an editor makes as it saves, none of which show on the screen.
data Editor { adds_mark: Bool, uses_crlf: Bool, ends_last_line: Bool }

fn Editor.saved(self, text: Str) -> Text {
  start = if @adds_mark { "\u{feff}" } else { "" }
  whole = if @ends_last_line { "{start}{text}\n" } else { "{start}{text}" }
  if @uses_crlf { whole.replace("\n", "\r\n") } else { whole }
}

test "examples and listings mean the same, however an editor saves them" with scenarios {
  with_tool(() => {
    editor = Editor {
      adds_mark: each(false, true),
      uses_crlf: each(false, true),
      ends_last_line: each(false, true),
    }

    write_file("saved", editor.saved(each("", "\n", "# a comment\n") + "/log\n/sea%20ice"))
    expect run_command("count file saved")
      == CommandResult { stdout: "2 requests for 2 examples\n" }

    write_file("saved", editor.saved(each("", "\n") + records))
    expect run_command("pack saved -o new") == CommandResult {}
    expect read_file_bytes("new") == read_file_bytes("file")
  })
}

// Packs "old", a file of two places and their days, with padding between its records.
fn with_places(scene: fn()) {
  padding = ".".repeat(400)
  lines = """
    \{"id": "root", "links": \{"halley": "h", "sea ice": "s"}}
    \{"id": "h", "links": \{"9": "h9", "10": "h10", "status": "st"}}
    \{"id": "h9", "text": "-31"}
    \{"id": "pad1", "text": "{padding}"}
    \{"id": "s", "links": \{"010": "s10", "9": "s9", "\{x}": "s9"}}
    \{"id": "pad2", "text": "{padding}"}
    \{"id": "h10", "text": "-28"}
    \{"id": "st", "text": "up", "writable": true}
    \{"id": "pad3", "text": "{padding}"}
    \{"id": "s9", "text": "2 m"}
    \{"id": "s10", "text": "3 m"}
    """
  with_listing(lines, scene)
}

test "expand prints the readers, and notes a line that stands for none" with scenarios {
  with_places(() => {
    write_file(
      "kinds",
      """
        # every day of every place
        /\{place}/\{day:9-10}
        /\{place}/\{day} /halley/\{day}
        /\{place}/11
        //sea%20ice/%7bx%7d/ /
        """,
    )
    readers = """
      /halley/10
      /halley/9
      /sea%20ice/010
      /sea%20ice/9
      /halley/10 /halley/10
      /halley/9 /halley/9
      /halley/status /halley/status
      /sea%20ice/9 /halley/9
      /sea%20ice/%7Bx%7D /

      """
    note = "slowlink: note: line 4 of the patterns stands for no readers\n"
    expect run_command("expand old kinds") == CommandResult { stdout: readers, stderr: note }

    write_file("kinds", "")
    expect run_command("expand old kinds") == CommandResult {}
  })
}

test "expand prints no readers if a line has a mistake" with scenarios {
  with_places(() => {
    write_file("bad", "/\{place}/9\n/halley/day\{n}\n")
    expect run_command("expand old bad")
      == refusal(2, "bad: line 2: {patterns.Problem.bad_blank.message}")
  })
}

test "arrange plans for the patterns' readers, and count agrees with its report" with scenarios {
  with_places(() => {
    write_file("log", "/halley/status\n")
    write_file("days", "/\{place}/\{day:1-31}\n")
    report =
      report_table(requests: "2 1", mean: "2.00 1.00", slowest: "2 1", size: "1,506 1,506") + """
        Examples: 1 faster, 0 slower, 0 the same.
        Patterns: 4 readers, 9 requests before and 4 after, 0 slower.
        Copies: 0, using 0 of the 0 bytes allowed.

        """
    expect run_command("arrange old log --patterns days -o new --window 400")
      == CommandResult { stdout: report }

    write_file("others", run_command("expand old days").stdout)
    expect read_file("others") == "/halley/10\n/halley/9\n/sea%20ice/010\n/sea%20ice/9\n"
    expect run_command("count old others --window 400").stdout == "9 requests for 4 examples\n"
    expect run_command("count new others --window 400").stdout == "4 requests for 4 examples\n"
  })
}

test "the examples may be empty" with scenarios {
  with_places(() => {
    write_file("none", "# no log yet\n")
    write_file("days", "/\{place}/\{day:1-31}\n")
    report = report_table(requests: "0 0", mean: "- -", slowest: "- -", size: "1,506 1,506") + """
      Examples: 0 faster, 0 slower, 0 the same.
      Patterns: 4 readers, 9 requests before and 4 after, 0 slower.
      Copies: 0, using 0 of the 0 bytes allowed.

      """
    expect run_command("arrange old none --patterns days -o new --window 400")
      == CommandResult { stdout: report }
  })
}

test "patterns that stand for nobody only add their line to the report" with scenarios {
  with_places(() => {
    note = "slowlink: note: line 1 of the patterns stands for no readers\n"
    (lines, stderr) = each(("", ""), ("/\{place}/11", note))
    write_file("log", "/halley/status\n")
    write_file("nobody", lines)
    plain = run_command("arrange old log -o plain --window 400").stdout
    added = "Patterns: 0 readers, 0 requests before and 0 after, 0 slower.\n"
    expect run_command("arrange old log --patterns nobody -o new --window 400")
      == CommandResult { stdout: plain.replace("Copies: ", "{added}Copies: "), stderr }
    expect read_file_bytes("new") == read_file_bytes("plain")
  })
}

test "the patterns' readers can't gain at the examples' cost" with scenarios {
  with_places(() => {
    write_file("one", "/halley\n")
    write_file("ice", "/sea%20ice\n".repeat(3))
    report =
      report_table(requests: "1 1", mean: "1.00 1.00", slowest: "1 1", size: "1,506 1,506") + """
        Examples: 0 faster, 0 slower, 1 the same.
        Patterns: 3 readers, 6 requests before and 6 after, 0 slower.
        No better arrangement was found, so the new file is the same as the old.

        """
    expect run_command("arrange old one --patterns ice -o new --window 132")
      == CommandResult { stdout: report }
    expect read_file_bytes("new") == read_file_bytes("old")
  })
}

test "arrange neither replaces its patterns nor saves if they have a mistake" with scenarios {
  with_tool(() => {
    write_file("days", "/log\nlog")
    expect run_command("arrange file wanted --patterns days -o ./days")
      == refusal(2, "days: the output would replace this input")
    expect run_command("arrange file wanted --patterns days -o new") == CommandResult {
      exit_code: 2,
      stderr: "{missing_note}slowlink: days: line 2: {lookup.path_rule}\n",
    }

    expect read_file("days") == "/log\nlog" and read_file_bytes("new") is none
  })
}

// Packs "old", in which the header and the records of /halley/status have 120 bytes, far apart.
fn with_status(scene: fn()) {
  padding = ".".repeat(400)
  lines = """
    \{"id": "root", "links": \{"halley": "h", "sea ice": "s"}}
    \{"id": "pad1", "text": "{padding}"}
    \{"id": "h", "links": \{"status": "st"}}
    \{"id": "pad2", "text": "{padding}"}
    \{"id": "st", "text": "up", "writable": true}
    \{"id": "pad3", "text": "{padding}"}
    \{"id": "s", "text": "2 m"}
    """
  with_listing(lines, () => {
    write_file("log", "/sea%20ice\n")
    write_file("none", "# no log yet\n")
    write_file("check", "/halley/status\n")
    scene()
  })
}

// How a report on that file begins, with no examples.
const empty_report =
  report_table(requests: "0 0", mean: "- -", slowest: "- -", size: "1,375 1,375") + """
    Examples: 0 faster, 0 slower, 0 the same.

    """

const no_copies = "Copies: 0, using 0 of the 0 bytes allowed.\n"
const no_better = "No better arrangement was found, so the new file is the same as the old.\n"
const urgent_note = "slowlink: note: the urgent lookup takes more than one request"

test "an urgent path comes down to one request, and is then left alone" with scenarios {
  with_status(() => {
    report =
      report_table(requests: "2 1", mean: "2.00 1.00", slowest: "2 1", size: "1,375 1,375") + """
        Examples: 1 faster, 0 slower, 0 the same.
        Urgent: 3 requests before and 1 after.

        """
    expect run_command("arrange old log --urgent /halley/status -o new --window 200")
      == CommandResult { stdout: report + no_copies }
    expect run_command("count old check --window 200").stdout == "3 requests for 1 example\n"
    expect run_command("count new check --window 200").stdout == "1 request for 1 example\n"

    second_report =
      report_table(requests: "1 1", mean: "1.00 1.00", slowest: "1 1", size: "1,375 1,375") + """
        Examples: 0 faster, 0 slower, 1 the same.
        Urgent: 1 request before and 1 after.

        """
    expect run_command("arrange new log --urgent /halley/status -o again --window 200")
      == CommandResult { stdout: second_report + no_better }
    expect read_file_bytes("again") == read_file_bytes("new")
  })
}

test "an urgent path may fill the window, but one byte more brings a note" with scenarios {
  with_status(() => {
    expect run_command("arrange old none --urgent /halley/status -o exact --window 120")
      == CommandResult {
        stdout: "{empty_report}Urgent: 3 requests before and 1 after.\n{no_copies}",
      }

    expect run_command("arrange old none --urgent /halley/status -o short --window 119")
      == CommandResult {
        stdout: "{empty_report}Urgent: 3 requests before and 3 after.\n{no_better}",
        stderr: "{urgent_note}: it needs 120 bytes, and the window is 119\n",
      }

    expect read_file_bytes("short") == read_file_bytes("old")
  })
}

test "an urgent path that doesn't fit gets the usual file, and is counted on that" with scenarios {
  with_status(() => {
    write_file("log", "/halley\n")
    plain = run_command("arrange old log -o plain --window 119").stdout
    added = "Urgent: 3 requests before and 2 after.\n"
    expect run_command("arrange old log --urgent /halley/status -o new --window 119")
      == CommandResult {
        stdout: plain.replace("Copies: ", "{added}Copies: "),
        stderr: "{urgent_note}: it needs 120 bytes, and the window is 119\n",
      }

    expect read_file_bytes("new") == read_file_bytes("plain")
    expect run_command("count new check --window 119").stdout == "2 requests for 1 example\n"
  })
}

test "an urgent path can't gain at the examples' cost, and a note says so" with scenarios {
  with_status(() => {
    expect run_command("arrange old log -o tuned --window 120").exit_code == 0
    ended = run_command("arrange tuned log --urgent /halley/status -o new --window 120")
    reason = "each plan for it would raise the examples' or the patterns' total"
    expect ended.exit_code == 0 and ended.stderr == "{urgent_note}: {reason}\n"
    expect ended.stdout.ends_with("Urgent: 3 requests before and 3 after.\n{no_better}")
    expect read_file_bytes("new") == read_file_bytes("tuned")
  })
}

test "the urgent line follows the patterns', and its path is written as for get" with scenarios {
  with_status(() => {
    write_file("places", "/\{place}/status\n")
    path = each("/sea%20ice", "'//sea ice/'")
    lines = """
      Patterns: 1 reader, 3 requests before and 1 after, 0 slower.
      Urgent: 2 requests before and 1 after.

      """
    expect run_command("arrange old none --patterns places --urgent {path} -o shaped --window 200")
      == CommandResult { stdout: "{empty_report}{lines}{no_copies}" }
  })
}

test "an urgent path that's malformed or finds nothing is refused" with scenarios {
  with_status(() => {
    (path, reason) = each(
      ("/halley/wind", "there's nothing at /halley/wind"),
      ("halley/status", lookup.path_rule),
      ("/halley%2", lookup.path_rule),
      ("''", lookup.path_rule),
    )
    expect run_command("arrange old log --urgent {path} -o missing")
      == refusal(2, "--urgent: {reason}")
    expect read_file_bytes("missing") is none
  })
}

test "a second --patterns or --urgent is refused, even with the same value" with scenarios {
  with_status(() => {
    write_file("a", "/halley\n")
    write_file("b", "/\{x}\n")
    (option, rest) = each(
      ("--patterns", "a --patterns b -o a"),
      ("--patterns", "b -o new --patterns=b"),
      ("--urgent", "/nothing --urgent /halley/status -o new"),
      ("--urgent", "/halley -o new --urgent=/halley"),
    )
    expect run_command("arrange old log {option} {rest}")
      == refusal(2, "{option}: it can only be given once (see --help)")
    expect read_file("a") == "/halley\n" and read_file_bytes("new") is none
  })
}

test "for the other options, the last counts" with scenarios {
  with_tool(() => {
    expect growth(200, "--allowance 0 --allowance 1K --copy-limit 0 --copy-limit 1K") == 200
    expect growth(200, "--allowance 1K --window 1M") == 0
    expect run_command("arrange file wanted -o first -o last").exit_code == 0
    expect read_file_bytes("first") is none and read_file_bytes("last") is not none
  })
}

test "the help doesn't offer to repeat them" with scenarios {
  with_tool(() => {
    ended = run_command("arrange --help")
    expect ended.exit_code == 0 and ended.stderr == "" and not ended.stdout.contains("repeat")
    expect ended.stdout.contains("  --patterns PATTERNS  patterns of other readers to plan for\n")
  })
}

// Packs "old", whose readers need several requests each with a window of 100 bytes.
fn with_loops(scene: fn()) {
  (short, long) = (".".repeat(60), ".".repeat(300))
  lines = """
    \{"id": "root", "links": \{"a": "A", "c": "C", "d": "D"}, "text": "{short}"}
    \{"id": "A", "links": \{"a": "E", "d": "E"}, "text": "{long}"}
    \{"id": "D", "links": \{"d": "E"}, "text": "0123456789"}
    \{"id": "E"}
    \{"id": "C", "links": \{"a": "root", "b": "root", "d": "root"}}
    """
  with_listing(lines, scene)
}

test "a lone CR ends a line of examples or patterns, and its comment" with scenarios {
  with_loops(() => {
    write_file("cr", "# Monday\r/d/d\r/a/a # late\r\n/c\r")
    expect run_command("count old cr --window 4K --window 100")
      == CommandResult { stdout: "10 requests for 3 examples\n" }

    write_file("shapes", "# two lines\r/a/\{x}\r/c/\{x} /\{x}\r")
    expect run_command("expand old shapes")
      == CommandResult { stdout: "/a/a\n/a/d\n/c/a /a\n/c/d /d\n" }
  })
}

test "any mix of line ends gives the readers, notes and line numbers that LF does" with scenarios {
  with_tool(() => {
    // An empty line is left out of the mix, since its LF would join a CR before it.
    var mixed = ""
    lines = ["# first", "/log # second", " ", each("/nothing", "bad")]
    for line in lines { mixed.add(line + each("\n", "\r\n", "\r")) }
    command = each("count file saved", "expand file saved")

    write_file("saved", lines.join("\n"))
    expected = run_command(command)
    write_file("saved", mixed)
    expect run_command(command) == expected
  })
}

test "an allowance doesn't cost the patterns a request" with scenarios {
  with_loops(() => {
    write_file("log", "/d/d\n")
    write_file("a", "/a/a /c/a/c\n/a /a/d\n")
    report = report_table(requests: "3 2", mean: "3.00 2.00", slowest: "3 2", size: "576 576") + """
      Examples: 1 faster, 0 slower, 0 the same.
      Patterns: 2 readers, 8 requests before and 7 after, 0 slower.
      Copies: 0, using 0 of the 1,024 bytes allowed.

      """
    expect run_command("arrange old log --patterns a -o new --window 100 --allowance 1K")
      == CommandResult { stdout: report }
  })
}

test "an allowance doesn't cost the examples a request, with an urgent path" with scenarios {
  (short, long) = (".".repeat(30), ".".repeat(60))
  lines = """
    \{"id": "root", "links": \{"a": "A", "b": "D", "c": "H"}}
    \{"id": "A", "links": \{"c": "D"}}
    \{"id": "D", "links": \{"a": "G", "b": "E", "c": "F"}, "text": "{short}"}
    \{"id": "E", "text": "{short}"}
    \{"id": "F", "links": \{"a": "G"}}
    \{"id": "G", "text": "{long}"}
    \{"id": "H"}
    """
  with_listing(lines, () => {
    write_file("log", "/b/c/a\n/b/c/a\n/a/c/a /c\n")
    report = report_table(requests: "6 4", mean: "2.00 1.33", slowest: "2 2", size: "339 339") + """
      Examples: 2 faster, 0 slower, 1 the same.
      Urgent: 2 requests before and 1 after.
      Copies: 0, using 0 of the 1,024 bytes allowed.

      """
    expect run_command("arrange old log --urgent /a/c/a -o new --window 290 --allowance 1K")
      == CommandResult { stdout: report }
  })
}
