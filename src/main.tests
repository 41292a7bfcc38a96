// What the tests in src/scenes/ share. They run the real main on a simulated machine.
import server/scenarios { CommandResult, read_file_bytes, run_command, write_file }
import ./samples { Node }

pub const records = """
  \{"id": "root", "links": \{"sea ice": "ice", "log": "log"}}
  \{"id": "log", "text": "all well", "writable": true}
  \{"id": "ice", "text": "2 m"}
  """

// Starts with a listing, the file that it packs to, a file that's neither, and two examples.
pub fn with_tool(scene: fn()) {
  packed = listing.pack(records) catch e { panic("{e}") }
  files = [
    ("records", records.bytes),
    ("file", packed[..]),
    ("notes", "not a listing".bytes),
    ("wanted", "/sea%20ice\n/sea%20ice /nothing\n".bytes),
  ]
  scenarios.run(main, autostart: false, files: files, scene)
}

// Also packs these lines as "old".
pub fn with_listing(lines: Str, scene: fn()) {
  with_tool(() => {
    write_file("listing", lines)
    expect run_command("pack listing -o old") == CommandResult {}
    scene()
  })
}

// Packs "old", whose readers need several requests each with a window of 100 bytes.
pub fn with_loops(scene: fn()) {
  (short, long) = (".".repeat(60), ".".repeat(300))
  lines = """
    \{"id": "root", "links": \{"a": "A", "c": "C", "d": "D"}, "text": "{short}"}
    \{"id": "A", "links": \{"a": "E", "d": "E"}, "text": "{long}"}
    \{"id": "D", "links": \{"d": "E"}, "text": "0123456789"}
    \{"id": "E"}
    \{"id": "C", "links": \{"a": "root", "b": "root", "d": "root"}}
    """
  with_listing(lines, scene)
}

// Packs "old", in which the header and the records of /halley/status have 120 bytes, far apart.
pub fn with_status(scene: fn()) {
  padding = ".".repeat(400)
  lines = """
    \{"id": "root", "links": \{"halley": "h", "sea ice": "s"}}
    \{"id": "pad1", "text": "{padding}"}
    \{"id": "h", "links": \{"status": "st"}}
    \{"id": "pad2", "text": "{padding}"}
    \{"id": "st", "text": "up", "writable": true}
    \{"id": "pad3", "text": "{padding}"}
    \{"id": "s", "text": "2 m"}
    """
  with_listing(lines, () => {
    write_file("log", "/sea%20ice\n")
    write_file("none", "# no log yet\n")
    write_file("check", "/halley/status\n")
    scene()
  })
}

// Packs "old", in which two stations share a read-only record of 19 bytes and a writable one. All
// ten links of /ring lead back to it.
pub fn with_stations(scene: fn()) {
  (short, long) = (".".repeat(100), ".".repeat(130))
  ring = List.filled_by(10, digit => "\"{digit}\": \"ring\"").join(", ")
  lines = """
    \{"id": "root", "links": \{"halley": "h", "rothera": "r", "ring": "ring"}, "text": "{long}"}
    \{"id": "h", "links": \{"units": "u", "status": "st"}, "text": "{short}"}
    \{"id": "r", "links": \{"units": "u", "status": "st"}, "text": "{short}"}
    \{"id": "ring", "links": \{{ring}}}
    \{"id": "u", "base64": "a2Vsdmlu"}
    \{"id": "st", "text": "up", "writable": true}
    """
  with_listing(lines, () => {
    write_file("units", "/halley/units\n/rothera/units\n")
    write_file("status", "/halley/status\n/rothera/status\n")
    scene()
  })
}

// Two branches, which can't share a window of 3,000 bytes, lead to one record of this size, and the
// root leaves no room for it. Returns how many bytes `arrange` adds to that file.
pub fn growth(shared_size: Size, options: Str) -> Int {
  branch = Node { links: [3], padding: 1600 }
  bytes = samples.pack([
    Node { links: [1, 2], padding: 2900 },
    branch,
    branch,
    Node { padding: shared_size - 15 },
  ])

  write_file("shared", bytes)
  write_file("both", "/0/0\n/1/0\n")
  expect run_command("arrange shared both -o new --window 3000 {options}").exit_code == 0
  (read_file_bytes("new") else panic("arrange wrote nothing")).size - bytes.size
}

pub fn refusal(exit_code: u8, message: Str) -> CommandResult {
  CommandResult { exit_code, stderr: "slowlink: {message}\n" }
}

pub const missing_note = "slowlink: note: there's nothing at 1 path in the examples\n"
pub const no_copies = "Copies: 0, using 0 of the 0 bytes allowed.\n"
pub const no_better = "No better arrangement was found, so the new file is the same as the old.\n"

// The table that a report begins with. Each row is given as its figures before and after: "4 2".
pub fn report_table(requests: Str, mean: Str, slowest: Str, size: Str) -> Text {
  """
    {table_row("", "before after")}
    {table_row("requests", requests)}
    {table_row("per example", mean)}
    {table_row("slowest example", slowest)}
    {table_row("bytes in the file", size)}


    """
}

fn table_row(label: Str, figures: Str) -> Text {
  (before, some(after)) = figures.cut(' ') else panic("a row has two figures")
  label.pad_end(17) + before.pad_start(8) + after.pad_start(7)
}
