// `expand`, and `arrange --patterns`.
import server/scenarios { CommandResult, read_file, read_file_bytes, run_command, write_file }
import ../lookup
import ../main {
  missing_note, records, refusal, report_table, with_listing, with_stations, with_tool,
}
import ../patterns

// Packs "old", a file of two places and their days, with padding between its records.
fn with_places(scene: fn()) {
  padding = ".".repeat(400)
  lines = """
    \{"id": "root", "links": \{"halley": "h", "sea ice": "s"}}
    \{"id": "h", "links": \{"9": "h9", "10": "h10", "status": "st"}}
    \{"id": "h9", "text": "-31"}
    \{"id": "pad1", "text": "{padding}"}
    \{"id": "s", "links": \{"010": "s10", "9": "s9", "\{x}": "s9"}}
    \{"id": "pad2", "text": "{padding}"}
    \{"id": "h10", "text": "-28"}
    \{"id": "st", "text": "up", "writable": true}
    \{"id": "pad3", "text": "{padding}"}
    \{"id": "s9", "text": "2 m"}
    \{"id": "s10", "text": "3 m"}
    """
  with_listing(lines, scene)
}

test "expand prints the readers, and notes a line that stands for none" with scenarios {
  with_places(() => {
    write_file(
      "kinds",
      """
        # every day of every place
        /\{place}/\{day:9-10}
        /\{place}/\{day} /halley/\{day}
        /\{place}/11
        //sea%20ice/%7bx%7d/ /
        """,
    )
    readers = """
      /halley/10
      /halley/9
      /sea%20ice/010
      /sea%20ice/9
      /halley/10 /halley/10
      /halley/9 /halley/9
      /halley/status /halley/status
      /sea%20ice/9 /halley/9
      /sea%20ice/%7Bx%7D /

      """
    note = "slowlink: note: line 4 of the patterns stands for no readers\n"
    expect run_command("expand old kinds") == CommandResult { stdout: readers, stderr: note }

    write_file("kinds", "")
    expect run_command("expand old kinds") == CommandResult {}
  })
}

test "expand prints no readers if a line has a mistake" with scenarios {
  with_places(() => {
    write_file("bad", "/\{place}/9\n/halley/day\{n}\n")
    expect run_command("expand old bad")
      == refusal(2, "bad: line 2: {patterns.Problem.bad_blank.message}")
  })
}

test "expand refuses a million readers with 101 names each" with scenarios {
  with_stations(() => {
    write_file("many", "/ ".repeat(94) + `/ring/{a}/{b}/{c}/{d}/{e}/{f}`)
    expect run_command("expand old many")
      == refusal(2, "many: line 1: the readers would have more than 100,000,000 names in all")
  })
}

test "arrange plans for the patterns' readers, and count agrees with its report" with scenarios {
  with_places(() => {
    write_file("log", "/halley/status\n")
    write_file("days", "/\{place}/\{day:1-31}\n")
    report =
      report_table(requests: "2 1", mean: "2.00 1.00", slowest: "2 1", size: "1,506 1,506") + """
        Examples: 1 faster, 0 slower, 0 the same.
        Patterns: 4 readers, 9 requests before and 4 after, 0 slower.
        Copies: 0, using 0 of the 0 bytes allowed.

        """
    expect run_command("arrange old log --patterns days -o new --window 400")
      == CommandResult { stdout: report }

    write_file("others", run_command("expand old days").stdout)
    expect read_file("others") == "/halley/10\n/halley/9\n/sea%20ice/010\n/sea%20ice/9\n"
    expect run_command("count old others --window 400").stdout == "9 requests for 4 examples\n"
    expect run_command("count new others --window 400").stdout == "4 requests for 4 examples\n"
  })
}

test "the examples may be empty" with scenarios {
  with_places(() => {
    write_file("none", "# no log yet\n")
    write_file("days", "/\{place}/\{day:1-31}\n")
    report = report_table(requests: "0 0", mean: "- -", slowest: "- -", size: "1,506 1,506") + """
      Examples: 0 faster, 0 slower, 0 the same.
      Patterns: 4 readers, 9 requests before and 4 after, 0 slower.
      Copies: 0, using 0 of the 0 bytes allowed.

      """
    expect run_command("arrange old none --patterns days -o new --window 400")
      == CommandResult { stdout: report }
  })
}

test "patterns that stand for nobody only add their line to the report" with scenarios {
  with_places(() => {
    note = "slowlink: note: line 1 of the patterns stands for no readers\n"
    (lines, stderr) = each(("", ""), ("/\{place}/11", note))
    write_file("log", "/halley/status\n")
    write_file("nobody", lines)
    plain = run_command("arrange old log -o plain --window 400").stdout
    added = "Patterns: 0 readers, 0 requests before and 0 after, 0 slower.\n"
    expect run_command("arrange old log --patterns nobody -o new --window 400")
      == CommandResult { stdout: plain.replace("Copies: ", "{added}Copies: "), stderr }
    expect read_file_bytes("new") == read_file_bytes("plain")
  })
}

test "the patterns' readers can't gain at the examples' cost" with scenarios {
  with_places(() => {
    write_file("one", "/halley\n")
    write_file("ice", "/sea%20ice\n".repeat(3))
    report =
      report_table(requests: "1 1", mean: "1.00 1.00", slowest: "1 1", size: "1,506 1,506") + """
        Examples: 0 faster, 0 slower, 1 the same.
        Patterns: 3 readers, 6 requests before and 6 after, 0 slower.
        No better arrangement was found, so the new file is the same as the old.

        """
    expect run_command("arrange old one --patterns ice -o new --window 132")
      == CommandResult { stdout: report }
    expect read_file_bytes("new") == read_file_bytes("old")
  })
}

test "arrange neither replaces its patterns nor saves if they have a mistake" with scenarios {
  with_tool(() => {
    write_file("days", "/log\nlog")
    expect run_command("arrange file wanted --patterns days -o ./days")
      == refusal(2, "days: the output would replace this input")
    expect run_command("arrange file wanted --patterns days -o new") == CommandResult {
      exit_code: 2,
      stderr: "{missing_note}slowlink: days: line 2: {lookup.path_rule}\n",
    }

    expect read_file("days") == "/log\nlog" and read_file_bytes("new") is none
  })
}
