// What an allowance is spent on, and that it never makes the file worse.
import server/scenarios { CommandResult, run_command, write_file }
import ../main { growth, refusal, report_table, with_listing, with_loops, with_stations, with_tool }

test "a copy has to fit in --allowance, which is 0 unless it's given" with scenarios {
  with_tool(() => {
    expect growth(200, "--allowance 200") == 200
    expect growth(200, "--allowance 199") == 0
    expect growth(200, "") == 0
    expect growth(200, "--copy-limit 1M") == 0
  })
}

test "a copy has to fit in --copy-limit, which is 1K unless it's given" with scenarios {
  with_tool(() => {
    expect growth(200, "--allowance 1M --copy-limit 200") == 200
    expect growth(200, "--allowance 1M --copy-limit 199") == 0
    expect growth(200, "--allowance 1M --copy-limit 0") == 0
    expect growth(1024, "--allowance 1M") == 1024
    expect growth(1025, "--allowance 1M") == 0
    expect growth(1025, "--allowance 1M --copy-limit 1025") == 1025
  })
}

test "the report accounts for a copy" with scenarios {
  with_tool(() => {
    expect growth(200, "--allowance 300") == 200

    // The shared record already came with the second branch, and its copy comes with the first.
    report =
      report_table(requests: "5 4", mean: "2.50 2.00", slowest: "3 2", size: "6,421 6,621") + """
        Examples: 1 faster, 0 slower, 1 the same.
        Copies: 1, using 200 of the 300 bytes allowed.

        """
    expect run_command("arrange shared both -o new --window 3000 --allowance 300").stdout == report
  })
}

test "a copy may use all of the allowance, and lookups find it" with scenarios {
  with_stations(() => {
    report = report_table(requests: "6 4", mean: "3.00 2.00", slowest: "3 2", size: "693 712") + """
      Examples: 2 faster, 0 slower, 0 the same.
      Copies: 1, using 19 of the 19 bytes allowed.

      """
    expect run_command("arrange old units -o new --window 220 --allowance 19")
      == CommandResult { stdout: report }
    expect run_command("get new //rothera/%75nits/") == CommandResult { stdout: "kelvin" }
    expect run_command("get new /rothera/wind") == refusal(1, "there's nothing at /rothera/wind")
  })
}

test "a record that's over the copy limit or writable only moves" with scenarios {
  with_stations(() => {
    arguments = each("units --copy-limit 18", "status")
    report = report_table(requests: "6 5", mean: "3.00 2.50", slowest: "3 3", size: "693 693") + """
      Examples: 1 faster, 0 slower, 1 the same.
      Copies: 0, using 0 of the 1,024 bytes allowed.

      """
    expect run_command("arrange old {arguments} -o new --window 220 --allowance 1K")
      == CommandResult { stdout: report }
  })
}

test "an allowance doesn't cost the patterns a request" with scenarios {
  with_loops(() => {
    write_file("log", "/d/d\n")
    write_file("a", "/a/a /c/a/c\n/a /a/d\n")
    report = report_table(requests: "3 2", mean: "3.00 2.00", slowest: "3 2", size: "576 576") + """
      Examples: 1 faster, 0 slower, 0 the same.
      Patterns: 2 readers, 8 requests before and 7 after, 0 slower.
      Copies: 0, using 0 of the 1,024 bytes allowed.

      """
    expect run_command("arrange old log --patterns a -o new --window 100 --allowance 1K")
      == CommandResult { stdout: report }
  })
}

test "an allowance doesn't cost the examples a request, with an urgent path" with scenarios {
  (short, long) = (".".repeat(30), ".".repeat(60))
  lines = """
    \{"id": "root", "links": \{"a": "A", "b": "D", "c": "H"}}
    \{"id": "A", "links": \{"c": "D"}}
    \{"id": "D", "links": \{"a": "G", "b": "E", "c": "F"}, "text": "{short}"}
    \{"id": "E", "text": "{short}"}
    \{"id": "F", "links": \{"a": "G"}}
    \{"id": "G", "text": "{long}"}
    \{"id": "H"}
    """
  with_listing(lines, () => {
    write_file("log", "/b/c/a\n/b/c/a\n/a/c/a /c\n")
    report = report_table(requests: "6 4", mean: "2.00 1.33", slowest: "2 2", size: "339 339") + """
      Examples: 2 faster, 0 slower, 1 the same.
      Urgent: 2 requests before and 1 after.
      Copies: 0, using 0 of the 1,024 bytes allowed.

      """
    expect run_command("arrange old log --urgent /a/c/a -o new --window 290 --allowance 1K")
      == CommandResult { stdout: report }
  })
}
