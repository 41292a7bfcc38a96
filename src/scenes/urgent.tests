// `arrange --urgent`.
import server/scenarios { CommandResult, read_file_bytes, run_command, write_file }
import ../lookup
import ../main { no_better, no_copies, refusal, report_table, with_status }

// How a report on that file begins, with no examples.
const empty_report =
  report_table(requests: "0 0", mean: "- -", slowest: "- -", size: "1,375 1,375") + """
    Examples: 0 faster, 0 slower, 0 the same.

    """

const urgent_note = "slowlink: note: the urgent lookup takes more than one request"

test "an urgent path comes down to one request, and is then left alone" with scenarios {
  with_status(() => {
    report =
      report_table(requests: "2 1", mean: "2.00 1.00", slowest: "2 1", size: "1,375 1,375") + """
        Examples: 1 faster, 0 slower, 0 the same.
        Urgent: 3 requests before and 1 after.

        """
    expect run_command("arrange old log --urgent /halley/status -o new --window 200")
      == CommandResult { stdout: report + no_copies }
    expect run_command("count old check --window 200").stdout == "3 requests for 1 example\n"
    expect run_command("count new check --window 200").stdout == "1 request for 1 example\n"

    second_report =
      report_table(requests: "1 1", mean: "1.00 1.00", slowest: "1 1", size: "1,375 1,375") + """
        Examples: 0 faster, 0 slower, 1 the same.
        Urgent: 1 request before and 1 after.

        """
    expect run_command("arrange new log --urgent /halley/status -o again --window 200")
      == CommandResult { stdout: second_report + no_better }
    expect read_file_bytes("again") == read_file_bytes("new")
  })
}

test "an urgent path may fill the window, but one byte more brings a note" with scenarios {
  with_status(() => {
    expect run_command("arrange old none --urgent /halley/status -o exact --window 120")
      == CommandResult {
        stdout: "{empty_report}Urgent: 3 requests before and 1 after.\n{no_copies}",
      }

    expect run_command("arrange old none --urgent /halley/status -o short --window 119")
      == CommandResult {
        stdout: "{empty_report}Urgent: 3 requests before and 3 after.\n{no_better}",
        stderr: "{urgent_note}: it needs 120 bytes, and the window is 119\n",
      }

    expect read_file_bytes("short") == read_file_bytes("old")
  })
}

test "an urgent path that doesn't fit gets the usual file, and is counted on that" with scenarios {
  with_status(() => {
    write_file("log", "/halley\n")
    plain = run_command("arrange old log -o plain --window 119").stdout
    added = "Urgent: 3 requests before and 2 after.\n"
    expect run_command("arrange old log --urgent /halley/status -o new --window 119")
      == CommandResult {
        stdout: plain.replace("Copies: ", "{added}Copies: "),
        stderr: "{urgent_note}: it needs 120 bytes, and the window is 119\n",
      }

    expect read_file_bytes("new") == read_file_bytes("plain")
    expect run_command("count new check --window 119").stdout == "2 requests for 1 example\n"
  })
}

test "an urgent path can't gain at the examples' cost, and a note says so" with scenarios {
  with_status(() => {
    expect run_command("arrange old log -o tuned --window 120").exit_code == 0
    ended = run_command("arrange tuned log --urgent /halley/status -o new --window 120")
    reason = "each plan for it would raise the examples' or the patterns' total"
    expect ended.exit_code == 0 and ended.stderr == "{urgent_note}: {reason}\n"
    expect ended.stdout.ends_with("Urgent: 3 requests before and 3 after.\n{no_better}")
    expect read_file_bytes("new") == read_file_bytes("tuned")
  })
}

test "the urgent line follows the patterns', and its path is written as for get" with scenarios {
  with_status(() => {
    write_file("places", "/\{place}/status\n")
    path = each("/sea%20ice", "'//sea ice/'")
    lines = """
      Patterns: 1 reader, 3 requests before and 1 after, 0 slower.
      Urgent: 2 requests before and 1 after.

      """
    expect run_command("arrange old none --patterns places --urgent {path} -o shaped --window 200")
      == CommandResult { stdout: "{empty_report}{lines}{no_copies}" }
  })
}

test "an urgent path that's malformed or finds nothing is refused" with scenarios {
  with_status(() => {
    (path, reason) = each(
      ("/halley/wind", "there's nothing at /halley/wind"),
      ("halley/status", lookup.path_rule),
      ("/halley%2", lookup.path_rule),
      ("''", lookup.path_rule),
    )
    expect run_command("arrange old log --urgent {path} -o missing")
      == refusal(2, "--urgent: {reason}")
    expect read_file_bytes("missing") is none
  })
}
