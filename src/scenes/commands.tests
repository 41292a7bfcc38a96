// Each command's main job, and what it refuses.
import server/scenarios { CommandResult, read_file_bytes, run_command }
import ../listing
import ../lookup
import ../main { missing_note, records, refusal, with_tool }

test "pack writes the file" with scenarios {
  with_tool(() => {
    expect run_command("pack records -o new") == CommandResult {}
    expect read_file_bytes("new") == listing.pack(records)
  })
}

test "pack says why it can't, and writes nothing" with scenarios {
  with_tool(() => {
    expect run_command("pack x -o new") == refusal(2, "x: no such file or folder")
    expect run_command("pack notes -o new").stderr.starts_with("slowlink: notes: line 1: ")
    expect run_command("pack records -o ./records")
      == refusal(2, "records: the output would replace this input")
    expect run_command("pack records -o x/new").exit_code == 3
    expect read_file_bytes("new") is none and read_file_bytes("records") == copy records.bytes
  })
}

test "get prints a value exactly, or says why it can't" with scenarios {
  with_tool(() => {
    expect run_command("get file /sea%20ice") == CommandResult { stdout: "2 m" }
    expect run_command("get file '/sea ice/'") == CommandResult { stdout: "2 m" }
    expect run_command("get file /") == CommandResult {}
    expect run_command("get file /log/x") == refusal(1, "there's nothing at /log/x")
    expect run_command("get file log") == refusal(2, lookup.path_rule)
    expect run_command("get notes /") == refusal(2, "notes: it isn't a file of linked records")
  })
}

test "count adds up the examples' requests" with scenarios {
  with_tool(() => {
    expect run_command("count file wanted")
      == CommandResult { stdout: "2 requests for 2 examples\n", stderr: missing_note }
    expect run_command("count file wanted --window 0.09K").stdout == "4 requests for 2 examples\n"
    expect run_command("count records wanted")
      == refusal(2, "records: it isn't a file of linked records")
    expect run_command("count file notes") == refusal(2, "notes: line 1: {lookup.path_rule}")
    expect run_command("count file wanted --window 0")
      == refusal(2, "--window has to be at least 1")
    expect run_command("count file wanted --window wide")
      == refusal(2, "--window has to be a size, such as 4096, 64K or 2M")
  })
}

test "arrange writes a file with the same values, and compares the requests" with scenarios {
  with_tool(() => {
    report = """
                         before  after
      requests                4      2
      per example          2.00   1.00
      slowest example         2      1
      bytes in the file     108    108

      Examples: 2 faster, 0 slower, 0 the same.
      Copies: 0, using 0 of the 1,024 bytes allowed.

      """
    expect run_command("arrange file wanted -o new --window 92 --allowance 1K")
      == CommandResult { stdout: report, stderr: missing_note }
    expect run_command("count new wanted --window 92").stdout == "2 requests for 2 examples\n"
    expect run_command("get new /sea%20ice").stdout == "2 m"
    expect run_command("get new /log").stdout == "all well"
  })
}

test "arrange says so when it can't do better" with scenarios {
  with_tool(() => {
    expect run_command("arrange file wanted -o new").stdout.ends_with("the same as the old.\n")
    expect read_file_bytes("new") == read_file_bytes("file")
  })
}

test "arrange says why it can't, and writes nothing" with scenarios {
  with_tool(() => {
    expect run_command("arrange notes wanted -o new")
      == refusal(2, "notes: it isn't a file of linked records")
    expect run_command("arrange file notes -o new")
      == refusal(2, "notes: line 1: {lookup.path_rule}")
    expect run_command("arrange file wanted -o new --allowance=-1")
      == refusal(2, "--allowance has to be a size, such as 4096, 64K or 2M")
    expect read_file_bytes("new") is none

    input = each("file", "wanted")
    expect run_command("arrange file wanted -o {input}")
      == refusal(2, "{input}: the output would replace this input")
  })
}
