// The options' defaults, limits and repeats.
import server/scenarios { read_file, read_file_bytes, run_command, write_file }
import ../main { growth, refusal, with_status, with_tool }
import ../samples { Node }

test "--window is 16K unless it's given" with scenarios {
  with_tool(() => {
    (size, count) = each((16_384, 1), (16_385, 2))
    write_file("one", samples.pack([Node { padding: size - 24 - 15 }]))
    write_file("root", "/")
    expect run_command("count one root").stdout == "{count.with_noun("request")} for 1 example\n"
    report = run_command("arrange one root -o new").stdout
    expect report.lines()[1].words().list() == ["requests", "{count}", "{count}"]
  })
}

test "the largest sizes are accepted, and anything more is refused" with scenarios {
  with_tool(() => {
    option = each("--window", "--allowance", "--copy-limit")
    expect run_command("arrange file wanted -o new {option} {(1 << 56) + 1}")
      == refusal(2, "{option} has to be a size, such as 4096, 64K or 2M")
    expect read_file_bytes("new") is none
    expect run_command("arrange file wanted -o new {option} {1 << 56}").exit_code == 0
  })
}

test "a second --patterns or --urgent is refused, even with the same value" with scenarios {
  with_status(() => {
    write_file("a", "/halley\n")
    write_file("b", "/\{x}\n")
    (option, rest) = each(
      ("--patterns", "a --patterns b -o a"),
      ("--patterns", "b -o new --patterns=b"),
      ("--urgent", "/nothing --urgent /halley/status -o new"),
      ("--urgent", "/halley -o new --urgent=/halley"),
    )
    expect run_command("arrange old log {option} {rest}")
      == refusal(2, "{option}: it can only be given once (see --help)")
    expect read_file("a") == "/halley\n" and read_file_bytes("new") is none
  })
}

test "for the other options, the last counts" with scenarios {
  with_tool(() => {
    expect growth(200, "--allowance 0 --allowance 1K --copy-limit 0 --copy-limit 1K") == 200
    expect growth(200, "--allowance 1K --window 1M") == 0
    expect run_command("arrange file wanted -o first -o last").exit_code == 0
    expect read_file_bytes("first") is none and read_file_bytes("last") is not none
  })
}

test "the help doesn't offer to repeat them" with scenarios {
  with_tool(() => {
    ended = run_command("arrange --help")
    expect ended.exit_code == 0 and ended.stderr == "" and not ended.stdout.contains("repeat")
    expect ended.stdout.contains("  --patterns PATTERNS  patterns of other readers to plan for\n")
  })
}
