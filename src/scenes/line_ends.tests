// Examples, patterns and listings mean the same, however their lines end.
import server/scenarios { CommandResult, read_file_bytes, run_command, write_file }
import ../main { records, with_loops, with_tool }

// The choices that an editor makes as it saves, none of which show on the screen.
data Editor { adds_mark: Bool, uses_crlf: Bool, ends_last_line: Bool }

fn Editor.saved(self, text: Str) -> Text {
  start = if @adds_mark { "\u{feff}" } else { "" }
  whole = if @ends_last_line { "{start}{text}\n" } else { "{start}{text}" }
  if @uses_crlf { whole.replace("\n", "\r\n") } else { whole }
}

test "examples and listings mean the same, however an editor saves them" with scenarios {
  with_tool(() => {
    editor = Editor {
      adds_mark: each(false, true),
      uses_crlf: each(false, true),
      ends_last_line: each(false, true),
    }

    write_file("saved", editor.saved(each("", "\n", "# a comment\n") + "/log\n/sea%20ice"))
    expect run_command("count file saved")
      == CommandResult { stdout: "2 requests for 2 examples\n" }

    write_file("saved", editor.saved(each("", "\n") + records))
    expect run_command("pack saved -o new") == CommandResult {}
    expect read_file_bytes("new") == read_file_bytes("file")
  })
}

test "a lone CR ends a line of examples or patterns, and its comment" with scenarios {
  with_loops(() => {
    write_file("cr", "# Monday\r/d/d\r/a/a # late\r\n/c\r")
    expect run_command("count old cr --window 4K --window 100")
      == CommandResult { stdout: "10 requests for 3 examples\n" }

    write_file("shapes", "# two lines\r/a/\{x}\r/c/\{x} /\{x}\r")
    expect run_command("expand old shapes")
      == CommandResult { stdout: "/a/a\n/a/d\n/c/a /a\n/c/d /d\n" }
  })
}

test "any mix of line ends gives the readers, notes and line numbers that LF does" with scenarios {
  with_tool(() => {
    // An empty line is left out of the mix, since its LF would join a CR before it.
    var mixed = ""
    lines = ["# first", "/log # second", " ", each("/nothing", "bad")]
    for line in lines { mixed.add(line + each("\n", "\r\n", "\r")) }
    command = each("count file saved", "expand file saved")

    write_file("saved", lines.join("\n"))
    expected = run_command(command)
    write_file("saved", mixed)
    expect run_command(command) == expected
  })
}
