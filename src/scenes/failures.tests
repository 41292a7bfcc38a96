// Damaged inputs, names that can't be used, crashes, and two runs at once.
import file_details
import server/scenarios {
  check_all_or_nothing, check_concurrent, main_host, read_file_bytes, run_command, write_file,
}
import ../main { refusal, with_tool }
import ../record

test "a damaged file is refused by each command that reads one" with scenarios {
  with_tool(() => {
    var bytes = read_file_bytes("file") else panic("with_tool writes it")
    bytes[24 + record.head_size] += 1
    write_file("file", bytes)
    reason = "the record at byte 24 has a link that doesn't lead to a record"
    command =
      each("arrange file wanted -o new", "count file wanted", "get file /", "expand file wanted")
    expect run_command(command) == refusal(2, "file: {reason}")
    expect read_file_bytes("new") is none
  })
}

// Names that can be neither read nor written, once `with_obstacles` has set them up.
table Obstacle | path: Text {
  denied       | "theirs/new"
  looping_link | "loop"
  long_name    | "x".repeat(300)
  folder       | "theirs"
  below_file   | "notes/new"
  no_folder    | "x/new"
}

fn with_obstacles(scene: fn()) {
  with_tool(() => {
    write_file("theirs/new", "old")
    file_details.make_symlink("loop", "loop")
    main_host().edit_disk(disk => { disk.denied = ["theirs/new"] })
    scene()
  })
}

test "whatever is wrong with a name, the code is 2 for an input and 3 for the output"
    with scenarios {
  with_obstacles(() => {
    bad = each(Obstacle.all).path
    (arguments, code) = each(
      ("pack {bad} -o notes", 2),
      ("arrange {bad} wanted -o notes", 2),
      ("arrange file {bad} -o notes", 2),
      ("arrange file wanted --patterns {bad} -o notes", 2),
      ("expand {bad} wanted", 2),
      ("expand file {bad}", 2),
      ("pack records -o {bad}", 3),
      ("arrange file wanted -o {bad}", 3),
    )
    ended = run_command(arguments)
    expect ended.exit_code == code and ended.stderr.contains("slowlink: {bad}: ")
  })
}

test "whatever fails, pack leaves the old output or the new" with scenarios {
  with_tool(() => check_all_or_nothing("pack records -o notes"))
}

test "whatever fails, arrange leaves the old output or the new" with scenarios {
  with_tool(() => check_all_or_nothing("arrange file wanted -o notes --window 92"))
}

table Concurrent | arguments: Str {
  arrange        | "arrange file wanted -o notes --window 92"
  pack           | "pack records -o notes"
  count          | "count notes wanted --window 92"
}

test "two commands at once act as if one ran after the other" (
  first: Concurrent,
  second: Concurrent,
) with scenarios {
  with_tool(() => check_concurrent(first.arguments, second.arguments))
}
