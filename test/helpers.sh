# What the shell scripts share. They source it, and with no #! line it isn't run as a test.

# Takes the end of a message, and then arguments that the program has to refuse with it.
refused() {
  message=$1
  shift
  code=0
  "$PROGRAM" "$@" > output 2> error || code=$?
  test "$code" -eq 2
  test ! -s output
  grep -q ": $message$" error
}

# Writes the demo's files, and packs its archive as "old".
pack_demo() {
  python3 "$(dirname "$0")/../demo/weather.py"
  "$PROGRAM" pack weather.jsonl -o old
}
