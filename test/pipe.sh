#!/bin/sh
# arrange prints its report to standard output, so it refuses to send the file there too.
set -eu

echo '{"id": "root"}' > records
echo / > examples
"$PROGRAM" pack records -o file

{ "$PROGRAM" arrange file examples -o /dev/stdout 2> error || echo $? > code; } | cat > piped
test ! -s piped
test "$(cat code)" -eq 2
test "$(cat error)" = "slowlink: /dev/stdout: the report or a note would be mixed into this output"
