#!/bin/sh
# Runs the built program, $PROGRAM, on a small file.
set -eu

cat > records <<'END'
{"id": "root", "links": {"ice": "ice"}}
{"id": "ice", "text": "2 m"}
END
"$PROGRAM" pack records -o file
test "$("$PROGRAM" get file /ice)" = "2 m"
