#!/bin/sh
# Runs the built program, $PROGRAM, on a chain of 200,000 records that's stored backward.
set -eu

awk 'BEGIN {
  print "{\"id\": \"200000\", \"text\": \"the end\"}"
  for (n = 199999; n > 0; n--) printf "{\"id\": \"%d\", \"links\": {\"n\": \"%d\"}}\n", n, n + 1
  print "{\"id\": \"root\", \"links\": {\"n\": \"1\", \"last\": \"200000\"}}"
}' > records
awk 'BEGIN { for (n = 0; n < 200000; n++) printf "/n"; print "" }' > examples

"$PROGRAM" pack records -o old
"$PROGRAM" arrange old examples -o new > report
test "$("$PROGRAM" get new /last)" = "the end"

# The file has 5,200,060 bytes, so no arrangement could need fewer than 318 requests of 16 KiB.
test "$(wc -c < new)" -eq 5200060
test "$("$PROGRAM" count new examples)" = "318 requests for 1 example"
grep -q '^requests  *199,[0-9]*  *318$' report
