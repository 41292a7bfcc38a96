#!/bin/sh
# Runs the built program on patterns at each of their two limits, and on a very long one.
set -eu
. "$(dirname "$0")/helpers.sh"

# The root has 2,000 links, to a record with 2,499. That makes 2,000 + 2,000 * 2,499 names to try.
awk 'function record(id, count, target) {
  printf "{\"id\": \"%s\", \"links\": {", id
  for (n = 1; n <= count; n++) printf "%s\"%d\": \"%s\"", (n > 1 ? ", " : ""), n, target
  print "}}"
}
BEGIN { record("root", 2000, "wide"); record("wide", 2499, "narrow"); record("narrow", 1, "narrow") }
' > records
"$PROGRAM" pack records -o file

echo '/{a}/{b:7-8}' > most
"$PROGRAM" expand file most > readers
test "$(wc -l < readers)" -eq 4000

printf '%s\n' '/{a}/{b:7-8}' '# one more' '/1/1/{c}' > more
excess='line 3: more than 5,000,000 names would have to be tried'
refused "$excess" expand file more
refused "$excess" arrange file readers --patterns more -o new
test ! -e new

# These 100,000 readers have 1,000 names each, since a bare / counts as one.
awk 'BEGIN { printf "/{a}/{b:1-50}"; for (n = 0; n < 998; n++) printf " /"; print "" }' > most
test "$("$PROGRAM" expand file most | wc -l)" -eq 100000

{ cat most; printf '%s\n' '# one more' /; } > more
excess='line 3: the readers would have more than 100,000,000 names in all'
refused "$excess" expand file more
refused "$excess" arrange file readers --patterns more -o new
test ! -e new

# On the demo, this line tries few enough names, but its readers would have 163 million, and take
# over 15 GB.
pack_demo
head -n 20 examples.txt > few.txt
echo '/{a}/{y}/{d}/readings /{a}/{y}/{d}/calibration/units /{a}/2026/{e}/readings' \
  '/{a}/2026/{e}/calibration/units /{a}/{y}/{d}/status /date/{y}/{d}/{a} /{a}/2026/{e}/status' \
  '/date/2026/{e}/{a}' > long.txt
excess='long.txt: line 1: the readers would have more than 100,000,000 names in all'
refused "$excess" arrange old few.txt --patterns long.txt -o new --allowance 256K
test ! -e new

# A path of 200,000 different blanks, each with one name to try.
awk 'BEGIN { for (n = 0; n < 200000; n++) printf "/{%d}", n; print "" }' | tr 0-9 a-j > blanks
{ printf /1/1; cat blanks; } > long
"$PROGRAM" expand file long > readers
awk 'BEGIN { for (n = 0; n < 200002; n++) printf "/1"; print "" }' | cmp - readers
