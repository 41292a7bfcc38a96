#!/bin/sh
# Runs README.md's examples of patterns, which make up for a log of only 20 readers, and of --urgent.
set -eu
. "$(dirname "$0")/helpers.sh"

pack_demo
head -n 20 examples.txt > few.txt
"$PROGRAM" arrange old few.txt --patterns patterns.txt -o new --allowance 256K > report

requests() { "$PROGRAM" count "$1" "$2" | cut -d ' ' -f 1; }
test "$(requests new others.txt | tr -d ,)" -lt 17000
test $(($(wc -c < new) - $(wc -c < old))) -le 262144

# There are 3 kinds of reader at 12 stations, for 3 * 365 days and then 5 * 66.
"$PROGRAM" expand old patterns.txt > readers
test "$(wc -l < readers)" -eq 51300
totals="$(requests old readers) requests before and $(requests new readers) after"
grep -q "^Patterns: 51,300 readers, $totals, " report
"$PROGRAM" expand new patterns.txt | cmp - readers

echo /aws12/2026/365/status > urgent.txt
"$PROGRAM" arrange old examples.txt --urgent "$(cat urgent.txt)" -o new --allowance 256K > report 2> notes
test ! -s notes
grep -qx 'Urgent: 3 requests before and 1 after\.' report
test "$(requests old urgent.txt) $(requests new urgent.txt)" = "3 1"
test "$(requests new examples.txt | tr -d ,)" -lt 14000
