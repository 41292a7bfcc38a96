#!/bin/sh
# Runs README.md's example of patterns, in which they make up for a log of only 20 readers.
set -eu

python3 "$(dirname "$0")/../demo/weather.py"
"$PROGRAM" pack weather.jsonl -o old
head -n 20 examples.txt > few.txt
"$PROGRAM" arrange old few.txt --patterns patterns.txt -o new --allowance 256K > report

requests() { "$PROGRAM" count "$1" "$2" | cut -d ' ' -f 1; }
test "$(requests new others.txt | tr -d ,)" -lt 17000
test $(($(wc -c < new) - $(wc -c < old))) -le 262144

# There are 3 kinds of reader at 12 stations, for 3 * 365 days and then 5 * 66.
"$PROGRAM" expand old patterns.txt > readers
test "$(wc -l < readers)" -eq 51300
totals="$(requests old readers) requests before and $(requests new readers) after"
grep -q "^Patterns: 51,300 readers, $totals, " report
"$PROGRAM" expand new patterns.txt | cmp - readers
