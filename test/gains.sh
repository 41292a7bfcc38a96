#!/bin/sh
# One example doesn't cost the demo's patterns their gain, or an urgent path its single request.
set -eu
. "$(dirname "$0")/helpers.sh"

pack_demo

# Takes one example, the most requests that the patterns may be left with, and more options.
gains() {
  echo "$1" > one.txt
  limit=$2
  shift 2
  "$PROGRAM" arrange old one.txt --patterns patterns.txt -o new "$@" > report 2> notes
  test ! -s notes
  grep -q '^Examples: . faster, 0 slower' report
  test "$(sed -n 's/^Patterns: .* and \(.*\) after, .*/\1/p' report | tr -d ,)" -lt "$limit"
}

# The plan that weighs all the readers alike makes each of these examples slower.
gains '/aws1/2024/1/status /aws2/2024/1/status /aws3/2024/1/status' 175000
gains /aws1/2024/1/readings 175000
urgent='--urgent /aws12/2026/365/status --allowance 256K'
gains '/aws2/2024/2/calibration/units /aws12/2024/1/status' 145000 $urgent --window 64K
grep -qx 'Urgent: 3 requests before and 1 after\.' report
gains '/aws2/2024/2/calibration /aws2/2024/1' 190000 $urgent --window 8K
grep -qx 'Urgent: 3 requests before and 1 after\.' report
