#!/bin/sh
# Arranges the demo for patterns with 96 million names, which takes about a minute and 8 GB.
# Run it in an empty folder, with the built program's path in PROGRAM.
set -eu

python3 "$(dirname "$0")/../demo/weather.py"
"$PROGRAM" pack weather.jsonl -o old
head -n 20 examples.txt > few.txt
echo '/{a}/{y}/{d}/readings /{a}/{y}/{d}/calibration/units /{a}/2026/{e}/readings' \
  '/{a}/2026/{e}/calibration/units /{a}/{y}' > long.txt
"$PROGRAM" arrange old few.txt --patterns long.txt -o new --allowance 256K > report
grep -q '^Patterns: 4,796,100 readers, 40,790,274 requests before and 20,' report
