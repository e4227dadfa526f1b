#!/bin/sh
# Checks that a plan that would take hours is stopped. It takes a minute, so the gate doesn't run it.
# Run it as `PROGRAM=tmp/main slow/time_limit.sh`, after `stet build`.
set -eu

# A length with 500,000 digits, which takes little memory.
plan=$(awk 'BEGIN {
  printf "number n = 0."
  for (i = 1; i < 999; i++) printf "%d", i % 7
  printf "1\nlet a = 1mm"
  for (i = 1; i <= 500; i++) printf " * n"
}')

code=0
output=$(echo "$plan" | timeout 180 "$PROGRAM" 2>&1) || code=$?
message='cutlist: the plan needs more than 60 seconds of computing'
if [ "$code" != 2 ] || [ "$(echo "$output" | tail -n 1)" != "$message" ]; then
  echo "expected '$message', but got exit code $code: $(echo "$output" | tail -c 300)"
  exit 1
fi
