#!/bin/sh
# Checks that a plan that would take hours is stopped. It takes a minute, so the gate doesn't run it.
# Run it as `PROGRAM=tmp/main slow/time_limit.sh`, after `stet build`.
set -eu
. "$(dirname "$0")/../test/expect.sh"

# The checks leave files in the folder that they run in.
PROGRAM=$(realpath "$PROGRAM")
folder=$(mktemp -d)
trap 'rm -r "$folder"' EXIT
cd "$folder"

# A length with 500,000 digits, which takes little memory.
awk 'BEGIN {
  printf "number n = 0."
  for (i = 1; i < 999; i++) printf "%d", i % 7
  printf "1\nlet a = 1mm"
  for (i = 1; i <= 500; i++) printf " * n"
}' > digits.plan
expect_stop 'the plan needs more than 60 seconds of computing' timeout 180 "$PROGRAM" digits.plan
