#!/bin/sh
# Checks that $PROGRAM reads a log in thousands of files about as fast as it does in one. It runs in
# an empty folder.
set -eu

# Writes a million lines to the file whole, and as 5,000 rotations. Each boot has 150 lines.
#   $1: the uptime at which each boot learns the time
#   $2: how many lines each file repeats from the one before it
#   $3: how many bytes are cut from the end of each file but the newest
write_logs() {
  awk -v set="$1" -v repeated="$2" -v cut="$3" 'BEGIN {
    for (n = 0; n < 1000000; n++) {
      boot = int(n / 150); uptime = n % 150; at = uptime; date = "1970-01-01"
      if (uptime >= set) { at += boot % 400 * 200; date = sprintf("2026-12-%02d", 1 + boot / 400) }
      line = sprintf("%sT%02d:%02d:%02dZ [%d.%06d] service %d is running\n", date, at / 3600, at / 60 % 60, at % 60, uptime, boot, n)
      age = 4999 - int(n / 200); is_last = n % 200 == 199
      printf "%s", line > "whole"
      printf "%s", substr(line, 1, length(line) - (is_last && age > 0 ? cut : 0)) > ("log." age)
      if (age > 0 && n % 200 >= 200 - repeated) printf "%s", line > ("log." (age - 1))
      if (is_last) close("log." age)
    }
  }'
}

expect_quick() {
  write_logs "$@"
  began=$(date +%s)
  "$PROGRAM" --not-after 2027-12-31 whole > expected
  seconds=$((8 + 4 * ($(date +%s) - began)))
  timeout "$seconds" "$PROGRAM" --not-after 2027-12-31 log.* > out 2> err || {
    echo "with $*, the rotations failed or took over $seconds seconds"
    exit 1
  }

  cmp expected out
}

expect_quick 40 0 0  # no overlap
expect_quick 40 30 0  # dated overlap
expect_quick 150 0 0  # no dates at all
expect_quick 150 30 0  # undated overlap
expect_quick 40 30 4  # overlap, and each file ends in half a line
