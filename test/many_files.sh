#!/bin/sh
# Checks that $PROGRAM reads a log in thousands of files about as fast as it does in one. It runs in
# an empty folder.
set -eu

# Writes a million lines to the file whole, and as 5,000 rotations. Each boot has 150 lines.
#   $1: the uptime at which each boot learns the time
#   $2: how many lines each file repeats from the one before it
#   $3: how many bytes are cut from the end of each file but the newest
write_logs() {
  awk -v set="$1" -v repeated="$2" -v cut="$3" 'BEGIN {
    for (n = 0; n < 1000000; n++) {
      boot = int(n / 150); uptime = n % 150; at = uptime; date = "1970-01-01"
      if (uptime >= set) { at += boot % 400 * 200; date = sprintf("2026-12-%02d", 1 + boot / 400) }
      line = sprintf("%sT%02d:%02d:%02dZ [%d.%06d] service %d is running\n", date, at / 3600, at / 60 % 60, at % 60, uptime, boot, n)
      age = 4999 - int(n / 200); is_last = n % 200 == 199
      printf "%s", line > "whole"
      printf "%s", substr(line, 1, length(line) - (is_last && age > 0 ? cut : 0)) > ("log." age)
      if (age > 0 && n % 200 >= 200 - repeated) printf "%s", line > ("log." (age - 1))
      if (is_last) close("log." age)
    }
  }'
}

expect_quick() {
  began=$(date +%s)
  "$PROGRAM" --not-after 2027-12-31 whole > expected
  seconds=$((8 + 4 * ($(date +%s) - began)))
  timeout "$seconds" "$PROGRAM" --not-after 2027-12-31 log.* > out 2> err || {
    echo "with $1, the rotations failed or took over $seconds seconds"
    exit 1
  }

  cmp expected out
}

write_logs 40 0 0
expect_quick 'no overlap'
write_logs 40 30 0
expect_quick 'dated overlap'
write_logs 150 0 0
expect_quick 'no dates'
write_logs 150 30 0
expect_quick 'undated overlap'
write_logs 40 30 4
expect_quick 'cut last lines'

# Each file is one boot, which begins with the same line at a believable built-in date.
awk 'BEGIN {
  for (boot = 0; boot < 5000; boot++) {
    file = "log." (4999 - boot)
    for (uptime = 0; uptime < 200; uptime++) {
      at = boot % 400 * 210 + uptime
      line = sprintf("2026-12-%02dT%02d:%02d:%02dZ [%d] running", 1 + boot / 400, at / 3600, at / 60 % 60, at % 60, uptime)
      if (uptime == 0) line = "2026-11-03T00:00:00Z [0] kernel: Linux version 6"
      print line > file
      print line > "whole"
    }
    close(file)
  }
}'
expect_quick 'a built-in date'

# Every other boot logs its banner at that date just before a rotation.
awk 'BEGIN {
  for (n = 0; n < 5000; n++) {
    file = "log." (4999 - n); boot = int((n + 2) / 3) * 2 - (n % 3 != 0)
    banner = "2026-11-03T00:00:00Z [0] kernel: Linux version 6"
    if (n % 3 == 1) { print banner > file; print banner > "whole" }
    for (step = 1; step < 200; step++) {
      uptime = step + (n % 3 == 2 ? 200 : 0); at = boot % 200 * 420 + uptime
      line = sprintf("2026-12-%02dT%02d:%02d:%02dZ [%d] running", 1 + boot / 200, at / 3600, at / 60 % 60, at % 60, uptime)
      print line > file
      print line > "whole"
    }
    if (n % 3 == 2) { print banner > file; print banner > "whole" }
    close(file)
  }
}'
expect_quick 'a built-in date on both sides of rotations'

# Two kinds of boot take turns, and each restores the same time and never learns the right one.
awk 'BEGIN {
  for (boot = 0; boot < 5000; boot++) {
    file = "log." (4999 - boot)
    for (uptime = 0; uptime < 200; uptime++) {
      message = uptime == 0 ? "System time advanced to a stored time" : "running " boot % 2
      line = sprintf("2026-12-01T00:%02d:%02dZ [%d] %s", uptime / 60, uptime % 60, uptime, message)
      print line > file
      print line > "whole"
    }
    close(file)
  }
}'
expect_quick 'a restored date'
