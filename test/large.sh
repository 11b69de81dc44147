#!/bin/sh
# Runs $PROGRAM on logs of a real size. It runs in an empty folder.
set -eu

# A million lines, of 10,000 boots that each learn the time at their 40th line. Each of the 200
# files repeats the last 30 lines of the one before it.
awk 'BEGIN {
  for (n = 0; n < 1000000; n++) {
    boot = int(n / 100); uptime = n % 100; at = uptime; date = "1970-01-01"
    if (uptime >= 40) { at += boot % 500 * 150; date = sprintf("2026-12-%02d", 1 + boot / 500) }
    message = uptime == 99 ? "Kernel panic - not syncing: code " boot : "service " n " is running"
    line = sprintf("%sT%02d:%02d:%02dZ [%d.000000] %s", date, at / 3600, at / 60 % 60, at % 60, uptime, message)
    age = 199 - int(n / 5000)
    print line > ("log." age)
    if (age > 0 && n % 5000 >= 4970) print line > ("log." (age - 1))
    if (n % 5000 == 4999) close("log." age)
  }
}'

"$PROGRAM" --not-after 2027-12-31 log.* > out
grep -qx '10,000 boots: 0 clean, 10000 crash, 0 unexplained.' out
grep -qx '    10000 boots: 1-10000' out
[ "$(grep -c ' corrected ' out)" = 10000 ]

"$PROGRAM" --not-after 2027-12-31 --lines log.* > out
[ "$(wc -l < out)" -eq 1000000 ]
cut -d ' ' -f 2 out | LC_ALL=C sort -c

# Ignoring all but the panics leaves just their lines, each dated as before.
grep 'Kernel panic' out > panics
"$PROGRAM" --not-after 2027-12-31 --lines --ignore heartbeat --ignore 'is running' log.* > out
cmp panics out

# A restore line before each boot's correction leaves it its date, and one after it doesn't.
"$PROGRAM" --not-after 2027-12-31 --restored '30 is running' log.* > out
[ "$(grep -c ' corrected ' out)" = 10000 ]
"$PROGRAM" --not-after 2027-12-31 --restored 'is running' log.* > out
[ "$(grep -c ' ?\.\.? .* never set ' out)" = 10000 ]

# One boot, whose only line that matters comes before a million heartbeats.
awk 'BEGIN {
  print "1970-01-01T00:00:00Z [0] mmc0: timeout"
  for (n = 0; n < 1000000; n++) print "1970-01-01T00:00:01Z [1] heartbeat " n
}' | "$PROGRAM" --ignore heartbeat > out
grep -q ' 1\.0s .* unexplained  mmc0: timeout$' out

# 100,000 identical boots in each of two files, which would make a simple search for overlap crawl.
awk 'BEGIN {
  for (n = 0; n < 100000; n++) print "1970-01-01T00:00:00Z [0] start\n1970-01-01T00:00:03Z [3] Oops: 17"
}' > loop
{ cat loop; echo '1970-01-01T00:00:04Z [4] reboot: Power down'; } > loop.1
"$PROGRAM" loop loop.1 > out 2> err
grep -qx '200,000 boots: 1 clean, 199999 crash, 0 unexplained.' out
