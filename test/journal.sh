#!/bin/sh
# Runs $PROGRAM on a journal of a real size. It runs in an empty folder.
set -eu

# Prints the entries from $1 up to $2, of boots that each have $3 and learn the time at their 40th.
entries() {
  awk -v from="$1" -v to="$2" -v size="$3" 'BEGIN {
    for (n = from; n < to; n++) {
      boot = int(n / size); uptime = n % size
      time = uptime < 40 ? uptime : 1796083200 + boot * 150 + uptime
      name = uptime == size - 1 ? "kernel" : "app"
      message = name == "kernel" ? "Kernel panic - not syncing: code " boot : "service " n " is running"
      printf "{\"__REALTIME_TIMESTAMP\":\"%d000000\",\"__MONOTONIC_TIMESTAMP\":\"%d000000\",", time, uptime
      printf "\"_BOOT_ID\":\"%032x\",\"_TRANSPORT\":\"%s\",", boot, name == "kernel" ? name : "syslog"
      printf "\"SYSLOG_IDENTIFIER\":\"%s\",\"_PID\":\"7\",\"MESSAGE\":\"%s\"}\n", name, message
    }
  }'
}

# A million entries of 10,000 boots, from a pipe.
entries 0 1000000 100 | "$PROGRAM" --journal --not-after 2027-12-31 > whole
grep -qx '10,000 boots: 0 clean, 10000 crash, 0 unexplained.' whole
grep -qx '    10000 boots: 1-10000' whole
[ "$(grep -c ' corrected ' whole)" = 10000 ]

# The same in 20 gzipped exports that overlap, and whose names are in no useful order.
for part in $(seq 0 19); do
  entries $((part * 50000 - (part > 0) * 130)) $((part * 50000 + 50000)) 100 |
    gzip -1 > "$((part * 7 % 20)).json.gz"
done
"$PROGRAM" --journal --not-after 2027-12-31 ./*.json.gz > out 2> err
cmp whole out
[ ! -s err ]

"$PROGRAM" --journal --not-after 2027-12-31 --lines ./*.json.gz > out
[ "$(wc -l < out)" -eq 1000000 ]
cut -d ' ' -f 2 out | LC_ALL=C sort -cu

grep 'Kernel panic' out > panics
"$PROGRAM" --journal --not-after 2027-12-31 --lines --ignore 'app[' ./*.json.gz > out
cmp panics out

# 200,000 boots of one entry each, which would make a simple search for the next boot crawl.
entries 0 200000 1 > loop
tail -n 100000 loop > end
"$PROGRAM" --journal end loop > out
grep -qx '    200000 boots: 1-200000' out
grep -q "^ *1  $(printf %032x 0) " out
