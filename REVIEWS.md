# Reviews

## 2027-01-07, at c8b966b
I read all of the source, and tried these on the built program:

- 5,000 made-up histories, with restores, built-in dates and cut last lines, against what really
  happened. Each was given as rotations, as copies of the folder in order, and as shuffled copies.
  Only the shuffled copies broke a rule, in 45 histories, as in bug 1.
- 1,500 more with random `--ignore` phrases, as a plain log and as shuffled journal exports that
  overlap. The rows and last messages were right, and the two forms agreed.
- Cut, padded and joined gzip files, pipes, links, a file named twice, a full disk, the program's own
  output, leap seconds, the years 0 and 9999, and odd JSON. Nothing panicked or was lost unreported.
- A million lines in several shapes, which found bugs 2 and 3.

### Bug 1: Shared undated lines are shown twice with no warning, and make false crash loops
NOTES.md's rule 1 says that no shared line is shown twice, and that there's a warning where the logs
leave that in doubt. In each case below, standard error is empty and the exit code is 0.

**A copy, and the same log after a power cut lost its last line.** `copy` is:

    1970-01-01T00:00:00Z [0.000101] kernel: Linux version 6
    1970-01-01T00:00:08Z [8.234200] kernel: Kernel panic - not syncing: hung task
    1970-01-01T00:00:00Z [0.000202] kernel: Linux version 6
    1970-01-01T00:00:20Z [20.481516] sensor[7]: battery low
    1970-01-01T00:00:25Z [25.161803] sensor[7]: battery at 1%

`later` is the first four of those lines, and then:

    1970-01-01T00:00:00Z [0.000303] kernel: Linux version 6
    2027-01-05T10:00:20Z [20.314159] ntpd[9]: step time server

`boots copy later` should give 3 boots, 1 crash and no loop, or else warn, as it does if the shared
lines have believable dates. It gives 5 boots, 2 crashes and the loop `2 boots: 1,3`. Boot 1's latest
start is 09:58:58, not 09:59:27. It's the same if `later` has half of the fifth line and then zeros.

**Two parts of a log, and then all of it.** `wed` is:

    1970-01-01T00:00:00Z [0.000101] kernel: Linux version 6
    1970-01-01T00:00:20Z [20.481516] sensor[7]: battery low
    1970-01-01T00:00:00Z [0.000202] kernel: Linux version 6
    1970-01-01T00:00:08Z [8.234200] kernel: Kernel panic - not syncing: hung task
    1970-01-01T00:00:00Z [0.000303] kernel: Linux version 6
    1970-01-01T00:00:30Z [30.314159] reboot: Power down
    1970-01-01T00:00:00Z [0.000404] kernel: Linux version 6
    1970-01-01T00:00:40Z [40.271828] sensor[7]: ok

`mon` is its lines 1-2, and `tue` its lines 5-6. `boots mon tue wed` should give 4 boots, or else warn.
It gives 6. Three files of lines 1-4, 7-8 and 3-7, in that order, also give 6, with a loop made of the
one panic.

**A kernel log beside the full log.**

    grep -h kernel: example/syslog.1 example/syslog > kern.log
    boots example/syslog* kern.log

Every line of `kern.log` is in the others, so this should give the README's 5 boots, or else warn. It
gives 10 boots, 4 crashes and two more loops.

### Bug 2: Overlapping files that are named newest first take over a minute

    awk 'BEGIN { for (n = 0; n < 1e6; n++) {
      k = 4999 - int(n / 200); f = sprintf("app.%04d.log", k)
      s = sprintf("2026-12-%02dT%02d:%02d:%02dZ [%d] app: ok", 1 + n / 86400, n / 3600 % 24, n / 60 % 60, n % 60, n)
      print s > f; if (n % 200 == 199) { close(f); if (k) print s > sprintf("app.%04d.log", k - 1) } } }'
    boots app.*.log

README.md says that a million lines take about 2 seconds, even in thousands of files, and NOTES.md that
dated overlap puts files in order whatever their names. This took 71 seconds. With `$(ls -r)` the same
files give the same output in 0.6. A like log in 1,000 files took 14 seconds.

### Bug 3: Rotations from a board that stays at a built-in date take up to a minute

    awk 'BEGIN { for (n = 0; n < 1e6; n++) {
      f = "log." (4999 - int(n / 200)); u = n % 150
      printf "2019-02-14T00:%02d:%02dZ [%d] app: reading %d\n", u / 60, u % 60, u, n > f
      if (n % 200 == 199) close(f) } }'
    boots log.*

README.md gives about 6 seconds for 5,000 undated files with the same times. This took 43, and 68 with
every message the same. With 1970-01-01 as the date it took 14. As one file, it gives the same output
in 0.5.

### For the owner to decide
README.md or NOTES.md allows each of these, or is silent. I saw each one, with no warning.

1. **Should two different logs of one computer be merged, or get a warning?** README.md says to give it
   "one computer's logs". A `syslog` and an `auth.log` of one boot, with a right clock and no line in
   common, give two boots, both `never set`.
2. **Should a year on a shelf cost the earlier boots their dates?** A boot is corrected to 2025-03-01.
   The next wakes to the time at which that one stopped, with no restore line, and is corrected to
   2027-01-05. The first is then `never set`. Only the report's last line hints at why.
3. **Should a replayed banner start a boot?** If a logger restarts and writes the kernel's banner again
   at an uptime of 300, one clean boot with a right clock becomes an unexplained one and a clean one,
   both `never set`. README.md's limits don't list this.
4. **Should a shutdown, and then a clock that's back in 1970, start a boot?** With no banners, a boot
   that ends at an uptime of 22 and one whose first line is at 25 pass for one. The first one's lines
   move to the second one's day, and the second is called clean.
5. **Should logrotate's hourly names be sorted?** `log-2027010410` isn't taken for a rotation, so
   `boots log*` reads `log` first. The older boot is listed last, as `contradicted`, with wrong bounds.
6. **Should a panic count behind the kernel's caller ID?** `kernel: [    9.000000][    T1] Kernel panic`
   leaves its boot unexplained.
7. **Is a MAC address one of the addresses that loops ignore?** Two boots whose last messages differ
   only in `b8:27:eb:01:02:03` and `dc:a6:32:01:02:03` make no loop.
