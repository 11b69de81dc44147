# Reviews

Bugs 4, 5 and 7 are fixed, and so is the second case of bug 9. The cases of bug 1 now get a warning,
and bug 11 is down to bug 3's time. The other bugs stay, and the owner has settled the eleven questions
as the program answers them. README.md lists both among its limits.

## 2027-01-07, at c8b966b
I read all of the source, and tried these on the built program:

- 5,000 made-up histories, with restores, built-in dates and cut last lines, against what really
  happened. Each was given as rotations, as copies of the folder in order, and as shuffled copies.
  Only the shuffled copies broke a rule, in 45 histories, as in bug 1.
- 1,500 more with random `--ignore` phrases, as a plain log and as shuffled journal exports that
  overlap. The rows and last messages were right, and the two forms agreed.
- Cut, padded and joined gzip files, pipes, links, a file named twice, a full disk, the program's own
  output, leap seconds, the years 0 and 9999, and odd JSON. Nothing panicked or was lost unreported.
- A million lines in several shapes, which found bugs 2 and 3.

### Bug 1: Shared undated lines are shown twice with no warning, and make false crash loops
NOTES.md's rule 1 says that no shared line is shown twice, and that there's a warning where the logs
leave that in doubt. In each case below, standard error is empty and the exit code is 0.

**A copy, and the same log after a power cut lost its last line.** `copy` is:

    1970-01-01T00:00:00Z [0.000101] kernel: Linux version 6
    1970-01-01T00:00:08Z [8.234200] kernel: Kernel panic - not syncing: hung task
    1970-01-01T00:00:00Z [0.000202] kernel: Linux version 6
    1970-01-01T00:00:20Z [20.481516] sensor[7]: battery low
    1970-01-01T00:00:25Z [25.161803] sensor[7]: battery at 1%

`later` is the first four of those lines, and then:

    1970-01-01T00:00:00Z [0.000303] kernel: Linux version 6
    2027-01-05T10:00:20Z [20.314159] ntpd[9]: step time server

`boots copy later` should give 3 boots, 1 crash and no loop, or else warn, as it does if the shared
lines have believable dates. It gives 5 boots, 2 crashes and the loop `2 boots: 1,3`. Boot 1's latest
start is 09:58:58, not 09:59:27. It's the same if `later` has half of the fifth line and then zeros.

**Two parts of a log, and then all of it.** `wed` is:

    1970-01-01T00:00:00Z [0.000101] kernel: Linux version 6
    1970-01-01T00:00:20Z [20.481516] sensor[7]: battery low
    1970-01-01T00:00:00Z [0.000202] kernel: Linux version 6
    1970-01-01T00:00:08Z [8.234200] kernel: Kernel panic - not syncing: hung task
    1970-01-01T00:00:00Z [0.000303] kernel: Linux version 6
    1970-01-01T00:00:30Z [30.314159] reboot: Power down
    1970-01-01T00:00:00Z [0.000404] kernel: Linux version 6
    1970-01-01T00:00:40Z [40.271828] sensor[7]: ok

`mon` is its lines 1-2, and `tue` its lines 5-6. `boots mon tue wed` should give 4 boots, or else warn.
It gives 6. Three files of lines 1-4, 7-8 and 3-7, in that order, also give 6, with a loop made of the
one panic.

**A kernel log beside the full log.**

    grep -h kernel: example/syslog.1 example/syslog > kern.log
    boots example/syslog* kern.log

Every line of `kern.log` is in the others, so this should give the README's 5 boots, or else warn. It
gives 10 boots, 4 crashes and two more loops.

### Bug 2: Overlapping files that are named newest first take over a minute

    awk 'BEGIN { for (n = 0; n < 1e6; n++) {
      k = 4999 - int(n / 200); f = sprintf("app.%04d.log", k)
      s = sprintf("2026-12-%02dT%02d:%02d:%02dZ [%d] app: ok", 1 + n / 86400, n / 3600 % 24, n / 60 % 60, n % 60, n)
      print s > f; if (n % 200 == 199) { close(f); if (k) print s > sprintf("app.%04d.log", k - 1) } } }'
    boots app.*.log

README.md says that a million lines take about 2 seconds, even in thousands of files, and NOTES.md that
dated overlap puts files in order whatever their names. This took 71 seconds. With `$(ls -r)` the same
files give the same output in 0.6. A like log in 1,000 files took 14 seconds.

### Bug 3: Rotations from a board that stays at a built-in date take up to a minute

    awk 'BEGIN { for (n = 0; n < 1e6; n++) {
      f = "log." (4999 - int(n / 200)); u = n % 150
      printf "2019-02-14T00:%02d:%02dZ [%d] app: reading %d\n", u / 60, u % 60, u, n > f
      if (n % 200 == 199) close(f) } }'
    boots log.*

README.md gives about 6 seconds for 5,000 undated files with the same times. This took 43, and 68 with
every message the same. With 1970-01-01 as the date it took 14. As one file, it gives the same output
in 0.5.

### For the owner to decide
README.md or NOTES.md allows each of these, or is silent. I saw each one, with no warning.

1. **Should two different logs of one computer be merged, or get a warning?** README.md says to give it
   "one computer's logs". A `syslog` and an `auth.log` of one boot, with a right clock and no line in
   common, give two boots, both `never set`.
2. **Should a year on a shelf cost the earlier boots their dates?** A boot is corrected to 2025-03-01.
   The next wakes to the time at which that one stopped, with no restore line, and is corrected to
   2027-01-05. The first is then `never set`. Only the report's last line hints at why.
3. **Should a replayed banner start a boot?** If a logger restarts and writes the kernel's banner again
   at an uptime of 300, one clean boot with a right clock becomes an unexplained one and a clean one,
   both `never set`. README.md's limits don't list this.
4. **Should a shutdown, and then a clock that's back in 1970, start a boot?** With no banners, a boot
   that ends at an uptime of 22 and one whose first line is at 25 pass for one. The first one's lines
   move to the second one's day, and the second is called clean.
5. **Should logrotate's hourly names be sorted?** `log-2027010410` isn't taken for a rotation, so
   `boots log*` reads `log` first. The older boot is listed last, as `contradicted`, with wrong bounds.
6. **Should a panic count behind the kernel's caller ID?** `kernel: [    9.000000][    T1] Kernel panic`
   leaves its boot unexplained.
7. **Is a MAC address one of the addresses that loops ignore?** Two boots whose last messages differ
   only in `b8:27:eb:01:02:03` and `dc:a6:32:01:02:03` make no loop.

## 2027-01-07, at c21108b
A second look at the same code. I read the source, and tried what the first review didn't: clocks that
wake in the future, several old dates at once, sleeps, another machine's messages inside the log, how
numbers are written, mixed file names, and what a cut line is completed from. The numbers below carry
on from the first review. In each bug, standard error is empty and the exit code is 0.

Nothing panicked on 30,000 random sets of small files that overlap and repeat, with mixed options.
The wrong format, xz, UTF-16 and a folder are all reported. Half a million boots, a million restore
lines, a year of daily copies of the folder, 5,000 journal exports and 300 `--ignore` phrases each
took under 2 seconds. Half a million boots took 360 MB, where README.md says up to 175.

### Bug 4: One boot that wakes in the future makes every date wrong

    1970-01-01T00:00:00Z [0] kernel: Linux version 6
    2026-10-01T10:00:20Z [20] ntpd[9]: step time server
    2027-11-20T03:00:00Z [0] kernel: Linux version 6
    2026-10-02T10:00:20Z [20] ntpd[9]: step time server
    1970-01-01T00:00:00Z [0] kernel: Linux version 6
    2026-10-03T10:00:20Z [20] ntpd[9]: step time server

All three were corrected, so by SPEC.md and NOTES.md's rule 4 they started on 1, 2 and 3 October 2026.
That's what it says if line 3 has 2027-09-20. As it is, today or with `--not-after 2027-12-31`, boots 1
and 3 are `never set`, and boot 3's bounds rule out its true time. Boot 2 gets 2027-11-20, which is
still to come, as `unconfirmed`. README.md says that means "never corrected". NOTES.md's line on gaps
of over a year allows this, but here it believes the wrong clock over the correction that replaced it.

### Bug 5: A container's or a guest's shutdown turns the host's crash into a clean ending

    2027-01-05T10:00:00Z [0] kernel: Linux version 6
    2027-01-05T10:01:00Z [60] kernel: Internal error: Oops: 17 [#1] SMP ARM
    2027-01-05T10:01:05Z [65] conmon[812]: systemd[1]: Shutting down.
    2027-01-05T10:01:30Z [90] sensor[7]: ok
    2027-01-05T10:05:00Z [0] kernel: Linux version 6
    2027-01-05T10:06:00Z [60] kernel: Internal error: Oops: 17 [#1] SMP ARM

The host never shut down, so this is two crashes and a loop, as it is without line 3. NOTES.md already
sets a container's systemd apart when it freezes. But boot 1 is `clean`, and there's no loop, even
with `--ignore conmon`. It's `clean` with `--journal` too. So is an oops that's followed by the entry
`reboot: Power down` from `qemu`, with `_TRANSPORT` `stdout`, which rule 15 says can't pass for the
kernel's.

### Bug 6: A sleep gives a restored boot an exact date, and costs another boot its own

    2026-12-01T08:00:00Z [0] kernel: Linux version 6
    2026-12-01T09:00:00Z [3600] kernel: reboot: Power down
    1970-01-01T00:00:02Z [2] systemd[1]: System time before build time
    2026-06-01T00:00:00Z [2.5] app: up
    2026-06-01T00:01:00Z [62.5] kernel: PM: suspend entry (deep)
    2026-06-01T00:11:00Z [63] kernel: PM: suspend exit

By rules 8 and 9, boot 1 keeps 2026-12-01 and boot 2 is `never set`, as they are without the last
line. Instead boot 2 is `corrected`, to 2026-06-01T00:09:57Z, and boot 1 is `contradicted`, with
bounds before June. README.md says that a sleep can move its own boot's lines, and rule 4 has that
exception, but rules 8 and 9 don't.

### Bug 7: A newer built-in date costs the older boots their corrected dates

    1970-01-01T00:00:00Z [0] kernel: Linux version 6
    2024-03-01T10:00:20Z [20] ntpd[9]: step time server
    2025-06-01T00:00:00Z [0] kernel: Linux version 6
    2027-01-05T10:00:20Z [20] ntpd[9]: step time server

This is a board that came off a shelf with newer firmware. A clock was corrected to 2024-03-01, and no
boot showed both that and a later date, so by NOTES.md boot 1 started at 2024-03-01T10:00:00Z. It does
if line 3 has 1970. As it is, it's `never set`. Unlike in question 2, boot 2 never showed boot 1's year.

### Bug 8: Files that are given oldest first are put out of order
`log.1`, `saved` and `log` each hold `2027-01-0DT10:00:00Z [0] kernel: Linux version 6`, where D is 1,
2 and 3. README.md says to give files that aren't rotations oldest first, so `boots log.1 saved log`
should list the three days in order, as it does with `--keep-order`. It lists 1 and 3 January, and then
2 January as `contradicted`, with bounds from the 3rd. It's the same for one of logrotate's own
backups, such as `log.1-2027010206.backup`, in place of `saved`.

### Bug 9: A last line with no newline is replaced by a different line

    printf '2027-01-05T10:00:00Z [5] app: a\n2027-01-05T10:00:01Z [6] app: sent 1' > c.1
    printf '2027-01-05T10:00:01Z [6] app: sent 10\n' > c
    boots --lines c.1 c

The two aren't identical, and the files share nothing else, so rule 1 asks for three lines or a
warning. `sent 1` is gone. A line can also be taken from another boot:

    b='1970-01-01T00:00:00Z [0] kernel: Linux version 6\n' k='1970-01-01T00:00:08Z [8] kernel: '
    printf "1970-01-01T00:00:50Z [50] app: a\n$b$k" > k.1
    printf "${b}1970-01-01T00:00:09Z [9] app: up\n$b${k}Kernel panic\n" > k
    boots k.1 k

The logs hold one panic, in boot 4, so by rule 6 boot 2 is unexplained. It's a crash, which quotes
boot 4's panic and makes a loop with it.

### Bug 10: Some numbers and addresses still keep boots out of a loop
NOTES.md says that loops ignore them. Take two boots that end at an uptime of 20, and then a third.
There's no loop if they end with `ups: battery at 3%` and `ups: battery at 2.5%`. Nor is there for
`temp -1 C` and `temp 1 C`, the padded `rss:  912` and `rss: 1024`, or `2001:db8::a1` and `2001:db8::1`.

### Bug 11: Undated rotations are four times slower still if each lacks its last newline

    awk 'BEGIN { for (k = 0; k < 5000; k++) { f = "log." (5000 - k)
      for (u = 0; u < 200; u++)
        printf "%s1970-01-01T00:%02d:%02dZ [%d] app: %d", u ? "\n" : "", u / 60, u % 60, u, k > f
      close(f) } }'
    boots log.*

README.md gives about 6 seconds for these. They took 47. With a newline added to each file, the same
output took 12, which is bug 3's case.

### For the owner to decide
Questions 1 to 7 are still open. NOTES.md or the report's last line allows each of these, or is silent.

8. **Should dates with dots be sorted as dates?** `sys-2027.01.01` to `sys-2027.01.03` are taken for
   the counts 1 to 3. So they're read newest first, though they were given oldest first, and two of
   three corrected boots are `contradicted`.
9. **Should a log with both counts and dates in its names get a warning?** After a switch to dated
   names, `m.2 m.1 m-20270103` is read with the newest file first, and its boot is `contradicted`.
10. **Should an old built-in date cost the boots near it their dates?** Two boots wake to 2025-01-01,
    and are corrected to 2025-09-01 and 2027-01-05. The first is `never set`. This is question 2 again,
    but on a board that keeps no time at all.
11. **Should a boot that runs past `--not-before` be dated?** With a right clock, lines on 2026-12-28
    and 2027-01-05, and `--not-before 2027-01-01`, it's `never set`, with the bounds `?..?`. README.md
    says that means it "never showed a believable time".
