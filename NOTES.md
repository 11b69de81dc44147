# Notes

## Rules that must always hold
1. Removing overlap loses no line, and shows no shared line twice. Where the logs leave that in doubt,
   there's a warning. A cut line that's completed is shown once, where another file has it anyway, so
   it never adds a panic. The exceptions are identical lines that pass for overlap, and shared undated
   lines that don't line up and aren't any file's first from an uptime of 5 seconds.
2. A date that a clock was corrected from never reorders files. The exception is a correction that no
   file shows, and that can't be told from files being out of order.
3. Lines keep their order within a boot, whatever the calendar clock did. With `--journal`, that's
   the order of their uptimes, and for ties the order in which they were first read.
4. Neither a clock correction alone nor a late line starts a new boot. A late line's uptime may be below
   the previous line's by up to 10 seconds and 5% of that, or by up to 1 second and half of that.
5. With `--journal`, two entries are in the same boot exactly when they have the same boot ID, and
   they're the same entry if their time, uptime and tagged message match too. However exports overlap,
   and in whatever order they're named, each entry that isn't ignored is shown exactly once.
6. A line from before the clock was set is dated backward from the correction, by its uptime. The
   exception is a sleep that passes for a correction.
7. A boot that never learned the time gets only bounds from its neighbors. If the clock was right at
   each line that dates a boot, and drifted by no more than 200 parts in a million, the bounds on
   every boot and line hold its true time.
8. Drift of up to 200 parts in a million, fast or slow, never costs a boot its date, however quick
   the restart. The exception is shared wake times.
9. A boot that only restored a stored time never gets an exact date, and the time that a boot restored
   never costs another boot its date, with or without `--not-before`. The exceptions are a restore whose
   jump first shows over 2 seconds after its line, a line that's later than rule 4 allows, and a sleep
   that passes for a correction.
10. A boot whose kernel logged a panic is a crash, with any of a logger's labels and whatever follows.
    Any other boot is called clean or crashed only if its last lines say so.
11. Another program's line never makes a crash, except for systemd freezing and the user's own `--crash`
    phrases. A journal entry whose `_TRANSPORT` isn't `kernel` never passes for the kernel's, whatever
    its name or message.
12. A shutdown line that another program passes on, tag and all, never changes how a boot ended, unless
    the user named it. It's a line like any other, which shows that the boot was still running.
13. A crash loop holds only boots that failed in a row, with the same last message.
14. `--lines` prints every line that isn't ignored, in the same order as without `--ignore`, and none
    that is. An unexplained boot's last message is never an ignored line if it has one that isn't.

## Other rules
These are the ones that neither SPEC.md nor README.md gives.

### Reading and printing
- Blank lines are ignored, zero bytes end a line, and bytes that aren't UTF-8 become U+FFFD. In a plain
  log, half a character is dropped from the end of a line that has no newline.
- A byte order mark is dropped at the start of a plain log, and at the start of any row of an export.
- A line with an uptime of a billion seconds or more is skipped. Logs whose boots add up to over
  1,000 years are refused. The options' dates must be in the years 1970 to 2999.
- In a printed message, a tab becomes a space, and any other control character U+FFFD.
- Times are printed in UTC and rounded down, except that an upper bound is rounded up.

### Files' names
- A number at the end of a file's name counts rotations, so a higher one is older. But if all of a
  log's numbers are 1970 or more, they're times, and a higher one is newer. `.old` counts as 0.
- Each gap in a log's counts gets one warning, by the names alone, even if another log's files fill
  it. The file with no number may follow 0 or 1. There's no such warning with `--keep-order`.

### Overlap in plain logs
- Where a file begins with the lines that the one before it ends with, they're counted once. There's a
  warning if they hold a boot's start or a banner, and none has a believable date. Any other match
  needs such a date. A late line, as in rule 4, is no boot's start here either.
- A date is *false* if any file shows a boot restoring it, showing it before its restore line, or being
  corrected from it to a believable one. A correction from one file's last line to the next one's first
  counts too, if that clock is behind an earlier one in its file. Between logs, a log's rotations count
  as one file.
- A false date joins a file only to the one before it, and doesn't spare the warning. A rotation, or any
  file with `--keep-order`, then has to reach that one's end.
- Any other believable date puts files in order even with `--keep-order`. But a date that two boots in
  one file both show doesn't count. Nor does one from before all that count toward the believable dates,
  if it wouldn't be believed had every clock counted. That may be a built-in date.
- Files that share a dated line but don't line up are both kept, with a warning.
- The warning that boots may be listed twice names the file, and no file gets it twice. A line that the
  file repeats itself doesn't cause it.
- The first completion that's tried for a cut line is the one whose earlier lines line up furthest back,
  and the second is the one in the nearest file that lines up at all. None is tried if the line, whole
  and as it is, lines up at least as far.

### The journal
- A line is a JSON object. `__REALTIME_TIMESTAMP` is its time and `__MONOTONIC_TIMESTAMP` its uptime,
  each a string of digits that counts microseconds. `_BOOT_ID` is 32 lowercase hex digits. Any other
  line is skipped, as is one with a time after the year 9999, or a cut one that another file has whole.
- `MESSAGE` is a string, or an array of whole numbers from 0 to 255, in which bad UTF-8 becomes U+FFFD.
  Anything else is an empty message. Newlines become spaces, and then spaces and tabs at either end
  go. A carriage return stays, like any other control character.
- Any other field that isn't a non-empty string is missing. If a name comes twice, the last counts.
- The tag is `kernel:` if `_TRANSPORT` and `SYSLOG_IDENTIFIER` are both `kernel`. Otherwise its NAME is
  `SYSLOG_IDENTIFIER`, else `_COMM`, else `unknown`, with each space, tab, newline or colon turned into
  `_`. Its PID is the first of `_PID` and `SYSLOG_PID` that's all digits, else `?`. A space follows the
  tag unless the message is empty.
- Exports are read in the same order as plain logs, with no warnings about overlap or missing rotations.
- Each export orders its boots by their first entries in it, even ones that another has too, and the
  list respects every export's order. Of the boots that could come next, the one that was read first
  does. If no list can respect them all, the boots are listed as they were first read, with a warning.

### Labels and phrases
- A tag is a word that ends with a colon. Before it may come a host, a priority, or both in that
  order. A priority is any other word with a dot in it.
- After `kernel:` may come one number of seconds in square brackets, padded or not, and then a
  program's own tag. The number isn't the uptime.
- Any run of spaces and tabs may follow each label. Only the number needs none.
- Every built-in phrase counts, in any case, at a message's very start and straight after `kernel:` and
  its number. Panics, the kernel's faults and banners count nowhere else.
- One that begins with a tag, such as `systemd[1]: Freezing execution` or `reboot: Power down`, also
  counts where that's the line's own tag. Any other, such as `System is rebooting` or a restore line,
  also counts after any program's tag.
- The user's phrases see a message as it was logged, with its labels and the kernel's seconds, and with
  a tab still a tab. They don't see the time or the uptime.

### Clocks and dates
- A correction is a change in calendar time less uptime of over 2 seconds, plus 200 parts in a
  million of the time since the last one.
- The line that dates a boot is the first to show its last correction to a believable time, or its
  first line if it's `unconfirmed`. If the clock is then lost again, the later lines are counted forward.
- A line with an earlier clock that's logged after a correction, but has a lower uptime, is late. It
  doesn't undo the correction, and is dated backward from it. With the same uptime, it's late if it
  shows the clock that was just replaced.
- After a restore, a jump that's only there because a line was logged late is no correction, and nor is
  one that reached the log before the restore line did. A line that still shows the restored time, at
  the uptime of the first change after it, counts as late.
- A boot's wake time is its first line's time less its uptime. A boot with a restore line has one only
  if its log shows the clock jump away from that date, no more than 2 seconds after its first restore
  line and before any second one.
- The *least* of a span of time is that span less a 5,000th for drift, which is rounded down to a
  microsecond.
- A dated boot takes up the time from its latest start to its earliest end. Those are the time of the
  line that dates it, less the least of that line's uptime, and plus the least of the time from there
  to its latest line, as the lines are dated. A `never set` boot takes up the least of its uptime. A
  contradicted one takes up that, or what it would if dated, whichever is less.
- Dates fit if there's room, from one boot's earliest end to a later one's latest start, for the boots
  between. An exact fit counts. Bounds count from those same two times.
- Where boots' dates don't fit, corrected ones win over unconfirmed ones, then the choice that
  keeps more dates, and then the earlier boot.

### Endings and loops
- Of two signs, the one that's later in the log decides, even if it was logged late. The last two
  minutes are counted back from the last line in the log.
- Within one line, a panic wins over a `--crash` phrase, that over a `--clean` phrase, and that over any
  other built-in sign.
- The kernel's seconds, and the blanks after them, are left out of a loop's message, both when it's
  compared and when it's printed.
