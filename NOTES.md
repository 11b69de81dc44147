# Notes

## Open questions
None.

## Rules that must always hold
1. Removing overlap loses no line, and shows no shared line twice. Where the logs leave that in
   doubt, there's a warning. The exceptions are identical lines that pass for overlap, and shared
   undated lines that don't line up and aren't any file's first from an uptime of 5 seconds.
2. Lines keep their order within a boot, whatever the calendar clock did. With `--journal`, that's
   the order of their uptimes, and for ties the order in which they were first read.
3. A clock correction alone never starts a new boot.
4. A line from before the clock was set is dated backward from the correction, by its uptime. The
   exception is a sleep that passes for a correction.
5. A boot that never learned the time gets only bounds from its neighbors. If the clock was right at
   each line that dates a boot, and drifted by no more than 200 parts in a million, the bounds on
   every boot and line hold its true time.
6. A boot whose kernel logged a panic is a crash, with any of the labels below and whatever follows.
   Any other boot is called clean or crashed only if its last lines say so.
7. A crash loop holds only boots that failed in a row, with the same last message.
8. A boot that only restored a stored time never gets an exact date. The exceptions are a restore whose
   jump first shows over 2 seconds after its line, a line that's later than rule 12 allows, and a sleep
   that passes for a correction.
9. The time that a boot restored never costs another boot its date, with or without `--not-before`.
   This has the same exceptions as rule 8.
10. Drift of up to 200 parts in a million, fast or slow, never costs a boot its date, however quick
    the restart. The exception is shared wake times.
11. Another program's line never makes a crash, except for systemd freezing and the user's own
    `--crash` phrases.
12. A line that's late within the allowances never splits its boot. Its uptime may be below the
    previous line's by up to 10 seconds and 5% of that, or by up to 1 second and half of that.
13. With `--journal`, two entries are in the same boot exactly when they have the same boot ID,
    whatever their clocks, uptimes and messages say.
14. However journal exports overlap, and in whatever order they're named, each entry that isn't
    ignored is shown exactly once. Entries with the same boot ID, time, uptime and tagged message are
    the same entry.
15. A journal entry whose `_TRANSPORT` isn't `kernel` never passes for the kernel's, whatever its name
    or message.
16. `--lines` prints every line that isn't ignored, in the same order as without `--ignore`, and none
    that is.
17. An unexplained boot's last message is never an ignored line, so long as the boot has one that isn't.
18. A shutdown line that another program passes on, tag and all, never changes how a boot ended, unless
    the user named it. It's a line like any other, which shows that the boot was still running.
19. A date that a clock was corrected from never reorders files. The exception is a correction that no
    file shows, and that can't be told from files being out of order.
20. Completing a cut line never adds a panic to the log: the whole line is shown once, where another
    file has it anyway. As in rule 1, the lines at that join may only pass for overlap.

## Other rules
Reading
- A plain log's line is `TIME UPTIME MESSAGE`.
- Blank lines are ignored, zero bytes end a line, and bytes that aren't UTF-8 become U+FFFD. Half a
  character is dropped from the end of a line that has no newline.
- A timestamp inside a message starts no new line, since it may be a quotation.
- In a printed message, a tab becomes a space, and any other control character U+FFFD.
- A line with an uptime of a billion seconds or more is skipped. Logs whose boots add up to over
  1,000 years are refused. The options' dates must be in the years 1970 to 2999.
- A number at the end of a file's name counts rotations, so a higher one is older. But if all of a
  log's numbers are 1970 or more, they're times, and a higher one is newer. `.old` counts as 0.
- Each gap in a log's counts gets one warning, by the names alone, even if another log's files fill
  it. The file with no number may follow 0 or 1. Dates and times have no gaps, and there's no such
  warning with `--keep-order`. The output and the exit code are the same.
- A file's last line, if it has no newline, is completed from another file that has more of it, but only
  where the two are then joined at that line, so that it's shown once. Otherwise it stays as it is.
- Two completions are tried: the one whose earlier lines line up furthest back, and then the one in the
  nearest file that lines up at all. None is if the line, whole and as it is, lines up at least as far.
- Where a file begins with the lines that the one before it ends with, they're counted once. There's a
  warning if they hold a boot's start or a banner, and none has a believable date. Any other match
  needs such a date.
- A date is *false* if any file shows a boot restoring it, showing it before its restore line, or being
  corrected from it to a believable one. A correction from one file's last line to the next one's first
  counts too, if that clock is behind an earlier one in its file. Between logs, a log's rotations count
  as one file.
- A false date never moves a file out of the order that the names or the command line give. It joins a
  file only to the one before it, and doesn't spare the warning. A rotation, or any file with
  `--keep-order`, then has to reach that one's end. Any other file may also lie inside it, as a copy.
- Overlap that holds any other believable date puts files in order, whatever the names or options say.
  A date that two boots in one file both show doesn't count. Nor does one from before all that count
  toward the range, if it wouldn't be believed had every clock counted. That may be a built-in date.
- A fall in uptime that rule 12 allows is no restart when overlap is judged, either.
- Files that share a dated line but don't line up are both kept, with a warning.
- Each file's first line with an uptime of 5 seconds or more is looked for in the joined log. If an
  identical line from another file is kept as well, a warning names the file and says that `boots may be
  listed twice`, even for a chance match. A line that the file has itself doesn't count. No file gets
  that warning twice, and the output and the exit code are the same.

The journal
- With `--journal`, a line is a JSON object. `__REALTIME_TIMESTAMP` is its time and
  `__MONOTONIC_TIMESTAMP` its uptime, each a string of digits that counts microseconds. `_BOOT_ID` is
  32 lowercase hex digits. Any other line is skipped, as is one with a time after the year 9999.
- Blank lines, zero bytes, bytes that aren't UTF-8 and the limits on uptimes are as in a plain log. A
  cut last line is skipped, even if another file has all of it.
- `MESSAGE` is a string, or an array of whole numbers from 0 to 255, in which bad UTF-8 becomes U+FFFD.
  Anything else is an empty message. Newlines become spaces, and then spaces and tabs at either end
  go. A carriage return stays, like any other control character.
- Any other field that isn't a non-empty string is missing. If a name comes twice, the last counts.
- A message gets a tag in front, and a space unless it's empty. The tag is `kernel:` if `_TRANSPORT`
  and `SYSLOG_IDENTIFIER` are both `kernel`, and otherwise `NAME[PID]:`. NAME is `SYSLOG_IDENTIFIER`,
  else `_COMM`, else `unknown`, with each space, tab, newline or colon turned into `_`. PID is the
  first of `_PID` and `SYSLOG_PID` that's all digits, else `?`.
- The tagged message is what's printed, and what all phrases are looked for in.
- Files are read in the order of their names, as plain logs are, or as given with `--keep-order`.
  There are no warnings about overlap or missing rotations, and dates never put files in order.
- Each file orders its boots by their first entries in it, even ones that another file has too, and
  the list respects every file's order. Of the boots that could come next, the one that was read first
  does. If no list can respect every file, all the boots are listed as they were first read, with a
  warning that doesn't change the exit code.

Labels and phrases
- A built-in phrase counts only at the start of a message, or after its labels, in any case. The
  user's own count anywhere, and their case has to match.
- A tag is a word that ends with a colon. Before it may come a host, a priority, or both in that
  order. A priority is any other word with a dot in it.
- After `kernel:` may come one number of seconds in square brackets, padded or not, and then a
  program's own tag. The number isn't the uptime.
- Any run of spaces and tabs may follow each label. Only the number needs none.
- Panics, the kernel's faults and banners count only straight after `kernel:` and its number, or at
  the message's very start. systemd's freezing counts only if `systemd[1]:` is the program's own tag,
  so not where another program passes on a container's.
- A built-in sign of a shutdown that begins with a tag, such as `systemd[1]:`, `init:` or `reboot:`,
  counts only where that's the line's own tag, or comes straight after `kernel:` and its number. One
  with no tag, such as `System is rebooting`, counts after any program's tag.
- `The system is going down` is no sign if `for suspend`, `for hibernate` or `for hybrid-sleep` follows.

Ignored lines
- A line is ignored if its message has an `--ignore` phrase anywhere in it, in the same case. That's
  the message as it was logged, with its labels and the kernel's seconds, and with a tab still a tab.
- An ignored line still counts toward overlap, restarts, restores, dates, RAN and endings. So the last
  two minutes, and the 10 minutes in which an unexplained ending is a failure, include the chatter.

Boots and clocks
- In a plain log, a second copy of a boot's kernel banner starts a new boot, even if the uptime didn't
  fall, or fell no more than rule 12 allows. Without a larger fall or that banner, a gap in the logs
  can't be told from a clock correction.
- That copy has to match whole, labels and all, since two loggers may each write one boot's banner. So
  `kernel: [0.1] Linux version 6` after `kernel: [0.0] Linux version 6` starts no boot.
- A correction is a change in calendar time less uptime of over 2 seconds, plus 200 parts in a
  million of the time since the last one.
- A jump from a sleep, or from local time that moves with no offset in the log, counts as a correction.
  So does one from a logger that stamps old kernel lines as it reads them.
- A clock that was never corrected is believed unless something in the logs speaks against it, and is
  marked `unconfirmed`. So a lone boot in 2019 is believed.
- A boot is dated by its last correction to a believable time. If the clock is then lost again, the
  later lines are counted forward.
- A line with an earlier clock that's logged after a correction, but has a lower uptime, is late. It
  doesn't undo the correction, and is dated backward from it. With the same uptime, it's late if it
  shows the clock that was just replaced.
- A boot with restore lines is dated only by a correction that first shows over 2 seconds of uptime
  after each of them. With none it's `never set`, whatever its clock showed before. A jump that's
  only there because a line was logged late isn't such a correction, and nor is one that reached the
  log before the restore line did. A line that still shows the restored time, at the uptime of the
  first change after it, counts as late.
- Without `--not-before`, no date before 2001 is believed, and gaps of over a year part the rest into
  groups. The newest group is real. An older one is real if a clock was corrected into it, and no one
  boot showed both it and a later group that some clock was corrected into. The believable range starts
  with the oldest real group, even if false ones follow it, or in 2001 if that's the oldest of all.
- In a boot with a restore line, only the corrections that could date it count toward that range.
  Nothing else that its clock showed counts, even its wake time.
- An uncorrected boot never learned the time if another woke within 5 seconds of the same date.
  A wake time is a boot's first line's time less its uptime, with no allowance for drift.
  A boot with a restore line counts as that other only if its log shows the clock jump away from the
  date, no more than 2 seconds after its first restore line and before any second one.
- The *least* of a span of time is that span less a 5,000th, which is rounded down to a microsecond.
- A dated boot takes up the time from its latest start to its earliest end. Those are the time of the
  line that dates it, less the least of that line's uptime, and plus the least of the time from there
  to its latest line, as the lines are dated.
- A `never set` boot takes up the least of its uptime. A contradicted one takes up that, or what it
  would if dated, whichever is less.
- Dates fit if there's room, from one boot's earliest end to a later one's latest start, for the boots
  between. An exact fit counts. Bounds count from those same two times.
- Where boots' dates don't fit, corrected ones win over unconfirmed ones, then the choice that
  keeps more dates, and then the earlier boot.
- Times are printed in UTC and rounded down, except that an upper bound is rounded up.

Endings and loops
- A boot's first panic decides its ending, wherever it comes. Other signs, including the user's own,
  count only in the last two minutes.
- Of a fault such as an oops and a shutdown, the one that's later in the log decides, even if it was
  logged late. The last two minutes are counted back from the last line in the log.
- A boot's last message is the line that decided its ending, even if that's ignored. If none did, it's
  the last line in the log that isn't ignored, or the boot's last line if they all are.
- A crash is a failure, and so is an unexplained ending within 10 minutes of startup.
- The last boot may still be running. With no sign of an ending it's listed as unexplained, with a
  note that says so, and is kept out of crash loops.
- Two boots are enough for a loop. Numbers and addresses in their messages are ignored, with the limits
  that README.md gives. The kernel's seconds, and the blanks after them, are left out of the message
  that's compared and printed.
