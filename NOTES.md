# Notes

## Open questions
- **What does a line look like?** SPEC.md doesn't say. We read `TIME UPTIME MESSAGE`.
- **Is it overlap, or a second boot that logged the same lines?** Without a clock, two boots can
  write exactly the same lines. Where a file begins with the lines that the one before it ends with,
  we count them once, and warn. Any other match needs a line with a believable date.
- **Did a boot whose clock was never corrected know the time?** We believe it unless something in
  the logs speaks against it, and mark it as unconfirmed.

## Rules that must always hold
1. Removing overlap loses no line, and shows no shared line twice.
2. Lines keep their order within a boot, whatever the calendar clock did.
3. A clock correction alone never starts a new boot.
4. A line from before the clock was set is dated backward from the correction, by its uptime.
5. A boot that never learned the time gets only bounds from its neighbors, and they never rule out
   a time at which it could have run.
6. A boot is called clean or crashed only if its last lines say so, and a panic is never clean.
7. A crash loop holds only boots that failed in a row, with the same last message.
