# Notes

## Rules that must always hold
1. No job starts before all that it waits for is done, and the show isn't ready until every job is.
2. Given the same durations, every trial has the same finish and the same critical jobs as it has
   when it's worked out by itself in the plain way.
3. The same file, seed and number of trials give me the same report, on any machine.
4. If jobs wait on each other in a circle, I'm told which ones, and I get no odds.
5. A job never takes less than my shortest estimate, or more than my longest. If it's under way,
   those are the ones after `left`, and if it's done it takes no more time.
6. Every trial that I asked for is counted once, and is on time only if it's done by opening.
7. A mistake in my file is reported, and never quietly changes the odds.
8. A line that begins with `#` and no digit is never counted as a job.
9. The calendar in my report is the one that my odds were worked out on.
10. No job starts before its `not before`, and no remaining work is done before `today`.
11. A job that's done never adds time or shows as a threat.
12. With progress and dates, every trial and count still agrees exactly with the plain version.
13. No status changes another job's drawn durations.
14. The what-ifs that a report shows are just those that its odds were worked out with.
15. A what-if changes no other job's drawn durations, so that two reports compare fairly.
16. Jobs that can't overrun never push a job that can off the list of threats.
17. A character that I can't see never turns a calendar setting, or a line with no name, into a job.

## Other rules
- A job is critical in a trial if it has no slack against that trial's own finish. So every job on a
  tied longest path is critical, and so is a date that ties with its job's waits.
- Durations are working time, on one calendar for the whole company. Paint doesn't dry, and
  deliveries don't travel, on a day off.
- Jobs don't compete for crew, so a job starts as soon as all that it waits for is done, and its
  `not before` has come. Each duration is drawn by itself.
- A closed date or a wait that does nothing gets a warning, and isn't refused. So does a
  `not before` whose date is earlier than `starts`, and a `today` that's earlier than `starts` once
  any job is done or under way. Nothing gets one just for being before `today`.
- A slip that leaves a sensible file, such as a stray working day or a `closed` line that runs onto
  a comment, can't be refused under rule 7. So the report shows its calendar, before the odds.
- A finish on the very minute of opening is on time. Finish dates count whole days. So a row of the
  chart is marked "late" if its day's work ends after the opening, as on the day of a matinee, and a
  row that's marked "opening" has just the odds of being ready.
- Work begins at the start of the first working day on or after the later of `starts` and `today`.
  Working hours are one stretch within a day, with no breaks or clock changes.
- Each part of a duration, such as `0.33h`, is rounded to the nearest minute. A job may take `0`.
  A point directly after a unit's letter, as in `2d.4h`, is taken for a slip and refused.
- A file is refused if it has no jobs, no working time before opening, a repeated job, setting or
  weekday, a line break other than LF or CR LF inside a line, or a longest schedule of over
  2^32 - 1 working minutes or past the year 9999. That schedule is of the work that's left, and
  includes waiting for dates. A `today` that leaves no working time before opening is refused too.
- A job that's done or under way still needs three good estimates, and its waits still have to name
  jobs. A circle is named ahead of a job that began too soon, or a file whose jobs are all done.
- The words of a status ignore case, but the units after `left` are lower case, as in any duration.
- A `not before` on a job whose shortest is 0 is refused even once its date has passed.
- The unseen characters are Unicode's spaces, controls and default-ignorable characters. They're
  skipped before `//` and `#`, but the digit after `#` can have nothing before it.
- By rule 17, they're also skipped inside a setting's word at the start of a job's name, apart from a
  plain space. A line break inside the line is still refused as a line break.
- A closed date gets a warning if it's repeated, on a weekday that isn't worked, before `starts`, or
  after both the opening and the longest schedule's finish.
- All circles are reported at once, each as one ring and any other jobs caught in it. A job that
  only waits for a circle isn't named. Of other mistakes, just the first one found is reported.
- A what-if is a wrong option if it's below its job's shortest or above its longest, by rule 5. For a
  job that's under way those are the ones after `left`, and one that's done can only be given 0.
- What-ifs are read after the file, so its refusal or its warnings come first. Just the first
  what-if that can't be used is reported.
- "Closed" and the warnings go by the file's own longest schedule, even if a what-if shortens it.
- A trial's durations depend on the seed, the trial's number and the order of the jobs in the file.
  So more trials extend a run, while reordering the jobs changes the draws.
- Jobs are ranked by how often they're critical when late, or when on time if no trial is late. Ties
  go to the job that may overrun by more. Without `--all`, a job with a share of 0% isn't listed,
  and the list ends with the 20th job that may overrun, even if the next job can't.
- The chart leaves out the earliest and latest 1% of trials, and has at most 20 rows.
- 0% and 100% mean none and all of the trials. Ranges are rounded outward.
