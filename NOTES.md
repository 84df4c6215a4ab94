# Notes

## Rules that must always hold
1. No job starts before all that it waits for is done, or before its `not before`, and no remaining
   work is done before `today`. The show isn't ready until every job is.
2. Given the same durations, every trial has the same finish and the same critical jobs as in the
   plain version, and every count agrees too, with or without progress and dates.
3. The same file, seed and number of trials give me the same report, on any machine.
4. If jobs wait on each other in a circle, I'm told which ones, and I get no odds.
5. A job never takes less than my shortest estimate, or more than my longest. If it's under way,
   those are the ones after `left`. If it's done, it never adds time or shows as a threat.
6. Every trial that I asked for is counted once, and is on time only if it's done by opening.
7. A mistake in my file is reported, and never quietly changes the odds. So a line that begins with
   `#` and no digit is never counted as a job, and a character that I can't see never turns a
   calendar setting, or a line with no name, into one. README.md's Limits has the slips that can't
   be told from a sensible file.
8. The calendar and the what-ifs in my report are just those that its odds were worked out with.
9. No status or what-if changes another job's drawn durations, so two reports compare fairly.
10. Jobs that can't overrun never push a job that can off the list of threats.

## Other rules
The schedule:
- Durations are working time, on one calendar for the whole company. Paint doesn't dry, and
  deliveries don't travel, on a day off.
- Jobs don't compete for crew, and each duration is drawn by itself.
- Working hours are one stretch within a day, with no breaks or clock changes.
- Every job on a tied longest path is critical, and so is a date that ties with its job's waits.

Reading the file:
- Each part of a duration, such as `0.33h`, is rounded to the nearest minute. Its units are lower
  case, even after `left`. A job may take `0`.
- A job that's done or under way still needs three good estimates, and its waits still have to name
  jobs.
- The unseen characters are Unicode's spaces, controls and default-ignorable characters. They're
  skipped before `//` and `#`, but the digit after `#` can have nothing before it. They're also
  skipped inside a setting's word at the start of a job's name, apart from a plain space.

Refusals and warnings:
- A file is refused if it has no jobs, a repeated job, setting or weekday, or no working time before
  opening, counting from `today` if that's later than `starts`.
- A line break other than LF or CR LF inside a line is refused as a line break, even if it's inside
  a setting's word.
- A file is refused if its longest schedule is over 2^32 - 1 working minutes, or runs past the year
  9999. That schedule is of the work that's left, and includes waiting for dates.
- A `not before` on a job whose shortest is 0 is refused even once its date has passed.
- All circles are reported at once, each as one ring and any other jobs caught in it. A job that
  only waits for a circle isn't named. A circle is named ahead of a job that began too soon, or a
  file whose jobs are all done. Of other mistakes, just the first one found is reported.
- What-ifs are read after the file, so its refusal or its warnings come first. Just the first
  what-if that can't be used is reported.
- A closed date gets a warning if it's repeated, on a weekday that isn't worked, before `starts`, or
  after both the opening and the longest schedule's finish. No date gets one just for being before
  `today`.

The report:
- Jobs are ranked by how often they're critical when late, or when on time if no trial is late. Ties
  go to the job that may overrun by more. Without `--all`, a job with a share of 0% isn't listed.
- The chart leaves out the earliest and latest 1% of trials, and has at most 20 rows. A row is marked
  "late" if its day's work ends after the opening, so one that's marked "opening" has just the odds
  of being ready.
- 0% and 100% mean none and all of the trials. Ranges are rounded outward.
