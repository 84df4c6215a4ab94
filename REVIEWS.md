# Reviews

## 2027-01-06, of e14d896
One small bug, in refusing a mistake. No well-formed file gave wrong odds, dates or ranking, and
nothing panicked.

### Bug: an unseen character lets a calendar setting become a job
- **Input:** samples/one-act.txt, where the `closed` line begins with a no-break space (U+00A0) and
  has run into a job. A byte-order mark there does the same.

      sed 's/^closed:.*/\xc2\xa0& Print posters | 1d | 1d | 2d/' samples/one-act.txt > show.txt

- **Right answer:** exit code 1, with `line 7: this has both the setting "closed" and a job`, as it
  gets without that character. README.md says that a name can't begin with a calendar setting, and
  by rule 7 a mistake is reported. Such characters are already skipped before `//` and `#`.
- **What it did:** exit code 0 and no message, with 9 jobs and odds of 95.6%. The day off is lost.
  With the two lines written properly, the odds are 81.3%. It takes two slips at once, and the report
  does say "Closed: none".

### For the owner to decide
These look deliberate, but could hurt a user.
1. **A what-if outside its job's estimates is refused** (the open question in NOTES.md). On The
   Tempest, `Build the revolve=4d`, `Build the revolve=15d` and `Dress rehearsal=4h` all exit with 2,
   and a job of one fixed length can't be changed at all. The ticket sets no range. README.md's way
   around it is to edit the file, which also moves the odds that you compare with: widening the
   revolve's shortest to 3d takes them from 81.5% to 83.8%, before any what-if.
2. **A `today` before `starts` gets no warning,** even with jobs done. In samples/one-act-midway.txt,
   `today: 2026-02-09` for 2027 gives 98.8% in place of 92.5%. CALENDAR does show the date. The same
   wrong year in a `not before` gets a warning.
3. **Other comment marks still make a job.** Add `; Build the set | 6d | 9d | 16d | Design` to
   samples/one-act.txt, and 81.3% falls to 52.6% with no message. So it does with `--`, `/`, `/*`, `%`,
   a full-width `#`, or README.md's `#` and a digit. The same line with no mark escapes the check for a
   repeated job if its name has a doubled space or a zero-width space.
4. **A file that's cut short may be accepted.** Cut samples/one-act-midway.txt before its last
   `, Fit costumes`, and it gives 98.8%, still with 8 jobs. Only the missing last line break could tell.
5. **A `closed` line that runs onto the title is lost,** as NOTES.md says of a comment. That gives
   95.5% for 81.3%, though the heading and CALENDAR both show it.
6. **A direction mark (U+200F) in a Hebrew name or title** is printed as U+FFFD in the heading and the
   "What if" line. The jobs' table leaves it out, so a name copied from there is refused as a what-if.

### What was tried
- 3,000 random files, of which 2,609 were accepted, against a separate model of the whole report apart
  from its bars and spacing. It tries one more minute on each job and date. The files mixed what-ifs,
  progress, dates, ties, jobs of no length, days of 1 minute to 24 hours, matinees, leap days, odd
  names and CR LF, with 1 to 1,500 trials. Every report and refusal agreed.
- What-ifs at and past each end of their range, on done and begun jobs, and empty, huge, unquoted or
  not in UTF-8. One gave the same report on 1 to 4 cores, and about the same speed at 100,000,000 trials.
- Finishes around 65,535 and 2^32 minutes, the years 0 and 9999, and circles that touch.
- A file cut at every byte, doubled, empty, in UTF-16, through a link and through a pipe. Also the
  report as input, and a full disk.
- At 200,000 trials, 300 jobs with every possible wait take 7 s with `--check`. Far past the spec's
  size, 1,500 such jobs take 48 s without it, and a chain of 100,000 takes 15 s. A ring of 100,000 is
  named in 0.2 s.

### What's called proved
In a scratch copy, all 212 claims were still proved with these three slips. The tests catch each one.
- Once any job is done, every job that hasn't begun takes just its likeliest. README.md called "No
  status changes another job's draws" proved, but that claim is about a helper, and none says that
  the file's estimates reach the trials unchanged. It's now listed as only tested.
- The report prints only its last what-if. README.md had said that just those lines' wording is tested.
- Only the first of a job's waits is read. README.md now names waits among what's only tested.

## 2027-01-06, second review, of 9f54817
One more small bug, of the same kind as the one above, which is still there. No well-formed file gave
a wrong answer, and nothing panicked.

### Bug: a job with no name is accepted if its cell has an unseen character
- **Input:** samples/one-act.txt, with a last line whose name is just a no-break space (U+00A0), as a
  blank cell in a pasted table may be. U+3000 and U+200B do the same.

      { cat samples/one-act.txt; printf '\302\240| 6d | 9d | 16d | Design\n'; } > show.txt

- **Right answer:** exit code 1, with `line 18: the job has no name`, as it gets with a plain space.
  The two lines look the same, and by rule 7 a mistake is reported. The check for a repeated job
  already ignores a no-break space at the end of a name.
- **What it did:** exit code 0 and no message, with 9 jobs and odds of 52.6%, where the sample has
  81.3%. The second worst threat is a row with no name. A stray comma at the end of another job's waits
  is then accepted too, though it's otherwise refused.

### Another input for the first review's bug
The no-break space may also come before the colon, as French typing puts it. This gives 95.6% with
no message, and is refused if the space is a plain one.

    sed 's/^closed:\(.*\)/closed\xc2\xa0:\1 Print posters | 1d | 1d | 2d/' samples/one-act.txt > show.txt

### For the owner to decide
These break no written rule, but could hurt a user.
1. **Longer `hours` make the jobs longer too, so overtime can lower the odds.** In
   samples/one-act.txt, `hours: 09:00-22:00` adds five hours a day, and 81.3% falls to 80.4%. If the
   same estimates are first written in hours, it rises to 100%. README.md does say that a day is as
   long as `hours`, but someone who tries overtime this way would conclude that it buys nothing.
2. **Jobs that can't overrun can crowd the real threat out of the 20 that are listed.** Add 14
   milestones such as `Sign-off 1 | 0 | 0 | 0 | Preview` to The Tempest. The odds stay at 81.5%, but
   all 14 are listed at 100%, and "Build the revolve" is shown only with `--all`. Yet pinning that job
   down gives 94.6%. A chain of 14 fixed five-minute jobs after the preview also hides it.
3. **A job that runs onto a comment is lost, if nothing waits for it.** NOTES.md names this gap for
   `closed`, where CALENDAR shows it. For a job, only the count of jobs does. With the small sample's
   dress rehearsal, it gives 7 jobs and 98.9% for 81.3%.
4. **A point in place of a space is read as a fraction.** `2d.4h` is 2d 24m. As the small sample's
   longest dress rehearsal, it gives 84.6% for 81.3% with no message.
5. **LIKELY FINISH's four lines don't mark a matinee's day as late.** With the small sample opening at
   11:00 on Thu 18 Feb, the odds are 62.6%, but just below is "80% chance by Thu 18 Feb 2027". The
   chart does mark that day, and README.md explains it.

### What was tried
- **The shortcut at size,** since the first review's random files had at most 1,500 trials. 3,531
  generated plans had 12 to 600 jobs and 4,097 to 1,100,001 trials. They were layers, grids, trees and
  fans, with ties, repeated waits, progress, dates, what-ifs and finishes near 65,535 minutes. All
  passed `--check`, and a `--no-avx512` build gave each the same report, in at most 1.2 s.
- **The odds against sums that share none of the program's random numbers.** Nine cases of 1 to 300
  jobs in a chain, with 100,000,000 to 5,000,000,000 trials, were within 1.1 standard errors of the
  exact odds. Over 2,000 seeds, the 95% range held the exact odds 95.4% of the time. A separate
  simulation of The Tempest, of 100,000 trials, agreed on the odds to 0.1 of a point, and on every
  job's two shares to 0.8.
- **27,038 slips of one character** in samples/one-act-midway.txt. 22,507 were refused, and 4,500 left
  the calendar, the odds and the finish dates alone. The other 31 made another valid date or duration.
- Options that were repeated, joined, misspelled or at their limits. Odd spellings of durations, hours
  and closed dates. Names with accents typed two ways, wide characters, or a leading `-` or `@`. A job
  that waits for itself, a Latin-1 file, a folder as the file, and a closed standard output.
