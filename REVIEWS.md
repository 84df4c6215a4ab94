# Reviews

## 2027-01-06, of e14d896
One small bug, in refusing a mistake. No well-formed file gave wrong odds, dates or ranking, and
nothing panicked.

### Bug: an unseen character lets a calendar setting become a job
- **Input:** samples/one-act.txt, where the `closed` line begins with a no-break space (U+00A0) and
  has run into a job. A byte-order mark there does the same.

      sed 's/^closed:.*/\xc2\xa0& Print posters | 1d | 1d | 2d/' samples/one-act.txt > show.txt

- **Right answer:** exit code 1, with `line 7: this has both the setting "closed" and a job`, as it
  gets without that character. README.md says that a name can't begin with a calendar setting, and
  by rule 7 a mistake is reported. Such characters are already skipped before `//` and `#`.
- **What it did:** exit code 0 and no message, with 9 jobs and odds of 95.6%. The day off is lost.
  With the two lines written properly, the odds are 81.3%. It takes two slips at once, and the report
  does say "Closed: none".

### For the owner to decide
These look deliberate, but could hurt a user.
1. **A what-if outside its job's estimates is refused** (the open question in NOTES.md). On The
   Tempest, `Build the revolve=4d`, `Build the revolve=15d` and `Dress rehearsal=4h` all exit with 2,
   and a job of one fixed length can't be changed at all. The ticket sets no range. README.md's way
   around it is to edit the file, which also moves the odds that you compare with: widening the
   revolve's shortest to 3d takes them from 81.5% to 83.8%, before any what-if.
2. **A `today` before `starts` gets no warning,** even with jobs done. In samples/one-act-midway.txt,
   `today: 2026-02-09` for 2027 gives 98.8% in place of 92.5%. CALENDAR does show the date. The same
   wrong year in a `not before` gets a warning.
3. **Other comment marks still make a job.** Add `; Build the set | 6d | 9d | 16d | Design` to
   samples/one-act.txt, and 81.3% falls to 52.6% with no message. So it does with `--`, `/`, `/*`, `%`,
   a full-width `#`, or README.md's `#` and a digit. The same line with no mark escapes the check for a
   repeated job if its name has a doubled space or a zero-width space.
4. **A file that's cut short may be accepted.** Cut samples/one-act-midway.txt before its last
   `, Fit costumes`, and it gives 98.8%, still with 8 jobs. Only the missing last line break could tell.
5. **A `closed` line that runs onto the title is lost,** as NOTES.md says of a comment. That gives
   95.5% for 81.3%, though the heading and CALENDAR both show it.
6. **A direction mark (U+200F) in a Hebrew name or title** is printed as U+FFFD in the heading and the
   "What if" line. The jobs' table leaves it out, so a name copied from there is refused as a what-if.

### What was tried
- 3,000 random files, of which 2,609 were accepted, against a separate model of the whole report apart
  from its bars and spacing. It tries one more minute on each job and date. The files mixed what-ifs,
  progress, dates, ties, jobs of no length, days of 1 minute to 24 hours, matinees, leap days, odd
  names and CR LF, with 1 to 1,500 trials. Every report and refusal agreed.
- What-ifs at and past each end of their range, on done and begun jobs, and empty, huge, unquoted or
  not in UTF-8. One gave the same report on 1 to 4 cores, and about the same speed at 100,000,000 trials.
- Finishes around 65,535 and 2^32 minutes, the years 0 and 9999, and circles that touch.
- A file cut at every byte, doubled, empty, in UTF-16, through a link and through a pipe. Also the
  report as input, and a full disk.
- At 200,000 trials, 300 jobs with every possible wait take 7 s with `--check`. Far past the spec's
  size, 1,500 such jobs take 48 s without it, and a chain of 100,000 takes 15 s. A ring of 100,000 is
  named in 0.2 s.

### What's called proved
In a scratch copy, all 212 claims were still proved with these three slips. The tests catch each one.
- Once any job is done, every job that hasn't begun takes just its likeliest. README.md called "No
  status changes another job's draws" proved, but that claim is about a helper, and none says that
  the file's estimates reach the trials unchanged. It's now listed as only tested.
- The report prints only its last what-if. README.md had said that just those lines' wording is tested.
- Only the first of a job's waits is read. README.md now names waits among what's only tested.
