# Opening Night Odds

Will the show be ready by opening night? This command is for a production manager who wants to know.
You give it a file of jobs, with what each one waits for and its shortest, likeliest and longest
duration. It simulates the schedule many times, and reports the odds of being ready, the likely
finish dates, and the jobs that most threaten the opening. Those are the jobs that are most often on
the critical path, where any delay holds up the whole show.

## Running it
From the top of this project, build the command and run it on the small sample:

    stet build -o tmp/odds
    tmp/odds samples/one-act.txt

That reads [the file below](#the-file) and prints [this report](#the-report), which gives the show
an 81.3% chance. To try your own show, copy the sample and change its dates and jobs. There's also a
sample that's part of the way through its production, and one of 300 jobs:

    tmp/odds samples/one-act-midway.txt
    tmp/odds samples/tempest.txt --trials 1000000 --seed 7 --all --check

| Option | What it does |
|-|-|
| `-n`, `--trials N` | Simulates N schedules, each of which is called a trial. The default is 200,000. |
| `--seed N` | Chooses the random durations. The default is 1, and a seed always reproduces its report. |
| `--all` | Lists every job that isn't done. Without it, the list ends with the 20th job that may overrun, and leaves out any job whose share is 0%, as [The report](#the-report) explains. |
| `--what-if "JOB=TIME"` | Has that job take exactly that long, as in [What if](#what-if). It may be given for several jobs. |
| `--check` | Works out and counts every trial again from the same durations, without vectors, and stops if a trial or a count differs. |

It exits with 0 after a report, 1 for a mistake in the file (such as a circle of jobs), 2 for a wrong
option or a file that can't be read, and 3 if the report couldn't be written.

## The file
A file has the show's calendar, and then a line for each job. These are the lines of
samples/one-act.txt:

    show:   The Bear
    starts: 2027-02-01
    opens:  2027-02-18 19:30
    days:   Mon Tue Wed Thu Fri
    hours:  09:00-17:00
    closed: 2027-02-15

    // job          | shortest | likeliest | longest | waits for
    Design          | 1d       | 2d        | 3d
    Build the set   | 3d       | 4d        | 8d      | Design
    Paint the set   | 1d       | 1.5d      | 3d      | Build the set
    Hang lights     | 6h       | 1d        | 2d      | Design
    Focus lights    | 3h       | 4h        | 1d      | Hang lights, Paint the set
    Sew costumes    | 4d       | 6d        | 10d     | Design
    Fit costumes    | 4h       | 1d        | 2d      | Sew costumes
    Dress rehearsal | 1d       | 1d        | 2d 4h   | Focus lights, Fit costumes

- `starts` and `opens` are required. `days` and `hours` are the working week, and default to those
  above. `closed` lists any dates off. `today` and a sixth column are for
  [a show that's under way](#mid-production).
- A duration is working time, such as `45m`, `1.5d` or `2h 30m`. A day is as long as `hours` says.
  A point can't come directly after a unit's letter, so `2d.4h` is refused. Write `2d 4h` or `2d4h`,
  or for a fraction of an hour, `2d .4h` or `2d0.4h`.
- Jobs can be in any order. Names ignore case, and can't contain `,` or `|`. A name can't begin
  with one of the calendar's settings, such as `closed:`, even with characters that can't be seen,
  such as a no-break space, around or inside the word. A name with only such characters is refused.
- A line that begins with `//` is a comment.
- A line whose first visible character is `#` is refused, unless a digit from 0 to 9 comes directly
  after the `#`. So `#2 electric` and `Hang the # 1 boom` are good names. But that also makes
  `#2nd coat | 1d | 1d | 2d` a job, even if you meant to comment out `2nd coat`.
- A closed date that changes nothing, or a job that's waited for twice, may be a typo. It gets a
  warning on standard error, and the report is still written.

## The report
This is the report for that file:

    The Bear opens on Thu 18 Feb 2027 at 19:30.
    8 jobs, 200,000 trials, seed 1

    CALENDAR
      Work begins: Mon 1 Feb 2027
      Working week: Mon Tue Wed Thu Fri, 09:00-17:00
      Closed: Mon 15 Feb 2027
      Working time before opening: 13d

    ODDS OF BEING READY: 81.3% (range 81.0-81.5%)
    162,522 trials on time, 37,478 late

    LIKELY FINISH
      10% chance by Tue 16 Feb 2027
      50% chance by Wed 17 Feb 2027
      80% chance by Thu 18 Feb 2027
      95% chance by Fri 19 Feb 2027

      Done by the end of  Chance       Range
      Fri 12 Feb 2027       6.1%    6.0-6.3%           ######
      Tue 16 Feb 2027      25.9%  25.6-26.1%           #####################
      Wed 17 Feb 2027      55.4%  55.1-55.7%           ##############################
      Thu 18 Feb 2027      81.3%  81.0-81.5%  opening  ###########################
      Fri 19 Feb 2027      95.5%  95.4-95.7%  late     ###############
      Mon 22 Feb 2027      99.6%  99.5-99.7%  late     #####

    HOW OFTEN EACH JOB IS ON THE CRITICAL PATH
      Job              When late        Range  When on time        Range  May overrun
      Dress rehearsal       100%  99.9-100.0%          100%  99.9-100.0%        1d 4h
      Design                100%  99.9-100.0%          100%  99.9-100.0%           1d
      Sew costumes         66.8%   66.3-67.3%         56.3%   56.0-56.5%           4d
      Fit costumes         66.8%   66.3-67.3%         56.3%   56.0-56.5%           1d
      Build the set        33.2%   32.7-33.7%         43.8%   43.5-44.1%           4d
      Paint the set        33.2%   32.7-33.7%         43.8%   43.5-44.1%        1d 4h
      Focus lights         33.2%   32.7-33.7%         43.8%   43.5-44.1%           4h
      Add --all to see the other 1 job.

    Each range is a 95% confidence interval. It covers only the luck of the draw, which more
    trials reduce, and not any error in the estimates.

Check the calendar first, since a stray working day or a lost day off changes the odds and can't be
refused. "Work begins" is the first working day on or after `starts`. "Closed" has each closed date
on a worked weekday, from `starts` to the later of opening day and the longest schedule's finish.
"Working time before opening" is the most that a trial can take and be on time.

Each duration is drawn from a triangular distribution, and rounded to a whole minute. The ranges are
Wilson intervals. A finish date means the end of that day's work, which is too late on the day of a
matinee. "May overrun" is a job's longest duration minus its likeliest. Look first at jobs that are
critical more often when the show is late than when it's on time, and may overrun by a lot.

The list of jobs ends with the 20th that may overrun. A job whose "May overrun" is 0, such as a
milestone or one with a what-if, is ranked and listed like any other, but uses up no place. If there
are fewer than 20, the list has every job whose share of the late trials isn't 0%, or of all the
trials if none is late.

## Mid-production
With `today`, the file tells how things stand before that day's work, and working time counts from
the later of `starts` and `today`. This is samples/one-act-midway.txt:

    show:   The Bear
    starts: 2027-02-01
    today:  2027-02-09
    opens:  2027-02-18 19:30
    closed: 2027-02-15

    // job          | shortest | likeliest | longest | waits for                  | status
    Design          | 1d       | 2d        | 3d      |                            | done
    Build the set   | 3d       | 4d        | 8d      | Design                     | done
    Paint the set   | 1d       | 1.5d      | 3d      | Build the set              | left 2h, 4h, 1d 4h
    Hang lights     | 6h       | 1d        | 2d      | Design                     | not before 2027-02-11 13:00
    Focus lights    | 3h       | 4h        | 1d      | Hang lights, Paint the set
    Sew costumes    | 4d       | 6d        | 10d     | Design                     | left 1d, 2d 4h, 5d
    Fit costumes    | 4h       | 1d        | 2d      | Sew costumes
    Dress rehearsal | 1d       | 1d        | 2d 4h   | Focus lights, Fit costumes

| Status | What it means |
|-|-|
| none | The job hasn't begun. |
| `done` | It takes no more time, and is never listed as a threat. |
| `left 1d, 2d 4h, 4d` | It's under way. These are the shortest, likeliest and longest time remaining, and stand in for its estimates. |
| `not before 2027-03-01`, `not before 2027-03-01 14:00` | It starts once its waits are done, and the first working moment at or after that time has come. A date alone means 00:00. |

- The words of a status ignore case. No status changes another job's drawn durations.
- `done` and `left` need `today`, and all that the job waits for has to be done. Some job has to be
  left to do.
- A `today` that's earlier than `starts` gets a warning if any job is done or under way, since one of
  the dates may be in the wrong year. The report is still written.
- `not before` works with or without `today`, and may be after opening. Its job's shortest duration
  can't be 0. It gets a warning if it's earlier than `starts`.

The report then counts the progress, its calendar runs from today, and it shows which date to
renegotiate:

    The Bear opens on Thu 18 Feb 2027 at 19:30.
    8 jobs (2 done, 2 under way), 200,000 trials, seed 1

    CALENDAR
      Today: Tue 9 Feb 2027
      Work resumes: Tue 9 Feb 2027
      Working week: Mon Tue Wed Thu Fri, 09:00-17:00
      Closed: Mon 15 Feb 2027
      Working time before opening: 7d

    ODDS OF BEING READY: 92.5% (range 92.3-92.6%)
    ...

    HOW OFTEN EACH DATE IS ON THE CRITICAL PATH
      Job          Not before             When late       Range  When on time       Range
      Hang lights  Thu 11 Feb 2027 13:00      13.0%  12.4-13.6%         70.6%  70.4-70.9%

A date is critical if holding its job one working minute longer would delay the show. Each
`not before` that still has working time before it gets a row. A job whose only follower is left
waiting for a date isn't critical.

## What if
To see what a promise would buy, fix a job's time for one run. The Tempest's odds are 81.5% as the
file stands, and with the revolve pinned down:

    $ tmp/odds samples/tempest.txt --what-if "Build the revolve=7d 4h"
    The Tempest opens on Fri 19 Mar 2027 at 19:30.
    300 jobs, 200,000 trials, seed 1
    What if: Build the revolve takes 7d 4h
    ...

    ODDS OF BEING READY: 94.6% (range 94.4-94.7%)

- The job takes exactly that long in every trial, so its "May overrun" is 0. For a job that's under
  way, it's the time remaining. The job still keeps to its waits and its `not before`.
- Every other job has the same drawn durations, so two reports with one seed compare fairly. The
  calendar, the counts of jobs and the warnings don't change.
- The name is all that comes before the last `=`, and ignores case. The duration is written as in the
  file. A job can have only one what-if.
- **The time has to be from the job's shortest to its longest,** or within its `left` if it's under
  way. To try less or more, widen the estimate in the file. A job that's done can't be given any time.
- A what-if that can't be used is a wrong option. The message quotes it and says why.

## Limits
- **Longer `hours` lengthen every estimate that's in days,** since a day is as long as `hours` says.
  To try overtime, write the estimates in hours first.
- **Some slips leave a sensible file, and can't be refused.** They change the odds with no message:
  - A job runs onto a comment, and is lost.
  - A `closed` line runs onto a comment or the title, and its days off are lost.
  - The file is cut short.
  - A job is "commented out" with another mark, such as `;`, and so is still a job.

  So check the report's CALENDAR and its count of jobs, though neither shows a wait that's cut off.
- A doubled space or a zero-width space makes a different name, so it escapes the check for a
  repeated job.
- A direction mark, as a Hebrew name or title may have, is printed as U+FFFD in the heading and in a
  "What if" line. The table of jobs leaves it out, so for a what-if, copy such a name from the file.

## Speed
Each vector lane carries one trial, and all cores are used. These times are for the 300 jobs of
samples/tempest.txt on four cores, in about 3 MB of memory.

| Trials | AVX-512 | AVX2 |
|-|-|-|
| 200,000 | 6 ms | 9 ms |
| 200,000 with `--check` | 0.2 s | |
| 100,000,000 | 1.1 s | 2.3 s |

Most trials take a shortcut, which changes no result:
1. A short pilot run finds the jobs that come close to being critical (src/pilot.stet). In the large
   sample, that's about a third of them.
2. The other jobs aren't drawn, but are guessed to take their longest. So most of the plan folds into
   constants (src/network.stet).
3. Both passes run over what's left, for 64 trials at once in 16-bit lanes (src/shortcut.stet). If no
   guessed job is critical even at its longest, the trial's finish and critical jobs are exact.
4. The few other trials are done again with every job drawn, 32 at once in 32-bit lanes
   (src/passes.stet).

A run does all its trials in that last way, which is about five times slower, if the production often
takes 65,535 working minutes or more (136 days of eight hours), or a job that matters may run 68 such
days over or under its likeliest. So does a run that's too short for a useful pilot.

The wait for a date is simulated as one more job, of a fixed length (src/progress.stet). So it counts
toward those 136 days, and `--check` covers it like any other job. Progress or a few dates don't slow
the large sample down. With a date that matters on every one of its jobs, it takes nearly twice as
long.

## How sure it is
The proofs run from a file's jobs, once they're read, to the counts that the report is written from.
**Reading the file, counting working time on the calendar and printing the report are only tested,**
so each rule below relies on those tests too.

The proofs hold for every plan, seed and number of trials, with or without what-ifs. They don't say
that a run ends, or that it never stops with a panic. They rely on the claims of Stet's libraries,
and on its fold over the cores giving a plain loop's result.

### Your file is read as you meant it
These rules are proved:
- A file with a circle, even among jobs that are done, gets no report. Nor does any other file that's
  refused.
- A job waits for just the jobs that its line names and that aren't marked `done`, and for its
  `not before`.
- Every job's name has a character that can be seen. If its very first character is `#`, a digit
  comes next.

The rest of the reading is only tested, in part by generating files and putting slips in them:
- A file with no mistake is accepted, and the waits, estimates, `left` and `not before` that are
  simulated are the ones on each job's line.
- Comments, settings and the spellings of a name are read as this page says.
- Each mistake and warning gets its message, and exactly the jobs in circles are named.
- The right characters count as unseen, and none of them hides a `#` or turns a calendar setting into
  a job.

### Each schedule keeps to your waits, dates and progress
These rules are proved:
- Each job starts as soon as its waits are done and its `not before` has come, and no sooner. No work
  is done before the later of `starts` and `today`. The show is ready when its last job is.
- A job's drawn duration is within its estimate. A job that's under way carries on at once, and takes
  a time within its `left`. One that's done takes no time, and nothing waits for it.
- A job is critical just if one more minute on it would delay the show.
- Just the `not before` dates that still have working time before them are simulated. Each is critical
  just when a job that filled that time would be.

These are only tested:
- The working minutes before opening or a `not before`, and each working day's date, are those that
  a walk through the real days gives.
- The random numbers are xoshiro128++'s, and the durations are triangular. The proofs only hold the
  vector code to the plain formulas.
- Whole files with progress, dates and what-ifs get the same counts as in a model that goes by the
  wall clock. `--check` doesn't repeat that, since it starts from the same working minutes as the
  vectors do.

### The counts are exact, and a seed repeats them
These rules are proved:
- Every trial has the same finish and critical jobs as in the plain version, which works through one
  schedule at a time. That holds whether or not it takes [the shortcut](#speed).
- Each trial that was asked for is counted once. It's on time just if it takes no more than the
  working time before opening. The counts of finishes on each working day, and of each job and date
  being critical when late and when on time, are exact too. So a seed always gives the same counts.
- If a file is accepted, no trial's finish is too late to count or to have a date.
- With `--check`, no report is written until the recount has agreed with its counts.

These are only tested:
- The recount for `--check` notices a wrong trial or count.
- The shortcut gives up a trial only when it has to. Giving up more would only be slower.
- The built program, with its real vectors and threads, gives the large sample the same report as a
  version with no shortcut did, on 1, 3 and 4 cores, and passes `--check`.

Some things are checked as the program runs. It stops if a sum overflows, if the shortcut's network
is malformed, or if adding the dates to the plan makes a circle. Only a bug could cause those.

### Two reports compare fairly
These rules are proved:
- A job's drawn duration depends only on its estimate, its place among the file's jobs, the seed and
  the trial's number. So more trials extend a run, while reordering the jobs may change the draws.
- Each what-if's job takes exactly the time asked for, in every trial, and that's within its estimate.
  Every other job takes what it would without the option, and the waits, the calendar, the statuses
  and the warnings don't change.

These are only tested:
- One job's status leaves every other job's estimate alone, and so changes none of their draws.
- A good what-if is accepted, its name and its duration are read as in the file, and one that can't
  be used gets its message.

### The report shows what was simulated
These rules are proved:
- The report is written from the run's own counts, from the calendar that gave the odds and the finish
  dates, and from just the what-ifs that were given, in their order.
- "Closed" is written from just that calendar's closed dates on worked weekdays, from its first day to
  the later of opening day and the last finish date that was allowed for.
- Cutting the ranked jobs down to the worst threats keeps the same jobs that may overrun as it would
  if there were no others, and every job that's ranked above the last of those.

All that the report prints from those is only tested:
- Its percentages, ranges and finish dates are right, and each `not before` has its own counts.
- Its CALENDAR is the file's, and "Closed" has each date once, in order, and stops where it should.
- It has a "What if" line for each what-if, with the right job and time.
- It ranks the jobs, leaves out those that are done, knows which may overrun, and has 20 places for
  those.

## Working on it
To check a change, run `stet prove --thorough` and then `stet test --thorough --scripts`.
slow/long-run.sh compares 100,000,000 trials with a saved report, and is run by hand. NOTES.md has
the rules that must always hold.

| To change | Start in src/ with |
|-|-|
| How a file is read and checked | production.stet, which calls outline.stet, status.stet, waits.stet and warnings.stet |
| What's simulated | model.stet, progress.stet and what_ifs.stet |
| What counts as the right answer | chains.stet for a finish and a critical job, and questions.stet for the counts |
| How the trials are run and counted | simulation.stet, worker.stet, queue.stet and tally.stet |
| `--check` | recount.stet and plain.stet |
| The report | report.stet and odds.stet |

The longer arguments of the proofs are in src/proofs/. A module's tests are beside it, and those of
the whole command are in src/end_to_end/, with their saved reports in test/reports/.
