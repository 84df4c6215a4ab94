# Opening Night Odds

Will the show be ready by opening night? This command simulates a production's schedule many times.
It reports the odds of being ready, the likely finish dates, and how often each job is on the
critical path when the show runs late.

    stet build -o tmp/odds
    tmp/odds samples/one-act.txt
    tmp/odds samples/tempest.txt --trials 1000000 --seed 7 --all --check

| Option | What it does |
|-|-|
| `-n`, `--trials N` | Simulates N schedules. The default is 200,000. |
| `--seed N` | Chooses the random durations. The default is 1, and a seed always reproduces its report. |
| `--all` | Lists every job, and not just the 20 worst threats. |
| `--check` | Works out every trial again without vectors, and stops if the two differ. |

It exits with 0 after a report, 1 for a mistake in the file (such as a circle of jobs), 2 for a wrong
option or a file that can't be read, and 3 if the report couldn't be written.

## The file

    show:   The Bear
    starts: 2027-02-01
    opens:  2027-02-18 19:30
    days:   Mon Tue Wed Thu Fri
    hours:  09:00-17:00
    closed: 2027-02-15

    // job          | shortest | likeliest | longest | waits for
    Design          | 1d       | 2d        | 3d
    Build the set   | 3d       | 4d        | 8d      | Design
    Paint the set   | 1d       | 1.5d      | 3d      | Build the set
    Hang lights     | 6h       | 1d        | 2d      | Design
    Focus lights    | 3h       | 4h        | 1d      | Hang lights, Paint the set
    Sew costumes    | 4d       | 6d        | 10d     | Design
    Fit costumes    | 4h       | 1d        | 2d      | Sew costumes
    Dress rehearsal | 1d       | 1d        | 2d 4h   | Focus lights, Fit costumes

- `starts` and `opens` are required. `days` and `hours` are the working week, and default to those
  above. `closed` lists any dates off.
- A duration is working time, such as `45m`, `1.5d` or `2h 30m`. A day is as long as `hours` says.
- Jobs can be in any order. Names ignore case, and can't contain `,` or `|`.
- A line that begins with `//` is a comment.

## The report

    The Bear opens on Thu 18 Feb 2027 at 19:30.
    8 jobs, 200,000 trials, seed 1

    ODDS OF BEING READY: 81.3% (range 81.0-81.5%)
    162,522 trials on time, 37,478 late

    LIKELY FINISH
      10% chance by Tue 16 Feb 2027
      50% chance by Wed 17 Feb 2027
      80% chance by Thu 18 Feb 2027
      95% chance by Fri 19 Feb 2027

      Done by the end of  Chance       Range
      Fri 12 Feb 2027       6.1%    6.0-6.3%           ######
      Tue 16 Feb 2027      25.9%  25.6-26.1%           #####################
      Wed 17 Feb 2027      55.4%  55.1-55.7%           ##############################
      Thu 18 Feb 2027      81.3%  81.0-81.5%  opening  ###########################
      Fri 19 Feb 2027      95.5%  95.4-95.7%  late     ###############
      Mon 22 Feb 2027      99.6%  99.5-99.7%  late     #####

    HOW OFTEN EACH JOB IS ON THE CRITICAL PATH
      Job              When late        Range  When on time        Range  May overrun
      Dress rehearsal       100%  99.9-100.0%          100%  99.9-100.0%        1d 4h
      Design                100%  99.9-100.0%          100%  99.9-100.0%           1d
      Sew costumes         66.8%   66.3-67.3%         56.3%   56.0-56.5%           4d
      Fit costumes         66.8%   66.3-67.3%         56.3%   56.0-56.5%           1d
      Build the set        33.2%   32.7-33.7%         43.8%   43.5-44.1%           4d
      Paint the set        33.2%   32.7-33.7%         43.8%   43.5-44.1%        1d 4h
      Focus lights         33.2%   32.7-33.7%         43.8%   43.5-44.1%           4h
      Add --all to see the other 1 job.

    Each range is a 95% confidence interval. It covers only the luck of the draw, which more
    trials reduce, and not any error in the estimates.

Each duration is drawn from a triangular distribution, and rounded to a whole minute. The ranges are
Wilson intervals. "May overrun" is a job's longest duration minus its likeliest. Look first at jobs
that are critical more often when the show is late than when it's on time, and may overrun by a lot.

## Speed
Each vector lane carries one trial, and all cores are used. These times are for the 300 jobs of
samples/tempest.txt on four cores, in about 3 MB of memory.

| Trials | AVX-512 | AVX2 |
|-|-|-|
| 200,000 | 6 ms | 9 ms |
| 200,000 with `--check` | 0.2 s | |
| 100,000,000 | 1.1 s | 2.3 s |

Most trials take a shortcut, which changes no result:
1. A short pilot run finds the jobs that come close to being critical (src/pilot.stet). In the large
   sample, that's about a third of them.
2. The other jobs aren't drawn, but are guessed to take their longest. So most of the plan folds into
   constants (src/network.stet).
3. Both passes run over what's left, for 64 trials at once in 16-bit lanes (src/shortcut.stet). If no
   guessed job is critical even at its longest, the trial's finish and critical jobs are exact.
4. The few other trials are done again with every job drawn, 32 at once in 32-bit lanes
   (src/passes.stet).

A run does all its trials in that last way, which is about five times slower, if the production often
takes 65,535 working minutes or more (136 days of eight hours), or a job that matters may run 68 such
days over or under its likeliest. So does a run that's too short for a useful pilot.

## How sure it is
**Proved:**
- The formula for a duration never gives less than the job's shortest or more than its longest, and
  its 32-bit form gives the same minutes as its 64-bit form. Giving each job its own random number
  is only tested.
- A plan's order has every job, each after all that it waits for, so no plan has a circle in it.
  Building the plan from the file is only tested.
- In the plain version, each job starts at the moment that all it waits for is done, and the show is
  ready when its last job is. Which jobs are critical is only tested.

**Only tested:**
- The full passes agree with the plain version in every lane, and so does the shortcut in every trial
  that it keeps, whichever jobs it draws. That's tested on generated plans, and in the built program
  on all 200,000 trials of the large sample.
- The generator gives xoshiro128++'s numbers, however many it skips.
- The large sample's reports are those of a version with no shortcut, for 200,000 trials, and in
  slow/long-run.sh for 100,000,000.
- A seed gives the same report on any number of cores, and each trial is counted once.
- Exactly the jobs in circles are named.
- The shape of the distribution, the calendar, the ranges, reading the file and the report's text.

**Checked as it runs:** a sum that overflowed a 32-bit lane would stop the program. A file whose
longest schedule could do that is refused first. A trial that fills a 16-bit lane is done again in
32 bits.
