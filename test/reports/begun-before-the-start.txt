The show opens on Wed 3 Feb 2027 at 19:30.
3 jobs (1 done, 2 under way), 100 trials, seed 1

CALENDAR
  Today: Mon 25 Jan 2027
  Work begins: Mon 1 Feb 2027
  Working week: Mon Tue Wed Thu Fri, 09:00-17:00
  Closed: none
  Working time before opening: 3d

ODDS OF BEING READY: 72.0% (range 62.5-79.9%)
72 trials on time, 28 late

LIKELY FINISH
  10% chance by Tue 2 Feb 2027
  50% chance by Wed 3 Feb 2027
  80% chance by Thu 4 Feb 2027
  95% chance by Thu 4 Feb 2027

  Done by the end of  Chance        Range
  Tue 2 Feb 2027       19.0%   12.5-27.8%           ###########
  Wed 3 Feb 2027       72.0%   62.5-79.9%  opening  ##############################
  Thu 4 Feb 2027        100%  96.3-100.0%  late     ################

HOW OFTEN EACH JOB IS ON THE CRITICAL PATH
  Job    When late        Range  When on time        Range  May overrun
  Build       100%  87.9-100.0%          100%  94.9-100.0%           1d
  Add --all to see the other 1 job.
