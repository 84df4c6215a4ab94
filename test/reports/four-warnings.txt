The show opens on Fri 5 Feb 2027 at 19:30.
3 jobs (1 done, 0 under way), 500 trials, seed 1

CALENDAR
  Today: Fri 29 Jan 2027
  Work begins: Mon 1 Feb 2027
  Working week: Mon Tue Wed Thu Fri, 09:00-17:00
  Closed: none
  Working time before opening: 5d

ODDS OF BEING READY: 69.4% (range 65.2-73.3%)
347 trials on time, 153 late

LIKELY FINISH
  10% chance by Thu 4 Feb 2027
  50% chance by Fri 5 Feb 2027
  80% chance by Mon 8 Feb 2027
  95% chance by Mon 8 Feb 2027

  Done by the end of  Chance        Range
  Thu 4 Feb 2027       17.2%   14.1-20.8%           ##########
  Fri 5 Feb 2027       69.4%   65.2-73.3%  opening  ##############################
  Mon 8 Feb 2027       97.6%   95.8-98.7%  late     #################
  Tue 9 Feb 2027        100%  99.2-100.0%  late     ##

HOW OFTEN EACH JOB IS ON THE CRITICAL PATH
  Job    When late        Range  When on time        Range  May overrun
  Build       100%  97.5-100.0%          100%  98.9-100.0%           2d
  Paint       100%  97.5-100.0%          100%  98.9-100.0%           1d
