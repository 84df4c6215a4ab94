The Bear opens on Thu 18 Feb 2027 at 19:30.
8 jobs (2 done, 2 under way), 2,000 trials, seed 1

CALENDAR
  Today: Mon 9 Feb 2026
  Work begins: Mon 1 Feb 2027
  Working week: Mon Tue Wed Thu Fri, 09:00-17:00
  Closed: Mon 15 Feb 2027
  Working time before opening: 13d

ODDS OF BEING READY: 98.6% (range 97.9-99.0%)
1,971 trials on time, 29 late

LIKELY FINISH
  10% chance by Wed 17 Feb 2027
  50% chance by Wed 17 Feb 2027
  80% chance by Thu 18 Feb 2027
  95% chance by Thu 18 Feb 2027

  Done by the end of  Chance        Range
  Wed 17 Feb 2027      63.2%   61.0-65.3%           ##############################
  Thu 18 Feb 2027      98.6%   97.9-99.0%  opening  ##################
  Fri 19 Feb 2027       100%  99.8-100.0%  late     #

HOW OFTEN EACH JOB IS ON THE CRITICAL PATH
  Job              When late        Range  When on time        Range  May overrun
  Dress rehearsal       100%  88.3-100.0%          100%  99.8-100.0%        1d 4h
  Hang lights           100%  88.3-100.0%          100%  99.8-100.0%           1d
  Focus lights          100%  88.3-100.0%          100%  99.8-100.0%           4h
  Add --all to see the other 3 jobs.

HOW OFTEN EACH DATE IS ON THE CRITICAL PATH
  Job          Not before             When late        Range  When on time        Range
  Hang lights  Thu 11 Feb 2027 13:00       100%  88.3-100.0%          100%  99.8-100.0%
