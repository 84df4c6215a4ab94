The Bear opens on Thu 18 Feb 2027 at 19:30.
8 jobs (2 done, 2 under way), 1,000 trials, seed 1
What if: Design takes 0
What if: Paint the set takes 1d 4h

CALENDAR
  Today: Tue 9 Feb 2027
  Work resumes: Tue 9 Feb 2027
  Working week: Mon Tue Wed Thu Fri, 09:00-17:00
  Closed: Mon 15 Feb 2027
  Working time before opening: 7d

ODDS OF BEING READY: 92.6% (range 90.8-94.1%)
926 trials on time, 74 late

LIKELY FINISH
  10% chance by Wed 17 Feb 2027
  50% chance by Thu 18 Feb 2027
  80% chance by Thu 18 Feb 2027
  95% chance by Fri 19 Feb 2027

  Done by the end of  Chance       Range
  Wed 17 Feb 2027      48.7%  45.6-51.8%           ##############################
  Thu 18 Feb 2027      92.6%  90.8-94.1%  opening  ############################
  Fri 19 Feb 2027      99.3%  98.5-99.7%  late     #####

HOW OFTEN EACH JOB IS ON THE CRITICAL PATH
  Job              When late        Range  When on time        Range  May overrun
  Dress rehearsal       100%  95.0-100.0%          100%  99.5-100.0%        1d 4h
  Sew costumes         85.1%   75.3-91.5%         27.2%   24.4-30.2%        2d 4h
  Fit costumes         85.1%   75.3-91.5%         27.2%   24.4-30.2%           1d
  Hang lights          14.9%    8.5-24.7%         72.8%   69.8-75.6%           1d
  Focus lights         14.9%    8.5-24.7%         72.8%   69.8-75.6%           4h
  Add --all to see the other 1 job.

HOW OFTEN EACH DATE IS ON THE CRITICAL PATH
  Job          Not before             When late      Range  When on time       Range
  Hang lights  Thu 11 Feb 2027 13:00      14.9%  8.5-24.7%         72.8%  69.8-75.6%
