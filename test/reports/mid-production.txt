The Bear opens on Thu 18 Feb 2027 at 19:30.
8 jobs (2 done, 2 under way), 5,000 trials, seed 1

CALENDAR
  Today: Tue 9 Feb 2027
  Work resumes: Tue 9 Feb 2027
  Working week: Mon Tue Wed Thu Fri, 09:00-17:00
  Closed: Mon 15 Feb 2027
  Working time before opening: 7d

ODDS OF BEING READY: 92.6% (range 91.8-93.4%)
4,632 trials on time, 368 late

LIKELY FINISH
  10% chance by Wed 17 Feb 2027
  50% chance by Thu 18 Feb 2027
  80% chance by Thu 18 Feb 2027
  95% chance by Fri 19 Feb 2027

  Done by the end of  Chance       Range
  Wed 17 Feb 2027      48.4%  46.9-49.8%           ##############################
  Thu 18 Feb 2027      92.6%  91.8-93.4%  opening  ############################
  Fri 19 Feb 2027      99.7%  99.4-99.8%  late     #####

HOW OFTEN EACH JOB IS ON THE CRITICAL PATH
  Job              When late        Range  When on time        Range  May overrun
  Dress rehearsal       100%  98.9-100.0%          100%  99.9-100.0%        1d 4h
  Sew costumes         82.9%   78.6-86.4%         29.2%   27.8-30.5%        2d 4h
  Fit costumes         82.9%   78.6-86.4%         29.2%   27.8-30.5%           1d
  Hang lights          17.1%   13.6-21.4%         70.9%   69.5-72.2%           1d
  Focus lights         17.1%   13.6-21.4%         70.9%   69.5-72.2%           4h
  Add --all to see the other 1 job.

HOW OFTEN EACH DATE IS ON THE CRITICAL PATH
  Job          Not before             When late       Range  When on time       Range
  Hang lights  Thu 11 Feb 2027 13:00      17.1%  13.6-21.4%         70.9%  69.5-72.2%
