The Bear opens on Thu 18 Feb 2027 at 19:30.
8 jobs (2 done, 2 under way), 5,000 trials, seed 1
What if: Sew costumes takes 3d
What if: Hang lights takes 1d 4h

CALENDAR
  Today: Tue 9 Feb 2027
  Work resumes: Tue 9 Feb 2027
  Working week: Mon Tue Wed Thu Fri, 09:00-17:00
  Closed: Mon 15 Feb 2027
  Working time before opening: 7d

ODDS OF BEING READY: 98.0% (range 97.5-98.4%)
4,899 trials on time, 101 late

LIKELY FINISH
  10% chance by Wed 17 Feb 2027
  50% chance by Thu 18 Feb 2027
  80% chance by Thu 18 Feb 2027
  95% chance by Thu 18 Feb 2027

  Done by the end of  Chance        Range
  Wed 17 Feb 2027      41.6%   40.2-43.0%           #######################
  Thu 18 Feb 2027      98.0%   97.5-98.4%  opening  ##############################
  Fri 19 Feb 2027       100%  99.9-100.0%  late     ##

HOW OFTEN EACH JOB IS ON THE CRITICAL PATH
  Job              When late        Range  When on time        Range  May overrun
  Dress rehearsal       100%  96.3-100.0%          100%  99.9-100.0%        1d 4h
  Focus lights         80.2%   71.3-86.8%         88.9%   88.0-89.8%           4h
  Hang lights          80.2%   71.3-86.8%         88.9%   88.0-89.8%            0
  Fit costumes         19.8%   13.2-28.7%         11.1%   10.2-12.1%           1d
  Sew costumes         19.8%   13.2-28.7%         11.1%   10.2-12.1%            0
  Paint the set           0%     0.0-3.7%            0%     0.0-0.1%           1d

HOW OFTEN EACH DATE IS ON THE CRITICAL PATH
  Job          Not before             When late       Range  When on time       Range
  Hang lights  Thu 11 Feb 2027 13:00      80.2%  71.3-86.8%         88.9%  88.0-89.8%
