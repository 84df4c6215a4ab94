The show opens on Fri 5 Feb 2027 at 19:30.
1 job, 100 trials, seed 1

CALENDAR
  Work begins: Tue 2 Feb 2027
  Working week: Mon Tue Wed Thu Fri, 09:00-17:00
  Closed: Mon 1 Feb 2027, Fri 5 Feb 2027, Tue 9 Feb 2027
  Working time before opening: 3d

ODDS OF BEING READY: 22.0% (range 15.0-31.1%)
22 trials on time, 78 late

LIKELY FINISH
  10% chance by Thu 4 Feb 2027
  50% chance by Mon 8 Feb 2027
  80% chance by Wed 10 Feb 2027
  95% chance by Thu 11 Feb 2027

  Done by the end of  Chance        Range
  Thu 4 Feb 2027       22.0%   15.0-31.1%        ################
  Mon 8 Feb 2027       64.0%   54.2-72.8%  late  ##############################
  Wed 10 Feb 2027      91.0%   83.7-95.2%  late  ####################
  Thu 11 Feb 2027       100%  96.3-100.0%  late  #######

HOW OFTEN EACH JOB IS ON THE CRITICAL PATH
  Job    When late        Range  When on time        Range  May overrun
  Build       100%  95.3-100.0%          100%  85.1-100.0%           3d
