The show opens on Wed 3 Feb 2027 at 14:00.
3 jobs, 1,000 trials, seed 1

CALENDAR
  Work begins: Mon 1 Feb 2027
  Working week: Mon Tue Wed Thu Fri, 10:00-17:00
  Closed: none
  Working time before opening: 2d 4h

ODDS OF BEING READY: 60.7% (range 57.6-63.7%)
607 trials on time, 393 late

LIKELY FINISH
  10% chance by Tue 2 Feb 2027
  50% chance by Wed 3 Feb 2027
  80% chance by Wed 3 Feb 2027
  95% chance by Thu 4 Feb 2027

  Done by the end of  Chance        Range
  Tue 2 Feb 2027       11.8%    9.9-14.0%        #####
  Wed 3 Feb 2027       88.9%   86.8-90.8%  late  ##############################
  Thu 4 Feb 2027        100%  99.6-100.0%  late  #####

HOW OFTEN EACH JOB IS ON THE CRITICAL PATH
  Job    When late        Range  When on time        Range  May overrun
  Focus       100%  99.0-100.0%          100%  99.3-100.0%       1d 30m
  Hang       89.3%   85.8-92.0%         86.3%   83.3-88.9%          30m
  Patch      10.7%    8.0-14.2%         13.8%   11.3-16.9%       6h 20m
