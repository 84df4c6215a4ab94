The show opens on Sun 7 Feb 2027 at 19:30.
1 job, 100 trials, seed 1

CALENDAR
  Work begins: Mon 1 Feb 2027
  Working week: Mon Tue Wed Thu Fri Sat Sun, 18:00-24:00
  Closed: Sun 7 Feb 2027
  Working time before opening: 6d

ODDS OF BEING READY: 100% (range 96.3-100.0%)
100 trials on time, 0 late

LIKELY FINISH
  10% chance by Mon 1 Feb 2027
  50% chance by Mon 1 Feb 2027
  80% chance by Mon 1 Feb 2027
  95% chance by Mon 1 Feb 2027

  Done by the end of  Chance        Range
  Mon 1 Feb 2027        100%  96.3-100.0%    ##############################

HOW OFTEN EACH JOB IS ON THE CRITICAL PATH
  Job    When late  Range  When on time        Range  May overrun
  Focus          -      -          100%  96.3-100.0%            0
