The show opens on Fri 5 Feb 2027 at 19:30.
2 jobs, 100 trials, seed 1

CALENDAR
  Work begins: Mon 1 Feb 2027
  Working week: Mon Tue Wed Thu Fri, 09:00-17:00
  Closed: none
  Working time before opening: 5d

ODDS OF BEING READY: 100% (range 96.3-100.0%)
100 trials on time, 0 late

LIKELY FINISH
  10% chance by Fri 5 Feb 2027
  50% chance by Fri 5 Feb 2027
  80% chance by Fri 5 Feb 2027
  95% chance by Fri 5 Feb 2027

  Done by the end of  Chance        Range
  Fri 5 Feb 2027        100%  96.3-100.0%  opening  ##############################

HOW OFTEN EACH JOB IS ON THE CRITICAL PATH
  Job                When late  Range  When on time        Range  May overrun
  #2 electric                -      -          100%  96.3-100.0%            0
  Hang the # 1 boom          -      -          100%  96.3-100.0%            0
