Matinee opens on Sat 6 Feb 2027 at 14:30.
1 job, 100 trials, seed 1

CALENDAR
  Work begins: Wed 3 Feb 2027
  Working week: Tue Wed Fri Sat, 10:00-18:00
  Closed: Tue 2 Feb 2027
  Working time before opening: 2d 4h 30m

ODDS OF BEING READY: 100% (range 96.3-100.0%)
100 trials on time, 0 late

LIKELY FINISH
  10% chance by Sat 6 Feb 2027
  50% chance by Sat 6 Feb 2027
  80% chance by Sat 6 Feb 2027
  95% chance by Sat 6 Feb 2027

  Done by the end of  Chance        Range
  Sat 6 Feb 2027        100%  96.3-100.0%  late  ##############################

HOW OFTEN EACH JOB IS ON THE CRITICAL PATH
  Job     When late  Range  When on time        Range  May overrun
  Fit up          -      -          100%  96.3-100.0%            0
