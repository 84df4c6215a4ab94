Relativity opens on Thu 4 Mar 2027 at 19:30.
4 jobs, 100 trials, seed 1
What if: Paint the E=mc2 takes 1d 3h
What if: Notes takes 0
What if: Build the wall takes 2d
What if: Hang the #1 boom takes 3d 3h

CALENDAR
  Work begins: Mon 1 Mar 2027
  Working week: Mon Tue Wed Thu Fri, 10:00-16:00
  Closed: none
  Working time before opening: 4d

ODDS OF BEING READY: 100% (range 96.3-100.0%)
100 trials on time, 0 late

LIKELY FINISH
  10% chance by Thu 4 Mar 2027
  50% chance by Thu 4 Mar 2027
  80% chance by Thu 4 Mar 2027
  95% chance by Thu 4 Mar 2027

  Done by the end of  Chance        Range
  Thu 4 Mar 2027        100%  96.3-100.0%  opening  ##############################

HOW OFTEN EACH JOB IS ON THE CRITICAL PATH
  Job               When late  Range  When on time        Range  May overrun
  Build the wall            -      -          100%  96.3-100.0%            0
  Paint the E=mc2           -      -          100%  96.3-100.0%            0
  Hang the #1 boom          -      -          100%  96.3-100.0%            0
  Notes                     -      -          100%  96.3-100.0%            0
