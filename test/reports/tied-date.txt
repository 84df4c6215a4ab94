The show opens on Fri 5 Feb 2027 at 13:00.
5 jobs, 100 trials, seed 1

CALENDAR
  Work begins: Mon 1 Feb 2027
  Working week: Mon Tue Wed Thu Fri, 09:00-17:00
  Closed: none
  Working time before opening: 4d 4h

ODDS OF BEING READY: 100% (range 96.3-100.0%)
100 trials on time, 0 late

LIKELY FINISH
  10% chance by Fri 5 Feb 2027
  50% chance by Fri 5 Feb 2027
  80% chance by Fri 5 Feb 2027
  95% chance by Fri 5 Feb 2027

  Done by the end of  Chance        Range
  Fri 5 Feb 2027        100%  96.3-100.0%  late  ##############################

HOW OFTEN EACH JOB IS ON THE CRITICAL PATH
  Job      When late  Range  When on time        Range  May overrun
  Build            -      -          100%  96.3-100.0%            0
  Fit up           -      -          100%  96.3-100.0%            0
  Tech             -      -          100%  96.3-100.0%            0
  Plot             -      -            0%     0.0-3.7%            0
  Posters          -      -            0%     0.0-3.7%            0

HOW OFTEN EACH DATE IS ON THE CRITICAL PATH
  Job      Not before            When late  Range  When on time        Range
  Fit up   Wed 3 Feb 2027                -      -          100%  96.3-100.0%
  Tech     Thu 4 Feb 2027 19:00          -      -          100%  96.3-100.0%
  Posters  Tue 2 Feb 2027 10:30          -      -            0%     0.0-3.7%
