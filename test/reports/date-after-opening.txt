The show opens on Fri 12 Feb 2027 at 19:30.
4 jobs (1 done, 0 under way), 100 trials, seed 7

CALENDAR
  Today: Sat 6 Feb 2027
  Work resumes: Mon 8 Feb 2027
  Working week: Mon Tue Wed Thu Fri, 09:00-17:00
  Closed: Mon 15 Feb 2027, Wed 17 Feb 2027
  Working time before opening: 5d

ODDS OF BEING READY: 0% (range 0.0-3.7%)
0 trials on time, 100 late

LIKELY FINISH
  10% chance by Tue 16 Feb 2027
  50% chance by Thu 18 Feb 2027
  80% chance by Thu 18 Feb 2027
  95% chance by Thu 18 Feb 2027

  Done by the end of  Chance        Range
  Tue 16 Feb 2027      34.0%   25.4-43.8%  late  ################
  Thu 18 Feb 2027       100%  96.3-100.0%  late  ##############################

HOW OFTEN EACH JOB IS ON THE CRITICAL PATH
  Job     When late        Range  When on time  Range  May overrun
  Get in       100%  96.3-100.0%             -      -           1d
  Build          0%     0.0-3.7%             -      -           1d
  Sew            0%     0.0-3.7%             -      -           1d

HOW OFTEN EACH DATE IS ON THE CRITICAL PATH
  Job     Not before       When late        Range  When on time  Range
  Get in  Sat 13 Feb 2027       100%  96.3-100.0%             -      -
