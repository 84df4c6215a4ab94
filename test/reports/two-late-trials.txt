The show opens on Fri 12 Feb 2027 at 19:30.
2 jobs, 5,000 trials, seed 1

CALENDAR
  Work begins: Mon 1 Feb 2027
  Working week: Mon Tue Wed Thu Fri, 09:00-17:00
  Closed: none
  Working time before opening: 10d

ODDS OF BEING READY: >99.9% (range 99.8-100.0%)
4,998 trials on time, 2 late

LIKELY FINISH
  10% chance by Thu 4 Feb 2027
  50% chance by Mon 8 Feb 2027
  80% chance by Wed 10 Feb 2027
  95% chance by Thu 11 Feb 2027

  Done by the end of  Chance        Range
  Wed 3 Feb 2027        5.8%     5.2-6.6%           ########
  Thu 4 Feb 2027       24.6%   23.4-25.9%           #########################
  Fri 5 Feb 2027       47.4%   46.0-48.9%           ##############################
  Mon 8 Feb 2027       65.4%   64.0-66.8%           ########################
  Tue 9 Feb 2027       79.9%   78.8-81.1%           ####################
  Wed 10 Feb 2027      90.7%   89.8-91.5%           ###############
  Thu 11 Feb 2027      97.7%   97.2-98.1%           ##########
  Fri 12 Feb 2027     >99.9%  99.8-100.0%  opening  ####

HOW OFTEN EACH JOB IS ON THE CRITICAL PATH
  Job    When late        Range  When on time        Range  May overrun
  Build       100%  34.2-100.0%          100%  99.9-100.0%    6d 1h 26m
  Add --all to see the other 1 job.
