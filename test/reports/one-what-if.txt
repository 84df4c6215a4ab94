The Bear opens on Thu 18 Feb 2027 at 19:30.
8 jobs, 5,000 trials, seed 1
What if: Sew costumes takes 6d

CALENDAR
  Work begins: Mon 1 Feb 2027
  Working week: Mon Tue Wed Thu Fri, 09:00-17:00
  Closed: Mon 15 Feb 2027
  Working time before opening: 13d

ODDS OF BEING READY: 93.3% (range 92.5-94.0%)
4,664 trials on time, 336 late

LIKELY FINISH
  10% chance by Tue 16 Feb 2027
  50% chance by Wed 17 Feb 2027
  80% chance by Thu 18 Feb 2027
  95% chance by Fri 19 Feb 2027

  Done by the end of  Chance        Range
  Fri 12 Feb 2027       6.8%     6.1-7.6%           ######
  Tue 16 Feb 2027      43.7%   42.3-45.1%           ##############################
  Wed 17 Feb 2027      77.4%   76.2-78.6%           ############################
  Thu 18 Feb 2027      93.3%   92.5-94.0%  opening  #############
  Fri 19 Feb 2027      98.7%   98.3-99.0%  late     #####
  Mon 22 Feb 2027      99.9%  99.8-100.0%  late     ##

HOW OFTEN EACH JOB IS ON THE CRITICAL PATH
  Job              When late        Range  When on time        Range  May overrun
  Build the set         100%  98.8-100.0%         51.4%   50.0-52.9%           4d
  Paint the set         100%  98.8-100.0%         51.4%   50.0-52.9%        1d 4h
  Dress rehearsal       100%  98.8-100.0%          100%  99.9-100.0%        1d 4h
  Design                100%  98.8-100.0%          100%  99.9-100.0%           1d
  Focus lights          100%  98.8-100.0%         51.4%   50.0-52.9%           4h
  Add --all to see the other 3 jobs.
