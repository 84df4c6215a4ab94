The Bear opens on Thu 18 Feb 2027 at 19:30.
8 jobs, 2,000 trials, seed 7
What if: Sew costumes takes 5d 4h
What if: Build the set takes 3d 6h

CALENDAR
  Work begins: Mon 1 Feb 2027
  Working week: Mon Tue Wed Thu Fri, 09:00-17:00
  Closed: Mon 15 Feb 2027
  Working time before opening: 13d

ODDS OF BEING READY: 100% (range 99.8-100.0%)
2,000 trials on time, 0 late

LIKELY FINISH
  10% chance by Fri 12 Feb 2027
  50% chance by Tue 16 Feb 2027
  80% chance by Tue 16 Feb 2027
  95% chance by Wed 17 Feb 2027

  Done by the end of  Chance       Range
  Thu 11 Feb 2027       1.6%    1.1-2.3%    #
  Fri 12 Feb 2027      36.7%  34.6-38.9%    #####################
  Tue 16 Feb 2027      88.4%  86.8-89.7%    ##############################
  Wed 17 Feb 2027      99.6%  99.2-99.8%    #######

HOW OFTEN EACH JOB IS ON THE CRITICAL PATH
  Job              When late  Range  When on time        Range  May overrun
  Dress rehearsal          -      -          100%  99.8-100.0%        1d 4h
  Design                   -      -          100%  99.8-100.0%           1d
  Fit costumes             -      -         79.6%   77.7-81.3%           1d
  Sew costumes             -      -         79.6%   77.7-81.3%            0
  Paint the set            -      -         20.6%   18.8-22.4%        1d 4h
  Focus lights             -      -         20.6%   18.8-22.4%           4h
  Build the set            -      -         20.6%   18.8-22.4%            0
  Hang lights              -      -            0%     0.0-0.2%           1d
