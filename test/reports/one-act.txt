The Bear opens on Thu 18 Feb 2027 at 19:30.
8 jobs, 1,000 trials, seed 1

CALENDAR
  Work begins: Mon 1 Feb 2027
  Working week: Mon Tue Wed Thu Fri, 09:00-17:00
  Closed: Mon 15 Feb 2027
  Working time before opening: 13d

ODDS OF BEING READY: 81.3% (range 78.7-83.6%)
813 trials on time, 187 late

LIKELY FINISH
  10% chance by Tue 16 Feb 2027
  50% chance by Wed 17 Feb 2027
  80% chance by Thu 18 Feb 2027
  95% chance by Fri 19 Feb 2027

  Done by the end of  Chance       Range
  Thu 11 Feb 2027       1.0%    0.5-1.9%           ##
  Fri 12 Feb 2027       6.4%    5.0-8.1%           ######
  Tue 16 Feb 2027      27.1%  24.4-30.0%           #######################
  Wed 17 Feb 2027      54.8%  51.7-57.9%           ##############################
  Thu 18 Feb 2027      81.3%  78.7-83.6%  opening  #############################
  Fri 19 Feb 2027      95.3%  93.8-96.5%  late     ################
  Mon 22 Feb 2027      99.5%  98.8-99.8%  late     #####

HOW OFTEN EACH JOB IS ON THE CRITICAL PATH
  Job              When late        Range  When on time        Range  May overrun
  Dress rehearsal       100%  97.9-100.0%          100%  99.5-100.0%        1d 4h
  Design                100%  97.9-100.0%          100%  99.5-100.0%           1d
  Sew costumes         66.8%   59.8-73.2%         55.7%   52.2-59.1%           4d
  Fit costumes         66.8%   59.8-73.2%         55.7%   52.2-59.1%           1d
  Build the set        33.2%   26.8-40.2%         44.3%   40.9-47.8%           4d
  Paint the set        33.2%   26.8-40.2%         44.3%   40.9-47.8%        1d 4h
  Focus lights         33.2%   26.8-40.2%         44.3%   40.9-47.8%           4h
  Add --all to see the other 1 job.
