The Tempest opens on Fri 19 Mar 2027 at 19:30.
300 jobs, 100,000,000 trials, seed 1

CALENDAR
  Work begins: Mon 1 Feb 2027
  Working week: Mon Tue Wed Thu Fri Sat, 10:00-18:00
  Closed: Mon 15 Feb 2027, Mon 8 Mar 2027
  Working time before opening: 39d

ODDS OF BEING READY: 81.6% (range 81.6-81.7%)
81,617,584 trials on time, 18,382,416 late

LIKELY FINISH
  10% chance by Tue 16 Mar 2027
  50% chance by Thu 18 Mar 2027
  80% chance by Fri 19 Mar 2027
  95% chance by Mon 22 Mar 2027

  Done by the end of  Chance       Range
  Sat 13 Mar 2027       1.6%    1.5-1.6%           ##
  Mon 15 Mar 2027       8.7%    8.7-8.8%           ##########
  Tue 16 Mar 2027      25.5%  25.4-25.6%           #######################
  Wed 17 Mar 2027      48.0%  47.9-48.1%           ##############################
  Thu 18 Mar 2027      68.0%  67.9-68.0%           ###########################
  Fri 19 Mar 2027      81.6%  81.6-81.7%  opening  ###################
  Sat 20 Mar 2027      90.1%  90.0-90.1%  late     ############
  Mon 22 Mar 2027      95.1%  95.0-95.1%  late     #######
  Tue 23 Mar 2027      97.8%  97.8-97.9%  late     ####
  Wed 24 Mar 2027      99.2%  99.1-99.2%  late     ##

HOW OFTEN EACH JOB IS ON THE CRITICAL PATH
  Job                                When late        Range  When on time        Range  May overrun
  Dress rehearsal                         100%  99.9-100.0%        >99.9%  99.9-100.0%           1d
  Concept meeting                         100%  99.9-100.0%          100%  99.9-100.0%           4h
  Preview                                 100%  99.9-100.0%          100%  99.9-100.0%            0
  Technical rehearsal                    97.8%   97.8-97.9%         94.3%   94.2-94.3%           1d
  Design the set                         93.9%   93.9-94.0%         48.1%   48.0-48.2%           3d
  Cue to cue                             83.6%   83.6-83.7%         86.4%   86.3-86.4%           1d
  Build the revolve                      79.5%   79.4-79.6%         38.0%   37.9-38.0%        7d 1h
  Paint the revolve                      79.5%   79.4-79.6%         38.0%   37.9-38.0%        2d 1h
  Lay the show floor                     79.5%   79.4-79.6%         38.0%   37.9-38.0%        1d 4h
  Take delivery of steel                 79.5%   79.4-79.5%         38.0%   37.9-38.0%           5d
  Program the light cues                 52.7%   52.6-52.8%         28.1%   28.1-28.2%        1d 4h
  Touch up the set                       52.5%   52.4-52.6%         26.3%   26.3-26.4%           1d
  Install the ship deck                  31.8%   31.7-31.8%         15.1%   15.0-15.1%        1d 7h
  Install the cloud machine              27.5%   27.4-27.5%         12.3%   12.2-12.4%           4h
  Rig Ariel's flight                     27.1%   27.0-27.1%         12.1%   12.0-12.1%           3d
  Rehearse Ariel's flight                27.1%   27.0-27.1%         12.1%   12.0-12.1%           2d
  Focus the footlights                   15.5%   15.4-15.5%          8.2%     8.1-8.2%           4h
  Get the permit for haze and flame      14.2%   14.1-14.2%          7.9%     7.9-8.0%          12d
  Fire inspection                        14.2%   14.1-14.2%          7.9%     7.9-8.0%        2d 4h
  Focus the #3 electric                  11.8%   11.7-11.8%          5.8%     5.8-5.9%           5h
  Focus the #2 electric                  11.4%   11.3-11.4%          6.1%     6.0-6.2%           3h
  Add --all to see the other 279 jobs.

Each range is a 95% confidence interval. It covers only the luck of the draw, which more
trials reduce, and not any error in the estimates.
