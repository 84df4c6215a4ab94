The Ring opens on Tue 29 Feb 2028 at 19:30.
4 jobs, 3,000 trials, seed 11

CALENDAR
  Work begins: Mon 1 Nov 2027
  Working week: Mon Tue Wed Thu Fri, 09:00-17:00
  Closed: Fri 24 Dec 2027, Fri 31 Dec 2027
  Working time before opening: 85d

ODDS OF BEING READY: 61.1% (range 59.3-62.8%)
1,832 trials on time, 1,168 late

LIKELY FINISH
  10% chance by Mon 31 Jan 2028
  50% chance by Wed 23 Feb 2028
  80% chance by Wed 15 Mar 2028
  95% chance by Wed 5 Apr 2028

  Done by the end of  Chance       Range
  Wed 19 Jan 2028       2.2%    1.7-2.9%        ######
  Tue 25 Jan 2028       5.4%    4.6-6.4%        ##########
  Mon 31 Jan 2028      11.3%  10.1-12.5%        ##################
  Fri 4 Feb 2028       19.9%  18.4-21.4%        ##########################
  Thu 10 Feb 2028      29.7%  28.0-31.4%        #############################
  Wed 16 Feb 2028      39.7%  37.9-41.5%        ##############################
  Tue 22 Feb 2028      49.9%  48.1-51.7%        ##############################
  Mon 28 Feb 2028      59.1%  57.3-60.9%        ###########################
  Fri 3 Mar 2028       66.9%  65.1-68.6%  late  #######################
  Thu 9 Mar 2028       74.7%  73.1-76.3%  late  #######################
  Wed 15 Mar 2028      81.0%  79.5-82.4%  late  ###################
  Tue 21 Mar 2028      86.2%  84.9-87.4%  late  ################
  Mon 27 Mar 2028      90.0%  88.8-91.0%  late  ############
  Fri 31 Mar 2028      93.7%  92.7-94.5%  late  ###########
  Thu 6 Apr 2028       96.1%  95.3-96.8%  late  ########
  Wed 12 Apr 2028      98.1%  97.5-98.6%  late  ######
  Tue 18 Apr 2028      99.0%  98.5-99.3%  late  ###

HOW OFTEN EACH JOB IS ON THE CRITICAL PATH
  Job               When late        Range  When on time        Range  May overrun
  Tech                   100%  99.6-100.0%          100%  99.7-100.0%           4d
  Build the dragon      99.7%  99.2-100.0%         78.8%   76.8-80.6%          50d
  Design                99.7%  99.2-100.0%         78.8%   76.8-80.6%          25d
  Cast the giants        0.3%     0.0-0.8%         21.2%   19.4-23.2%          30d
