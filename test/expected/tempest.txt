The Tempest opens on Fri 19 Mar 2027 at 19:30.
300 jobs, 200,000 trials, seed 1

CALENDAR
  Work begins: Mon 1 Feb 2027
  Working week: Mon Tue Wed Thu Fri Sat, 10:00-18:00
  Closed: Mon 15 Feb 2027, Mon 8 Mar 2027
  Working time before opening: 39d

ODDS OF BEING READY: 81.5% (range 81.3-81.7%)
162,978 trials on time, 37,022 late

LIKELY FINISH
  10% chance by Tue 16 Mar 2027
  50% chance by Thu 18 Mar 2027
  80% chance by Fri 19 Mar 2027
  95% chance by Mon 22 Mar 2027

  Done by the end of  Chance       Range
  Sat 13 Mar 2027       1.6%    1.5-1.7%           ###
  Mon 15 Mar 2027       8.7%    8.5-8.9%           ##########
  Tue 16 Mar 2027      25.5%  25.2-25.7%           #######################
  Wed 17 Mar 2027      47.9%  47.6-48.2%           ##############################
  Thu 18 Mar 2027      67.9%  67.6-68.1%           ###########################
  Fri 19 Mar 2027      81.5%  81.3-81.7%  opening  ###################
  Sat 20 Mar 2027      90.0%  89.8-90.1%  late     ############
  Mon 22 Mar 2027      95.1%  94.9-95.2%  late     #######
  Tue 23 Mar 2027      97.8%  97.7-97.9%  late     ####
  Wed 24 Mar 2027      99.2%  99.1-99.2%  late     ##

HOW OFTEN EACH JOB IS ON THE CRITICAL PATH
  Job                                When late        Range  When on time        Range  May overrun
  Dress rehearsal                         100%  99.9-100.0%          100%  99.9-100.0%           1d
  Concept meeting                         100%  99.9-100.0%          100%  99.9-100.0%           4h
  Preview                                 100%  99.9-100.0%          100%  99.9-100.0%            0
  Technical rehearsal                    97.8%   97.6-98.0%         94.3%   94.1-94.4%           1d
  Design the set                         93.8%   93.5-94.1%         48.2%   47.9-48.5%           3d
  Cue to cue                             83.6%   83.2-84.0%         86.3%   86.1-86.5%           1d
  Build the revolve                      79.4%   79.0-79.9%         38.0%   37.7-38.3%        7d 1h
  Paint the revolve                      79.4%   79.0-79.9%         38.0%   37.7-38.3%        2d 1h
  Lay the show floor                     79.4%   79.0-79.9%         38.0%   37.7-38.3%        1d 4h
  Take delivery of steel                 79.4%   78.9-79.8%         38.0%   37.7-38.3%           5d
  Program the light cues                 52.5%   51.9-53.0%         28.3%   28.0-28.6%        1d 4h
  Touch up the set                       52.2%   51.7-52.8%         26.5%   26.2-26.7%           1d
  Install the ship deck                  31.5%   30.9-32.0%         15.1%   14.9-15.3%        1d 7h
  Install the cloud machine              27.6%   27.1-28.1%         12.2%   12.0-12.4%           4h
  Rig Ariel's flight                     27.2%   26.7-27.7%         11.9%   11.7-12.1%           3d
  Rehearse Ariel's flight                27.2%   26.7-27.7%         11.9%   11.7-12.1%           2d
  Focus the footlights                   15.4%   15.0-15.8%          8.2%     8.0-8.4%           4h
  Get the permit for haze and flame      14.2%   13.8-14.6%          8.0%     7.8-8.1%          12d
  Fire inspection                        14.2%   13.8-14.6%          8.0%     7.8-8.1%        2d 4h
  Focus the #3 electric                  11.8%   11.4-12.2%          5.9%     5.7-6.0%           5h
  Focus the #2 electric                  11.4%   11.1-11.8%          6.0%     5.9-6.2%           3h
  Install the Caliban's cave             10.2%    9.8-10.5%          5.1%     5.0-5.3%        1d 4h
  Focus the cyclorama row                 8.4%     8.1-8.8%          4.9%     4.7-5.0%           3h
  Install the revolve                     8.2%     7.8-8.5%          4.6%     4.4-4.7%           6h
  Focus the #1 electric                   4.5%     4.2-4.8%          2.8%     2.6-2.9%           2h
  Cast the show                           3.9%     3.7-4.2%         46.2%   45.9-46.5%           3d
  Run through                             3.9%     3.7-4.2%         46.1%   45.8-46.4%           1d
  Block scene 1.1                         3.9%     3.7-4.2%         46.1%   45.8-46.4%           7h
  Block scene 3.1                         3.9%     3.7-4.2%         46.1%   45.8-46.4%           7h
  Polish scene 5.1                        3.9%     3.7-4.2%         46.1%   45.8-46.4%           7h
  Block scene 2.1                         3.9%     3.7-4.2%         46.1%   45.8-46.4%           5h
  Block scene 2.2                         3.9%     3.7-4.2%         46.1%   45.8-46.4%           5h
  Block scene 4.1                         3.9%     3.7-4.2%         46.1%   45.8-46.4%           5h
  Block scene 5.1                         3.9%     3.7-4.2%         46.1%   45.8-46.4%           5h
  Polish scene 1.2                        3.9%     3.7-4.2%         46.1%   45.8-46.4%           5h
  Polish scene 3.1                        3.9%     3.7-4.2%         46.1%   45.8-46.4%           5h
  Polish scene 4.1                        3.9%     3.7-4.2%         46.1%   45.8-46.4%           5h
  Read through                            3.9%     3.7-4.2%         46.1%   45.8-46.4%           4h
  Block scene 3.2                         3.9%     3.7-4.2%         46.1%   45.8-46.4%           4h
  Block scene 3.3                         3.9%     3.7-4.2%         46.1%   45.8-46.4%           4h
  Polish scene 1.1                        3.9%     3.7-4.2%         46.1%   45.8-46.4%           4h
  Polish scene 2.1                        3.9%     3.7-4.2%         46.1%   45.8-46.4%           4h
  Polish scene 3.2                        3.9%     3.7-4.2%         46.1%   45.8-46.4%           4h
  Block scene 1.2                         3.9%     3.7-4.2%         46.1%   45.8-46.4%           3h
  Polish scene 3.3                        3.9%     3.7-4.2%         46.1%   45.8-46.4%           3h
  Polish scene 2.2                        3.9%     3.7-4.2%         46.1%   45.8-46.4%           2h
  Design the costumes                     2.2%     2.0-2.4%          5.6%     5.5-5.8%           3d
  Costume parade                          2.2%     2.0-2.4%          5.8%     5.6-5.9%           4h
  Sew Caliban's costume                   2.0%     1.8-2.2%          4.2%     4.0-4.3%        8d 5h
  Alter Caliban's costume                 2.0%     1.8-2.2%          4.2%     4.0-4.3%           4d
  Buy fabric                              2.0%     1.8-2.2%          4.3%     4.1-4.4%           3d
  Fit Caliban's costume                   2.0%     1.8-2.2%          4.2%     4.0-4.3%        1d 6h
  Cut Caliban's costume                   2.0%     1.8-2.2%          4.2%     4.0-4.3%        1d 2h
  Focus the right boom                    1.2%     1.1-1.4%          0.6%     0.5-0.7%           4h
  Install the Prospero's cell             1.2%     1.0-1.3%          0.9%     0.8-1.0%           5h
  Install the rainbow bridge              0.6%     0.5-0.8%          0.4%     0.3-0.5%           7h
  Take delivery of rented lights          0.2%     0.1-0.3%          1.8%     1.7-2.0%           8d
  Draw the light plot                     0.2%     0.1-0.3%          1.8%     1.7-2.0%           3d
  Install the mast                        0.2%     0.1-0.3%          0.1%     0.1-0.2%           1d
  Import and dye silk                     0.2%     0.1-0.3%          1.3%     1.2-1.4%           7d
  Sew Ariel's costume                     0.2%     0.1-0.3%          1.2%     1.1-1.3%        3d 7h
  Alter Ariel's costume                   0.2%     0.1-0.3%          1.2%     1.1-1.3%        2d 7h
  Cut Ariel's costume                     0.2%     0.1-0.3%          1.2%     1.1-1.3%        1d 4h
  Fit Ariel's costume                     0.2%     0.1-0.3%          1.2%     1.1-1.3%           6h
  Focus the #4 electric                   0.1%     0.0-0.2%          0.1%     0.0-0.1%           3h
  Install the lime grove                  0.1%     0.0-0.2%         <0.1%     0.0-0.1%           6h
  Hang the footlights                     0.1%     0.0-0.2%          0.5%     0.5-0.6%        1d 2h
  Cable the footlights                    0.1%     0.0-0.2%          0.5%     0.5-0.6%        1d 1h
  Hang the cyclorama row                  0.1%     0.0-0.1%          0.5%     0.4-0.6%           6h
  Cable the cyclorama row                 0.1%     0.0-0.1%          0.5%     0.4-0.6%           5h
  Draft the revolve                       0.1%     0.0-0.1%          0.1%     0.0-0.2%           6h
  Cable the #2 electric                  <0.1%     0.0-0.1%          0.4%     0.3-0.4%        1d 5h
  Cable the #1 electric                  <0.1%     0.0-0.1%          0.3%     0.3-0.4%           6h
  Hang the #2 electric                   <0.1%     0.0-0.1%          0.4%     0.3-0.4%           6h
  Hang the #1 electric                   <0.1%     0.0-0.1%          0.3%     0.3-0.4%           5h
  Build the cloud machine                <0.1%     0.0-0.1%          0.1%     0.0-0.2%           4d
  Paint the cloud machine                <0.1%     0.0-0.1%          0.1%     0.0-0.2%        1d 1h
  Cable the balcony rail                 <0.1%     0.0-0.1%          0.1%     0.0-0.2%        1d 1h
  Hang the balcony rail                  <0.1%     0.0-0.1%          0.1%     0.0-0.2%           1d
  Focus the balcony rail                 <0.1%     0.0-0.1%          0.1%     0.0-0.2%           1h
  Build the Prospero's cell              <0.1%     0.0-0.1%          0.2%     0.1-0.3%        4d 6h
  Take delivery of lumber                <0.1%     0.0-0.1%          0.3%     0.2-0.4%           4d
  Paint the Prospero's cell              <0.1%     0.0-0.1%          0.2%     0.1-0.3%           2d
  Cable the right boom                   <0.1%     0.0-0.1%         <0.1%     0.0-0.1%           6h
  Hang the right boom                    <0.1%     0.0-0.1%         <0.1%     0.0-0.1%           5h
  Focus the follow spots                 <0.1%     0.0-0.1%         <0.1%     0.0-0.1%           2h
  Order Antonio's shoes                     0%     0.0-0.1%          0.2%     0.1-0.2%       16d 7h
  Order Alonso's shoes                      0%     0.0-0.1%            0%     0.0-0.1%       13d 7h
  Order Iris's shoes                        0%     0.0-0.1%            0%     0.0-0.1%       13d 6h
  Order Caliban's shoes                     0%     0.0-0.1%            0%     0.0-0.1%       13d 3h
  Order Sebastian's shoes                   0%     0.0-0.1%            0%     0.0-0.1%           9d
  Collect biographies                       0%     0.0-0.1%            0%     0.0-0.1%           9d
  Order Trinculo's shoes                    0%     0.0-0.1%            0%     0.0-0.1%        8d 3h
  Order Gonzalo's shoes                     0%     0.0-0.1%            0%     0.0-0.1%           8d
  Order Ceres's shoes                       0%     0.0-0.1%            0%     0.0-0.1%        7d 7h
  Make Ariel's wig                          0%     0.0-0.1%            0%     0.0-0.1%        7d 3h
  Order Boatswain's shoes                   0%     0.0-0.1%            0%     0.0-0.1%        6d 6h
  Sew Alonso's costume                      0%     0.0-0.1%         <0.1%     0.0-0.1%        6d 5h
  Order Prospero's shoes                    0%     0.0-0.1%            0%     0.0-0.1%        6d 5h
  Source the vanishing feast                0%     0.0-0.1%            0%     0.0-0.1%        6d 2h
  Order Juno's shoes                        0%     0.0-0.1%            0%     0.0-0.1%           6d
  Sew Prospero's costume                    0%     0.0-0.1%          0.1%     0.0-0.2%        5d 7h
  Sew the nymph's costume                   0%     0.0-0.1%            0%     0.0-0.1%        5d 7h
  Make Ceres's wig                          0%     0.0-0.1%            0%     0.0-0.1%        5d 6h
  Order Ariel's shoes                       0%     0.0-0.1%            0%     0.0-0.1%        5d 4h
  Sew Ceres's costume                       0%     0.0-0.1%         <0.1%     0.0-0.1%        5d 1h
  Print the programs                        0%     0.0-0.1%            0%     0.0-0.1%           5d
  Sew Gonzalo's costume                     0%     0.0-0.1%            0%     0.0-0.1%        4d 7h
  Make Miranda's wig                        0%     0.0-0.1%            0%     0.0-0.1%        4d 7h
  Sew Ferdinand's costume                   0%     0.0-0.1%            0%     0.0-0.1%        4d 6h
  Make Juno's wig                           0%     0.0-0.1%            0%     0.0-0.1%        4d 5h
  Build the cliff stairs                    0%     0.0-0.1%            0%     0.0-0.1%        4d 4h
  Sew Sebastian's costume                   0%     0.0-0.1%            0%     0.0-0.1%        4d 4h
  Source the chess set                      0%     0.0-0.1%            0%     0.0-0.1%        4d 3h
  Build the Caliban's cave                  0%     0.0-0.1%         <0.1%     0.0-0.1%        4d 2h
  Source the magic staff                    0%     0.0-0.1%            0%     0.0-0.1%        4d 2h
  Compose Where the Bee Sucks               0%     0.0-0.1%            0%     0.0-0.1%        4d 2h
  Order Miranda's shoes                     0%     0.0-0.1%            0%     0.0-0.1%        4d 1h
  Sew Iris's costume                        0%     0.0-0.1%         <0.1%     0.0-0.1%           4d
  Finish the magic staff                    0%     0.0-0.1%            0%     0.0-0.1%           4d
  Finish the wine bottle                    0%     0.0-0.1%            0%     0.0-0.1%           4d
  Source the hound masks                    0%     0.0-0.1%            0%     0.0-0.1%           4d
  Finish the hourglass                      0%     0.0-0.1%            0%     0.0-0.1%           4d
  Print the posters                         0%     0.0-0.1%            0%     0.0-0.1%           4d
  Order Ferdinand's shoes                   0%     0.0-0.1%            0%     0.0-0.1%        3d 7h
  Sew Antonio's costume                     0%     0.0-0.1%            0%     0.0-0.1%        3d 6h
  Make Iris's wig                           0%     0.0-0.1%            0%     0.0-0.1%        3d 6h
  Compose the storm                         0%     0.0-0.1%            0%     0.0-0.1%        3d 6h
  Source the ship's lantern                 0%     0.0-0.1%            0%     0.0-0.1%        3d 5h
  Sew Adrian's costume                      0%     0.0-0.1%            0%     0.0-0.1%        3d 4h
  Sew Francisco's costume                   0%     0.0-0.1%            0%     0.0-0.1%        3d 4h
  Order Stephano's shoes                    0%     0.0-0.1%            0%     0.0-0.1%        3d 3h
  Sew Miranda's costume                     0%     0.0-0.1%            0%     0.0-0.1%        3d 1h
  Finish the crown                          0%     0.0-0.1%            0%     0.0-0.1%        3d 1h
  Compose the hounds                        0%     0.0-0.1%            0%     0.0-0.1%        3d 1h
  Sew Juno's costume                        0%     0.0-0.1%          0.1%     0.0-0.2%           3d
  Source the crown                          0%     0.0-0.1%            0%     0.0-0.1%           3d
  Compose Full Fathom Five                  0%     0.0-0.1%            0%     0.0-0.1%           3d
  Choreograph the masque                    0%     0.0-0.1%            0%     0.0-0.1%           3d
  Design the poster                         0%     0.0-0.1%            0%     0.0-0.1%           3d
  Build the ship deck                       0%     0.0-0.1%          0.1%     0.0-0.2%        2d 7h
  Build the wave rollers                    0%     0.0-0.1%            0%     0.0-0.1%        2d 6h
  Fit Ferdinand's costume                   0%     0.0-0.1%            0%     0.0-0.1%        2d 6h
  Fit Antonio's costume                     0%     0.0-0.1%            0%     0.0-0.1%        2d 6h
  Fit Gonzalo's costume                     0%     0.0-0.1%            0%     0.0-0.1%        2d 6h
  Fit Boatswain's costume                   0%     0.0-0.1%            0%     0.0-0.1%        2d 6h
  Fit the nymph's costume                   0%     0.0-0.1%            0%     0.0-0.1%        2d 6h
  Source the book of spells                 0%     0.0-0.1%            0%     0.0-0.1%        2d 6h
  Source the stolen finery                  0%     0.0-0.1%            0%     0.0-0.1%        2d 6h
  Build the grave trap                      0%     0.0-0.1%            0%     0.0-0.1%        2d 5h
  Alter Miranda's costume                   0%     0.0-0.1%            0%     0.0-0.1%        2d 5h
  Build the portal                          0%     0.0-0.1%            0%     0.0-0.1%        2d 4h
  Build the rainbow bridge                  0%     0.0-0.1%            0%     0.0-0.1%        2d 4h
  Alter Juno's costume                      0%     0.0-0.1%          0.1%     0.0-0.2%        2d 3h
  Cut Prospero's costume                    0%     0.0-0.1%          0.1%     0.0-0.2%        2d 2h
  Finish the chess set                      0%     0.0-0.1%            0%     0.0-0.1%        2d 2h
  Source the hourglass                      0%     0.0-0.1%            0%     0.0-0.1%        2d 2h
  Source the goblets                        0%     0.0-0.1%            0%     0.0-0.1%        2d 2h
  Record the storm                          0%     0.0-0.1%            0%     0.0-0.1%        2d 2h
  Alter Alonso's costume                    0%     0.0-0.1%         <0.1%     0.0-0.1%        2d 1h
  Sew Stephano's costume                    0%     0.0-0.1%            0%     0.0-0.1%        2d 1h
  Compose the masque                        0%     0.0-0.1%            0%     0.0-0.1%        2d 1h
  Approve the budget                        0%     0.0-0.1%            0%     0.0-0.1%           2d
  Write the sound plot                      0%     0.0-0.1%            0%     0.0-0.1%           2d
  Build the lime grove                      0%     0.0-0.1%            0%     0.0-0.1%           2d
  Inspect the rigging                       0%     0.0-0.1%            0%     0.0-0.1%           2d
  Measure the cast                          0%     0.0-0.1%          0.1%     0.1-0.2%           2d
  Alter Antonio's costume                   0%     0.0-0.1%            0%     0.0-0.1%           2d
  Alter the nymph's costume                 0%     0.0-0.1%            0%     0.0-0.1%           2d
  Make Prospero's wig                       0%     0.0-0.1%            0%     0.0-0.1%           2d
  Finish the swords                         0%     0.0-0.1%            0%     0.0-0.1%           2d
  Source the wine bottle                    0%     0.0-0.1%            0%     0.0-0.1%           2d
  Finish the sickles                        0%     0.0-0.1%            0%     0.0-0.1%           2d
  Stage the sword fight                     0%     0.0-0.1%            0%     0.0-0.1%           2d
  Lay out the program                       0%     0.0-0.1%            0%     0.0-0.1%           2d
  Build the mast                            0%     0.0-0.1%            0%     0.0-0.1%        1d 7h
  Alter Gonzalo's costume                   0%     0.0-0.1%            0%     0.0-0.1%        1d 7h
  Sew Trinculo's costume                    0%     0.0-0.1%            0%     0.0-0.1%        1d 7h
  Mix the masque                            0%     0.0-0.1%            0%     0.0-0.1%        1d 7h
  Compose the island noises                 0%     0.0-0.1%            0%     0.0-0.1%        1d 7h
  Build the banquet table                   0%     0.0-0.1%            0%     0.0-0.1%        1d 6h
  Fit Prospero's costume                    0%     0.0-0.1%          0.1%     0.0-0.2%        1d 6h
  Fit Miranda's costume                     0%     0.0-0.1%            0%     0.0-0.1%        1d 6h
  Cut Alonso's costume                      0%     0.0-0.1%         <0.1%     0.0-0.1%        1d 6h
  Fit Sebastian's costume                   0%     0.0-0.1%            0%     0.0-0.1%        1d 6h
  Fit Stephano's costume                    0%     0.0-0.1%            0%     0.0-0.1%        1d 6h
  Fit Trinculo's costume                    0%     0.0-0.1%            0%     0.0-0.1%        1d 6h
  Fit Iris's costume                        0%     0.0-0.1%         <0.1%     0.0-0.1%        1d 6h
  Cut Juno's costume                        0%     0.0-0.1%          0.1%     0.0-0.2%        1d 6h
  Fit Juno's costume                        0%     0.0-0.1%          0.1%     0.0-0.2%        1d 6h
  Fit Adrian's costume                      0%     0.0-0.1%            0%     0.0-0.1%        1d 6h
  Finish the harpy wings                    0%     0.0-0.1%            0%     0.0-0.1%        1d 6h
  Finish the hound masks                    0%     0.0-0.1%            0%     0.0-0.1%        1d 6h
  Build the log pile                        0%     0.0-0.1%            0%     0.0-0.1%        1d 5h
  Source the harpy wings                    0%     0.0-0.1%            0%     0.0-0.1%        1d 5h
  Finish the ship's lantern                 0%     0.0-0.1%            0%     0.0-0.1%        1d 5h
  Finish the goblets                        0%     0.0-0.1%            0%     0.0-0.1%        1d 5h
  Record the masque                         0%     0.0-0.1%            0%     0.0-0.1%        1d 5h
  Paint the rainbow bridge                  0%     0.0-0.1%            0%     0.0-0.1%        1d 4h
  Alter Sebastian's costume                 0%     0.0-0.1%            0%     0.0-0.1%        1d 4h
  Alter Francisco's costume                 0%     0.0-0.1%            0%     0.0-0.1%        1d 4h
  Paint the ship deck                       0%     0.0-0.1%          0.1%     0.0-0.2%        1d 3h
  Cut Ferdinand's costume                   0%     0.0-0.1%            0%     0.0-0.1%        1d 3h
  Alter Trinculo's costume                  0%     0.0-0.1%            0%     0.0-0.1%        1d 3h
  Sew Boatswain's costume                   0%     0.0-0.1%            0%     0.0-0.1%        1d 3h
  Sew the Master's costume                  0%     0.0-0.1%            0%     0.0-0.1%        1d 3h
  Finish the vanishing feast                0%     0.0-0.1%            0%     0.0-0.1%        1d 3h
  Record the hounds                         0%     0.0-0.1%            0%     0.0-0.1%        1d 3h
  Draft the rainbow bridge                  0%     0.0-0.1%            0%     0.0-0.1%        1d 2h
  Alter Prospero's costume                  0%     0.0-0.1%          0.1%     0.0-0.2%        1d 2h
  Alter Ferdinand's costume                 0%     0.0-0.1%            0%     0.0-0.1%        1d 2h
  Cut Gonzalo's costume                     0%     0.0-0.1%            0%     0.0-0.1%        1d 2h
  Mix the storm                             0%     0.0-0.1%            0%     0.0-0.1%        1d 2h
  Draft the cloud machine                   0%     0.0-0.1%            0%     0.0-0.1%        1d 1h
  Cut Miranda's costume                     0%     0.0-0.1%            0%     0.0-0.1%        1d 1h
  Cut Antonio's costume                     0%     0.0-0.1%            0%     0.0-0.1%        1d 1h
  Alter Ceres's costume                     0%     0.0-0.1%         <0.1%     0.0-0.1%        1d 1h
  Record Full Fathom Five                   0%     0.0-0.1%            0%     0.0-0.1%        1d 1h
  Record the island noises                  0%     0.0-0.1%            0%     0.0-0.1%        1d 1h
  List the props                            0%     0.0-0.1%            0%     0.0-0.1%           1d
  Strike the previous show                  0%     0.0-0.1%            0%     0.0-0.1%           1d
  Alter Iris's costume                      0%     0.0-0.1%         <0.1%     0.0-0.1%           1d
  Style Prospero's wig                      0%     0.0-0.1%            0%     0.0-0.1%           1d
  Source the sickles                        0%     0.0-0.1%            0%     0.0-0.1%           1d
  Cut color and gobos                       0%     0.0-0.1%            0%     0.0-0.1%           1d
  Hang the speakers                         0%     0.0-0.1%            0%     0.0-0.1%           1d
  Open the box office                       0%     0.0-0.1%            0%     0.0-0.1%           1d
  Train the ushers                          0%     0.0-0.1%            0%     0.0-0.1%           1d
  Draft the mast                            0%     0.0-0.1%            0%     0.0-0.1%           7h
  Paint the cliff stairs                    0%     0.0-0.1%            0%     0.0-0.1%           7h
  Draft the wave rollers                    0%     0.0-0.1%            0%     0.0-0.1%           7h
  Alter Adrian's costume                    0%     0.0-0.1%            0%     0.0-0.1%           7h
  Cut Francisco's costume                   0%     0.0-0.1%            0%     0.0-0.1%           7h
  Cut the nymph's costume                   0%     0.0-0.1%            0%     0.0-0.1%           7h
  Finish the book of spells                 0%     0.0-0.1%            0%     0.0-0.1%           7h
  Source the logs                           0%     0.0-0.1%            0%     0.0-0.1%           7h
  Finish the logs                           0%     0.0-0.1%            0%     0.0-0.1%           7h
  Source the tabor and pipe                 0%     0.0-0.1%            0%     0.0-0.1%           7h
  Mix Full Fathom Five                      0%     0.0-0.1%            0%     0.0-0.1%           7h
  Mix Where the Bee Sucks                   0%     0.0-0.1%            0%     0.0-0.1%           7h
  Mix the hounds                            0%     0.0-0.1%            0%     0.0-0.1%           7h
  Draft the Prospero's cell                 0%     0.0-0.1%         <0.1%     0.0-0.1%           6h
  Paint the Caliban's cave                  0%     0.0-0.1%         <0.1%     0.0-0.1%           6h
  Paint the lime grove                      0%     0.0-0.1%            0%     0.0-0.1%           6h
  Fit Alonso's costume                      0%     0.0-0.1%         <0.1%     0.0-0.1%           6h
  Cut Sebastian's costume                   0%     0.0-0.1%            0%     0.0-0.1%           6h
  Fit Ceres's costume                       0%     0.0-0.1%         <0.1%     0.0-0.1%           6h
  Fit Francisco's costume                   0%     0.0-0.1%            0%     0.0-0.1%           6h
  Fit the Master's costume                  0%     0.0-0.1%            0%     0.0-0.1%           6h
  Finish the tabor and pipe                 0%     0.0-0.1%            0%     0.0-0.1%           6h
  Finish the stolen finery                  0%     0.0-0.1%            0%     0.0-0.1%           6h
  Draft the ship deck                       0%     0.0-0.1%            0%     0.0-0.1%           5h
  Paint the mast                            0%     0.0-0.1%            0%     0.0-0.1%           5h
  Paint the grave trap                      0%     0.0-0.1%            0%     0.0-0.1%           5h
  Paint the portal                          0%     0.0-0.1%            0%     0.0-0.1%           5h
  Paint the log pile                        0%     0.0-0.1%            0%     0.0-0.1%           5h
  Cut Stephano's costume                    0%     0.0-0.1%            0%     0.0-0.1%           5h
  Alter Boatswain's costume                 0%     0.0-0.1%            0%     0.0-0.1%           5h
  Cut Adrian's costume                      0%     0.0-0.1%            0%     0.0-0.1%           5h
  Source the swords                         0%     0.0-0.1%            0%     0.0-0.1%           5h
  Hang the #3 electric                      0%     0.0-0.1%            0%     0.0-0.1%           5h
  Cable the follow spots                    0%     0.0-0.1%            0%     0.0-0.1%           5h
  Draft the Caliban's cave                  0%     0.0-0.1%            0%     0.0-0.1%           4h
  Draft the cliff stairs                    0%     0.0-0.1%            0%     0.0-0.1%           4h
  Draft the grave trap                      0%     0.0-0.1%            0%     0.0-0.1%           4h
  Draft the banquet table                   0%     0.0-0.1%            0%     0.0-0.1%           4h
  Draft the lime grove                      0%     0.0-0.1%            0%     0.0-0.1%           4h
  Paint the wave rollers                    0%     0.0-0.1%            0%     0.0-0.1%           4h
  Install the banquet table                 0%     0.0-0.1%            0%     0.0-0.1%           4h
  Cut Iris's costume                        0%     0.0-0.1%         <0.1%     0.0-0.1%           4h
  Cut Ceres's costume                       0%     0.0-0.1%         <0.1%     0.0-0.1%           4h
  Style Iris's wig                          0%     0.0-0.1%            0%     0.0-0.1%           4h
  Style Ceres's wig                         0%     0.0-0.1%            0%     0.0-0.1%           4h
  Style Juno's wig                          0%     0.0-0.1%            0%     0.0-0.1%           4h
  Set the prop tables                       0%     0.0-0.1%            0%     0.0-0.1%           4h
  Cable the #3 electric                     0%     0.0-0.1%            0%     0.0-0.1%           4h
  Hang the #4 electric                      0%     0.0-0.1%            0%     0.0-0.1%           4h
  Cable the #4 electric                     0%     0.0-0.1%            0%     0.0-0.1%           4h
  Set sound levels                          0%     0.0-0.1%            0%     0.0-0.1%           4h
  Paint the banquet table                   0%     0.0-0.1%            0%     0.0-0.1%           3h
  Draft the portal                          0%     0.0-0.1%            0%     0.0-0.1%           3h
  Install the wave rollers                  0%     0.0-0.1%            0%     0.0-0.1%           3h
  Cut Trinculo's costume                    0%     0.0-0.1%            0%     0.0-0.1%           3h
  Cut Boatswain's costume                   0%     0.0-0.1%            0%     0.0-0.1%           3h
  Alter the Master's costume                0%     0.0-0.1%            0%     0.0-0.1%           3h
  Style Miranda's wig                       0%     0.0-0.1%            0%     0.0-0.1%           3h
  Style Ariel's wig                         0%     0.0-0.1%            0%     0.0-0.1%           3h
  Hang the left boom                        0%     0.0-0.1%            0%     0.0-0.1%           3h
  Cable the left boom                       0%     0.0-0.1%            0%     0.0-0.1%           3h
  Hang the follow spots                     0%     0.0-0.1%            0%     0.0-0.1%           3h
  Record Where the Bee Sucks                0%     0.0-0.1%            0%     0.0-0.1%           3h
  Mix the island noises                     0%     0.0-0.1%            0%     0.0-0.1%           3h
  Draft the log pile                        0%     0.0-0.1%            0%     0.0-0.1%           2h
  Install the cliff stairs                  0%     0.0-0.1%            0%     0.0-0.1%           2h
  Install the grave trap                    0%     0.0-0.1%            0%     0.0-0.1%           2h
  Install the portal                        0%     0.0-0.1%            0%     0.0-0.1%           2h
  Install the log pile                      0%     0.0-0.1%            0%     0.0-0.1%           2h
  Alter Stephano's costume                  0%     0.0-0.1%            0%     0.0-0.1%           2h
  Cut the Master's costume                  0%     0.0-0.1%            0%     0.0-0.1%           2h
  Focus the left boom                       0%     0.0-0.1%            0%     0.0-0.1%           2h

Each range is a 95% confidence interval. It covers only the luck of the draw, which more
trials reduce, and not any error in the estimates.
