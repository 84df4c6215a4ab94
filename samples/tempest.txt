// A made-up production of three hundred jobs.
show:   The Tempest
starts: 2027-02-01
opens:  2027-03-19 19:30
days:   Mon Tue Wed Thu Fri Sat
hours:  10:00-18:00
closed: 2027-02-15 2027-03-08

// job | shortest | likeliest | longest | waits for

// Planning
Concept meeting      | 4h | 1d | 1d 4h
Approve the budget   | 4h | 1d | 3d    | Concept meeting
Cast the show        | 3d | 4d | 7d    | Concept meeting
Design the set       | 4d | 5d | 8d    | Concept meeting
Design the costumes  | 3d | 5d | 8d    | Concept meeting
Draw the light plot  | 3d | 4d | 7d    | Design the set
Write the sound plot | 2d | 3d | 5d    | Concept meeting
List the props       | 1d | 2d | 3d    | Design the set

// Scenery
Take delivery of lumber     | 1d    | 2d    | 6d     | Design the set, Approve the budget
Take delivery of steel      | 2d    | 3d    | 8d     | Design the set, Approve the budget
Draft the ship deck         | 1d 1h | 1d 6h | 2d 3h  | Design the set
Build the ship deck         | 4d 7h | 7d    | 9d 7h  | Draft the ship deck, Take delivery of lumber
Paint the ship deck         | 1d 4h | 2d 3h | 3d 6h  | Build the ship deck
Draft the mast              | 7h    | 1d    | 1d 7h  | Design the set
Build the mast              | 3d 1h | 4d    | 5d 7h  | Draft the mast, Take delivery of steel
Paint the mast              | 1d    | 1d 3h | 2d     | Build the mast
Draft the revolve           | 1d 2h | 1d 7h | 2d 5h  | Design the set
Build the revolve           | 4d 7h | 7d 4h | 14d 5h | Draft the revolve, Take delivery of steel
Paint the revolve           | 2d    | 2d 4h | 4d 5h  | Build the revolve
Draft the Prospero's cell   | 1d 2h | 1d 5h | 2d 3h  | Design the set
Build the Prospero's cell   | 4d 3h | 6d 4h | 11d 2h | Draft the Prospero's cell, Take delivery of lumber
Paint the Prospero's cell   | 1d 6h | 2d 1h | 4d 1h  | Build the Prospero's cell
Draft the Caliban's cave    | 1d 1h | 1d 3h | 1d 7h  | Design the set
Build the Caliban's cave    | 4d 1h | 5d 4h | 9d 6h  | Draft the Caliban's cave, Take delivery of lumber
Paint the Caliban's cave    | 1d 3h | 1d 7h | 2d 5h  | Build the Caliban's cave
Draft the cliff stairs      | 7h    | 1d 2h | 1d 6h  | Design the set
Build the cliff stairs      | 4d 1h | 5d    | 9d 4h  | Draft the cliff stairs, Take delivery of steel
Paint the cliff stairs      | 1d 2h | 1d 5h | 2d 4h  | Build the cliff stairs
Draft the grave trap        | 5h    | 6h    | 1d 2h  | Design the set
Build the grave trap        | 2d 4h | 3d    | 5d 5h  | Draft the grave trap, Take delivery of lumber
Paint the grave trap        | 6h    | 1d    | 1d 5h  | Build the grave trap
Draft the banquet table     | 5h    | 7h    | 1d 3h  | Design the set
Build the banquet table     | 2d 2h | 3d 4h | 5d 2h  | Draft the banquet table, Take delivery of lumber
Paint the banquet table     | 7h    | 1d 1h | 1d 4h  | Build the banquet table
Draft the cloud machine     | 7h    | 1d 4h | 2d 5h  | Design the set
Build the cloud machine     | 4d    | 6d    | 10d    | Draft the cloud machine, Take delivery of steel
Paint the cloud machine     | 1d 3h | 2d    | 3d 1h  | Build the cloud machine
Draft the lime grove        | 1d    | 1d 1h | 1d 5h  | Design the set
Build the lime grove        | 3d 1h | 4d 4h | 6d 4h  | Draft the lime grove, Take delivery of lumber
Paint the lime grove        | 1d 1h | 1d 4h | 2d 2h  | Build the lime grove
Draft the wave rollers      | 6h    | 1d    | 1d 7h  | Design the set
Build the wave rollers      | 2d 6h | 4d    | 6d 6h  | Draft the wave rollers, Take delivery of lumber
Paint the wave rollers      | 1d 1h | 1d 3h | 1d 7h  | Build the wave rollers
Draft the portal            | 4h    | 7h    | 1d 2h  | Design the set
Build the portal            | 2d 6h | 3d 4h | 6d     | Draft the portal, Take delivery of lumber
Paint the portal            | 6h    | 1d 1h | 1d 6h  | Build the portal
Draft the log pile          | 3h    | 4h    | 6h     | Design the set
Build the log pile          | 1d 2h | 2d    | 3d 5h  | Draft the log pile, Take delivery of lumber
Paint the log pile          | 4h    | 5h    | 1d 2h  | Build the log pile
Draft the rainbow bridge    | 1d    | 1d 2h | 2d 4h  | Design the set
Build the rainbow bridge    | 3d    | 5d    | 7d 4h  | Draft the rainbow bridge, Take delivery of steel
Paint the rainbow bridge    | 1d 3h | 1d 5h | 3d 1h  | Build the rainbow bridge
Strike the previous show    | 1d    | 2d    | 3d     | Approve the budget
Inspect the rigging         | 4h    | 1d    | 3d     | Strike the previous show
Lay the show floor          | 1d    | 1d 4h | 3d     | Inspect the rigging, Paint the revolve, Paint the grave trap
Install the ship deck       | 1d    | 1d 3h | 3d 2h  | Paint the ship deck, Lay the show floor
Install the mast            | 5h    | 6h    | 1d 6h  | Paint the mast, Lay the show floor
Install the revolve         | 1d    | 1d 4h | 2d 2h  | Paint the revolve, Lay the show floor
Install the Prospero's cell | 7h    | 1d 2h | 1d 7h  | Paint the Prospero's cell, Lay the show floor
Install the Caliban's cave  | 6h    | 1d 1h | 2d 5h  | Paint the Caliban's cave, Lay the show floor
Install the cliff stairs    | 5h    | 1d    | 1d 2h  | Paint the cliff stairs, Lay the show floor
Install the grave trap      | 3h    | 5h    | 7h     | Paint the grave trap, Lay the show floor
Install the banquet table   | 4h    | 6h    | 1d 2h  | Paint the banquet table, Lay the show floor
Install the cloud machine   | 6h    | 1d 2h | 1d 6h  | Paint the cloud machine, Lay the show floor
Install the lime grove      | 6h    | 7h    | 1d 5h  | Paint the lime grove, Lay the show floor
Install the wave rollers    | 4h    | 6h    | 1d 1h  | Paint the wave rollers, Lay the show floor
Install the portal          | 3h    | 6h    | 1d     | Paint the portal, Lay the show floor
Install the log pile        | 2h    | 3h    | 5h     | Paint the log pile, Lay the show floor
Install the rainbow bridge  | 5h    | 1d    | 1d 7h  | Paint the rainbow bridge, Lay the show floor
Touch up the set            | 4h    | 1d    | 2d     | Install the ship deck, Install the mast, Install the revolve, Install the Prospero's cell, Install the Caliban's cave, Install the cliff stairs, Install the grave trap, Install the banquet table, Install the cloud machine, Install the lime grove, Install the wave rollers, Install the portal, Install the log pile, Install the rainbow bridge

// Costumes
Measure the cast           | 4h    | 1d    | 3d     | Cast the show
Buy fabric                 | 2d    | 3d    | 6d     | Design the costumes, Approve the budget
Import and dye silk        | 3d    | 5d    | 12d    | Design the costumes, Approve the budget
Cut Prospero's costume     | 1d 4h | 2d 3h | 4d 5h  | Measure the cast, Buy fabric
Sew Prospero's costume     | 5d 4h | 8d 6h | 14d 5h | Cut Prospero's costume
Fit Prospero's costume     | 1h    | 2h    | 2d     | Sew Prospero's costume
Alter Prospero's costume   | 1d 6h | 2d 3h | 3d 5h  | Fit Prospero's costume
Cut Miranda's costume      | 1d 2h | 1d 7h | 3d     | Measure the cast, Buy fabric
Sew Miranda's costume      | 5d    | 6d 7h | 10d    | Cut Miranda's costume
Fit Miranda's costume      | 1h    | 2h    | 2d     | Sew Miranda's costume
Alter Miranda's costume    | 1d 2h | 1d 7h | 4d 4h  | Fit Miranda's costume
Cut Ariel's costume        | 1d 6h | 2d 1h | 3d 5h  | Measure the cast, Import and dye silk
Sew Ariel's costume        | 5d    | 8d 1h | 12d    | Cut Ariel's costume
Fit Ariel's costume        | 1h    | 2h    | 1d     | Sew Ariel's costume
Alter Ariel's costume      | 1d 5h | 2d 1h | 5d     | Fit Ariel's costume
Cut Caliban's costume      | 1d 6h | 2d 4h | 3d 6h  | Measure the cast, Buy fabric
Sew Caliban's costume      | 6d 3h | 9d 3h | 18d    | Cut Caliban's costume
Fit Caliban's costume      | 1h    | 2h    | 2d     | Sew Caliban's costume
Alter Caliban's costume    | 1d 7h | 2d 4h | 6d 4h  | Fit Caliban's costume
Cut Ferdinand's costume    | 1d    | 1d 4h | 2d 7h  | Measure the cast, Buy fabric
Sew Ferdinand's costume    | 4d 2h | 5d 5h | 10d 3h | Cut Ferdinand's costume
Fit Ferdinand's costume    | 1h    | 2h    | 3d     | Sew Ferdinand's costume
Alter Ferdinand's costume  | 7h    | 1d 4h | 2d 6h  | Fit Ferdinand's costume
Cut Alonso's costume       | 1d 2h | 1d 7h | 3d 5h  | Measure the cast, Buy fabric
Sew Alonso's costume       | 5d 1h | 6d 7h | 13d 4h | Cut Alonso's costume
Fit Alonso's costume       | 1h    | 2h    | 1d     | Sew Alonso's costume
Alter Alonso's costume     | 1d 2h | 1d 7h | 4d     | Fit Alonso's costume
Cut Antonio's costume      | 1d 2h | 1d 4h | 2d 5h  | Measure the cast, Buy fabric
Sew Antonio's costume      | 4d 4h | 5d 5h | 9d 3h  | Cut Antonio's costume
Fit Antonio's costume      | 1h    | 2h    | 3d     | Sew Antonio's costume
Alter Antonio's costume    | 1d 2h | 1d 4h | 3d 4h  | Fit Antonio's costume
Cut Sebastian's costume    | 7h    | 1d 3h | 2d 1h  | Measure the cast, Buy fabric
Sew Sebastian's costume    | 3d 5h | 5d    | 9d 4h  | Cut Sebastian's costume
Fit Sebastian's costume    | 1h    | 2h    | 2d     | Sew Sebastian's costume
Alter Sebastian's costume  | 1d 1h | 1d 3h | 2d 7h  | Fit Sebastian's costume
Cut Gonzalo's costume      | 7h    | 1d 3h | 2d 5h  | Measure the cast, Buy fabric
Sew Gonzalo's costume      | 3d 1h | 5d    | 9d 7h  | Cut Gonzalo's costume
Fit Gonzalo's costume      | 1h    | 2h    | 3d     | Sew Gonzalo's costume
Alter Gonzalo's costume    | 1d 1h | 1d 3h | 3d 2h  | Fit Gonzalo's costume
Cut Stephano's costume     | 6h    | 1d    | 1d 5h  | Measure the cast, Buy fabric
Sew Stephano's costume     | 2d 6h | 3d 6h | 5d 7h  | Cut Stephano's costume
Fit Stephano's costume     | 1h    | 2h    | 2d     | Sew Stephano's costume
Alter Stephano's costume   | 5h    | 1d    | 1d 2h  | Fit Stephano's costume
Cut Trinculo's costume     | 1d 1h | 1d 3h | 1d 6h  | Measure the cast, Buy fabric
Sew Trinculo's costume     | 4d 1h | 5d    | 6d 7h  | Cut Trinculo's costume
Fit Trinculo's costume     | 1h    | 2h    | 2d     | Sew Trinculo's costume
Alter Trinculo's costume   | 1d 1h | 1d 3h | 2d 6h  | Fit Trinculo's costume
Cut Boatswain's costume    | 4h    | 5h    | 1d     | Measure the cast, Buy fabric
Sew Boatswain's costume    | 1d 7h | 2d 4h | 3d 7h  | Cut Boatswain's costume
Fit Boatswain's costume    | 1h    | 2h    | 3d     | Sew Boatswain's costume
Alter Boatswain's costume  | 4h    | 5h    | 1d 2h  | Fit Boatswain's costume
Cut Iris's costume         | 1d 1h | 1d 4h | 2d     | Measure the cast, Import and dye silk
Sew Iris's costume         | 3d 3h | 5d 5h | 9d 5h  | Cut Iris's costume
Fit Iris's costume         | 1h    | 2h    | 2d     | Sew Iris's costume
Alter Iris's costume       | 1d 1h | 1d 4h | 2d 4h  | Fit Iris's costume
Cut Ceres's costume        | 1d 2h | 1d 4h | 2d     | Measure the cast, Import and dye silk
Sew Ceres's costume        | 3d 4h | 5d 5h | 10d 6h | Cut Ceres's costume
Fit Ceres's costume        | 1h    | 2h    | 1d     | Sew Ceres's costume
Alter Ceres's costume      | 1d    | 1d 4h | 2d 5h  | Fit Ceres's costume
Cut Juno's costume         | 1d 1h | 1d 7h | 3d 5h  | Measure the cast, Import and dye silk
Sew Juno's costume         | 4d 7h | 6d 7h | 9d 7h  | Cut Juno's costume
Fit Juno's costume         | 1h    | 2h    | 2d     | Sew Juno's costume
Alter Juno's costume       | 1d 2h | 1d 7h | 4d 2h  | Fit Juno's costume
Cut Adrian's costume       | 7h    | 1d    | 1d 5h  | Measure the cast, Buy fabric
Sew Adrian's costume       | 2d 3h | 3d 6h | 7d 2h  | Cut Adrian's costume
Fit Adrian's costume       | 1h    | 2h    | 2d     | Sew Adrian's costume
Alter Adrian's costume     | 6h    | 1d    | 1d 7h  | Fit Adrian's costume
Cut Francisco's costume    | 7h    | 1d    | 1d 7h  | Measure the cast, Buy fabric
Sew Francisco's costume    | 2d 3h | 3d 6h | 7d 2h  | Cut Francisco's costume
Fit Francisco's costume    | 1h    | 2h    | 1d     | Sew Francisco's costume
Alter Francisco's costume  | 6h    | 1d    | 2d 4h  | Fit Francisco's costume
Cut the Master's costume   | 4h    | 5h    | 7h     | Measure the cast, Buy fabric
Sew the Master's costume   | 1d 7h | 2d 4h | 3d 7h  | Cut the Master's costume
Fit the Master's costume   | 1h    | 2h    | 1d     | Sew the Master's costume
Alter the Master's costume | 3h    | 5h    | 1d     | Fit the Master's costume
Cut the nymph's costume    | 1d 2h | 1d 5h | 2d 4h  | Measure the cast, Buy fabric
Sew the nymph's costume    | 4d 5h | 6d 2h | 12d 1h | Cut the nymph's costume
Fit the nymph's costume    | 1h    | 2h    | 3d     | Sew the nymph's costume
Alter the nymph's costume  | 1d 1h | 1d 5h | 3d 5h  | Fit the nymph's costume
Order Prospero's shoes     | 4d 3h | 5d 7h | 12d 4h | Measure the cast, Design the costumes, Approve the budget
Order Miranda's shoes      | 7d    | 9d 6h | 13d 7h | Measure the cast, Design the costumes, Approve the budget
Order Ariel's shoes        | 4d 7h | 6d 7h | 12d 3h | Measure the cast, Design the costumes, Approve the budget
Order Caliban's shoes      | 5d 3h | 6d 6h | 20d 1h | Measure the cast, Design the costumes, Approve the budget
Order Ferdinand's shoes    | 6d    | 10d   | 13d 7h | Measure the cast, Design the costumes, Approve the budget
Order Alonso's shoes       | 5d 4h | 7d 4h | 21d 3h | Measure the cast, Design the costumes, Approve the budget
Order Antonio's shoes      | 6d 3h | 9d 4h | 26d 3h | Measure the cast, Design the costumes, Approve the budget
Order Sebastian's shoes    | 6d 3h | 8d 4h | 17d 4h | Measure the cast, Design the costumes, Approve the budget
Order Gonzalo's shoes      | 4d    | 6d 1h | 14d 1h | Measure the cast, Design the costumes, Approve the budget
Order Stephano's shoes     | 4d 7h | 7d 5h | 11d    | Measure the cast, Design the costumes, Approve the budget
Order Trinculo's shoes     | 4d 6h | 6d 1h | 14d 4h | Measure the cast, Design the costumes, Approve the budget
Order Boatswain's shoes    | 6d    | 7d 2h | 14d    | Measure the cast, Design the costumes, Approve the budget
Order Iris's shoes         | 7d 5h | 9d 4h | 23d 2h | Measure the cast, Design the costumes, Approve the budget
Order Ceres's shoes        | 3d 4h | 5d 5h | 13d 4h | Measure the cast, Design the costumes, Approve the budget
Order Juno's shoes         | 4d 3h | 6d 3h | 12d 3h | Measure the cast, Design the costumes, Approve the budget
Make Prospero's wig        | 4d 2h | 6d 3h | 8d 3h  | Measure the cast, Design the costumes
Style Prospero's wig       | 5h    | 1d    | 2d     | Make Prospero's wig
Make Miranda's wig         | 4d 4h | 5d 5h | 10d 4h | Measure the cast, Design the costumes
Style Miranda's wig        | 7h    | 1d    | 1d 3h  | Make Miranda's wig
Make Ariel's wig           | 8d 1h | 9d 5h | 17d    | Measure the cast, Design the costumes
Style Ariel's wig          | 7h    | 1d    | 1d 3h  | Make Ariel's wig
Make Iris's wig            | 3d 6h | 5d 7h | 9d 5h  | Measure the cast, Design the costumes
Style Iris's wig           | 7h    | 1d    | 1d 4h  | Make Iris's wig
Make Ceres's wig           | 6d    | 7d 3h | 13d 1h | Measure the cast, Design the costumes
Style Ceres's wig          | 7h    | 1d    | 1d 4h  | Make Ceres's wig
Make Juno's wig            | 6d 7h | 8d 7h | 13d 4h | Measure the cast, Design the costumes
Style Juno's wig           | 5h    | 1d    | 1d 4h  | Make Juno's wig
Costume parade             | 3h    | 4h    | 1d     | Alter Prospero's costume, Alter Miranda's costume, Alter Ariel's costume, Alter Caliban's costume, Alter Ferdinand's costume, Alter Alonso's costume, Alter Antonio's costume, Alter Sebastian's costume, Alter Gonzalo's costume, Alter Stephano's costume, Alter Trinculo's costume, Alter Boatswain's costume, Alter Iris's costume, Alter Ceres's costume, Alter Juno's costume, Alter Adrian's costume, Alter Francisco's costume, Alter the Master's costume, Alter the nymph's costume, Order Prospero's shoes, Order Miranda's shoes, Order Ariel's shoes, Order Caliban's shoes, Order Ferdinand's shoes, Order Alonso's shoes, Order Antonio's shoes, Order Sebastian's shoes, Order Gonzalo's shoes, Order Stephano's shoes, Order Trinculo's shoes, Order Boatswain's shoes, Order Iris's shoes, Order Ceres's shoes, Order Juno's shoes, Style Prospero's wig, Style Miranda's wig, Style Ariel's wig, Style Iris's wig, Style Ceres's wig, Style Juno's wig

// Props
Source the magic staff     | 2d 7h | 4d    | 8d 2h  | List the props, Approve the budget
Finish the magic staff     | 3d    | 4d 1h | 8d 1h  | Source the magic staff
Source the book of spells  | 1d 7h | 2d 6h | 5d 4h  | List the props, Approve the budget
Finish the book of spells  | 5h    | 1d    | 1d 7h  | Source the book of spells
Source the chess set       | 2d 4h | 3d 2h | 7d 5h  | List the props, Approve the budget
Finish the chess set       | 2d 6h | 3d 7h | 6d 1h  | Source the chess set
Source the swords          | 1d    | 1d 4h | 2d 1h  | List the props, Approve the budget
Finish the swords          | 2d 7h | 3d 6h | 5d 6h  | Source the swords
Source the wine bottle     | 1d 3h | 1d 6h | 3d 6h  | List the props, Approve the budget
Finish the wine bottle     | 3d 7h | 4d 6h | 8d 6h  | Source the wine bottle
Source the logs            | 1d 5h | 2d    | 2d 7h  | List the props, Approve the budget
Finish the logs            | 1d 5h | 2d    | 2d 7h  | Source the logs
Source the vanishing feast | 3d 4h | 4d 5h | 10d 7h | List the props, Approve the budget
Finish the vanishing feast | 1d 7h | 3d    | 4d 3h  | Source the vanishing feast
Source the harpy wings     | 2d 6h | 4d 4h | 6d 1h  | List the props, Approve the budget
Finish the harpy wings     | 2d 1h | 3d 4h | 5d 2h  | Source the harpy wings
Source the hound masks     | 4d 2h | 5d    | 9d     | List the props, Approve the budget
Finish the hound masks     | 1d 7h | 2d 3h | 4d 1h  | Source the hound masks
Source the crown           | 1d 5h | 2d    | 5d     | List the props, Approve the budget
Finish the crown           | 3d    | 3d 7h | 7d     | Source the crown
Source the ship's lantern  | 2d 3h | 3d 5h | 7d 2h  | List the props, Approve the budget
Finish the ship's lantern  | 2d 1h | 2d 5h | 4d 2h  | Source the ship's lantern
Source the sickles         | 1d 2h | 1d 6h | 2d 6h  | List the props, Approve the budget
Finish the sickles         | 2d 1h | 3d    | 5d     | Source the sickles
Source the hourglass       | 2d 1h | 2d 5h | 4d 7h  | List the props, Approve the budget
Finish the hourglass       | 2d 4h | 4d    | 8d     | Source the hourglass
Source the tabor and pipe  | 2d    | 2d 4h | 3d 3h  | List the props, Approve the budget
Finish the tabor and pipe  | 1d 3h | 2d 1h | 2d 7h  | Source the tabor and pipe
Source the stolen finery   | 3d 1h | 3d 7h | 6d 5h  | List the props, Approve the budget
Finish the stolen finery   | 6h    | 1d    | 1d 6h  | Source the stolen finery
Source the goblets         | 1d 6h | 2d 1h | 4d 3h  | List the props, Approve the budget
Finish the goblets         | 2d 6h | 4d    | 5d 5h  | Source the goblets
Set the prop tables        | 2h    | 4h    | 1d     | Finish the magic staff, Finish the book of spells, Finish the chess set, Finish the swords, Finish the wine bottle, Finish the logs, Finish the vanishing feast, Finish the harpy wings, Finish the hound masks, Finish the crown, Finish the ship's lantern, Finish the sickles, Finish the hourglass, Finish the tabor and pipe, Finish the stolen finery, Finish the goblets

// Lighting
Take delivery of rented lights | 4d    | 7d    | 15d   | Draw the light plot, Approve the budget
Cut color and gobos            | 4h    | 1d    | 2d    | Draw the light plot
Hang the #1 electric           | 1d 1h | 1d 4h | 2d 1h | Take delivery of rented lights, Inspect the rigging
Cable the #1 electric          | 6h    | 7h    | 1d 5h | Hang the #1 electric
Focus the #1 electric          | 5h    | 6h    | 1d    | Cable the #1 electric, Cut color and gobos, Touch up the set
Hang the #2 electric           | 5h    | 7h    | 1d 5h | Take delivery of rented lights, Inspect the rigging
Cable the #2 electric          | 6h    | 1d    | 2d 5h | Hang the #2 electric
Focus the #2 electric          | 5h    | 6h    | 1d 1h | Cable the #2 electric, Cut color and gobos, Touch up the set
Hang the #3 electric           | 4h    | 5h    | 1d 2h | Take delivery of rented lights, Inspect the rigging
Cable the #3 electric          | 2h    | 3h    | 7h    | Hang the #3 electric
Focus the #3 electric          | 4h    | 5h    | 1d 2h | Cable the #3 electric, Cut color and gobos, Touch up the set
Hang the #4 electric           | 7h    | 1d 1h | 1d 5h | Take delivery of rented lights, Inspect the rigging
Cable the #4 electric          | 2h    | 3h    | 7h    | Hang the #4 electric
Focus the #4 electric          | 2h    | 4h    | 7h    | Cable the #4 electric, Cut color and gobos, Touch up the set
Hang the balcony rail          | 7h    | 1d 1h | 2d 1h | Take delivery of rented lights, Inspect the rigging
Cable the balcony rail         | 5h    | 1d    | 2d 1h | Hang the balcony rail
Focus the balcony rail         | 2h    | 3h    | 4h    | Cable the balcony rail, Cut color and gobos, Touch up the set
Hang the left boom             | 6h    | 1d    | 1d 3h | Take delivery of rented lights, Inspect the rigging
Cable the left boom            | 7h    | 1d    | 1d 3h | Hang the left boom
Focus the left boom            | 3h    | 4h    | 6h    | Cable the left boom, Cut color and gobos, Touch up the set
Hang the right boom            | 7h    | 1d 1h | 1d 6h | Take delivery of rented lights, Inspect the rigging
Cable the right boom           | 5h    | 6h    | 1d 4h | Hang the right boom
Focus the right boom           | 3h    | 4h    | 1d    | Cable the right boom, Cut color and gobos, Touch up the set
Hang the cyclorama row         | 1d 2h | 1d 4h | 2d 2h | Take delivery of rented lights, Inspect the rigging
Cable the cyclorama row        | 5h    | 1d    | 1d 5h | Hang the cyclorama row
Focus the cyclorama row        | 4h    | 6h    | 1d 1h | Cable the cyclorama row, Cut color and gobos, Touch up the set
Hang the footlights            | 1d 1h | 1d 3h | 2d 5h | Take delivery of rented lights, Inspect the rigging
Cable the footlights           | 3h    | 5h    | 1d 6h | Hang the footlights
Focus the footlights           | 4h    | 6h    | 1d 2h | Cable the footlights, Cut color and gobos, Touch up the set
Hang the follow spots          | 5h    | 1d    | 1d 3h | Take delivery of rented lights, Inspect the rigging
Cable the follow spots         | 4h    | 6h    | 1d 3h | Hang the follow spots
Focus the follow spots         | 3h    | 4h    | 6h    | Cable the follow spots, Cut color and gobos, Touch up the set
Program the light cues         | 1d    | 1d 4h | 3d    | Focus the #1 electric, Focus the #2 electric, Focus the #3 electric, Focus the #4 electric, Focus the balcony rail, Focus the left boom, Focus the right boom, Focus the cyclorama row, Focus the footlights, Focus the follow spots

// Sound and music
Compose the storm           | 2d 4h | 3d 2h | 7d    | Write the sound plot
Record the storm            | 1d    | 1d 2h | 3d 4h | Compose the storm, Cast the show
Mix the storm               | 1d 2h | 1d 5h | 2d 7h | Record the storm
Compose Full Fathom Five    | 1d 3h | 2d    | 5d    | Write the sound plot
Record Full Fathom Five     | 5h    | 1d    | 2d 1h | Compose Full Fathom Five, Cast the show
Mix Full Fathom Five        | 4h    | 7h    | 1d 6h | Record Full Fathom Five
Compose Where the Bee Sucks | 3d 4h | 4d 2h | 8d 4h | Write the sound plot
Record Where the Bee Sucks  | 7h    | 1d    | 1d 3h | Compose Where the Bee Sucks, Cast the show
Mix Where the Bee Sucks     | 7h    | 1d    | 1d 7h | Record Where the Bee Sucks
Compose the masque          | 2d 5h | 3d 3h | 5d 4h | Write the sound plot
Record the masque           | 1d 2h | 1d 7h | 3d 4h | Compose the masque, Cast the show
Mix the masque              | 1d 4h | 1d 7h | 3d 6h | Record the masque
Compose the island noises   | 2d 1h | 3d 2h | 5d 1h | Write the sound plot
Record the island noises    | 5h    | 6h    | 1d 7h | Compose the island noises, Cast the show
Mix the island noises       | 5h    | 6h    | 1d 1h | Record the island noises
Compose the hounds          | 3d 5h | 5d 7h | 9d    | Write the sound plot
Record the hounds           | 6h    | 1d    | 2d 3h | Compose the hounds, Cast the show
Mix the hounds              | 1d 2h | 1d 5h | 2d 4h | Record the hounds
Hang the speakers           | 4h    | 1d    | 2d    | Inspect the rigging, Write the sound plot
Set sound levels            | 3h    | 4h    | 1d    | Hang the speakers, Touch up the set, Mix the storm, Mix Full Fathom Five, Mix Where the Bee Sucks, Mix the masque, Mix the island noises, Mix the hounds

// Rehearsals
Read through            | 4h    | 4h    | 1d    | Cast the show
Block scene 1.1         | 1d 2h | 1d 4h | 2d 3h | Read through
Block scene 1.2         | 4h    | 6h    | 1d 1h | Block scene 1.1
Block scene 2.1         | 7h    | 1d 2h | 1d 7h | Block scene 1.2
Block scene 2.2         | 1d    | 1d 1h | 1d 6h | Block scene 2.1
Block scene 3.1         | 1d    | 1d 4h | 2d 3h | Block scene 2.2
Block scene 3.2         | 6h    | 1d 1h | 1d 5h | Block scene 3.1
Block scene 3.3         | 1d 1h | 1d 6h | 2d 2h | Block scene 3.2
Block scene 4.1         | 6h    | 1d 1h | 1d 6h | Block scene 3.3
Block scene 5.1         | 1d 1h | 1d 3h | 2d    | Block scene 4.1
Polish scene 1.1        | 6h    | 7h    | 1d 3h | Block scene 5.1
Polish scene 1.2        | 1d 1h | 1d 5h | 2d 2h | Polish scene 1.1
Polish scene 2.1        | 1d    | 1d 2h | 1d 6h | Polish scene 1.2
Polish scene 2.2        | 5h    | 7h    | 1d 1h | Polish scene 2.1
Polish scene 3.1        | 6h    | 7h    | 1d 4h | Polish scene 2.2
Polish scene 3.2        | 1d    | 1d 4h | 2d    | Polish scene 3.1
Polish scene 3.3        | 7h    | 1d 1h | 1d 4h | Polish scene 3.2
Polish scene 4.1        | 5h    | 7h    | 1d 4h | Polish scene 3.3
Polish scene 5.1        | 7h    | 1d 3h | 2d 2h | Polish scene 4.1
Choreograph the masque  | 3d    | 4d    | 7d    | Read through, Mix the masque
Stage the sword fight   | 1d    | 2d    | 4d    | Read through, Finish the swords
Run through             | 4h    | 1d    | 2d    | Polish scene 5.1, Choreograph the masque, Stage the sword fight
Rig Ariel's flight      | 1d    | 2d    | 5d    | Install the cloud machine, Inspect the rigging
Rehearse Ariel's flight | 4h    | 1d    | 3d    | Rig Ariel's flight, Read through, Finish the harpy wings

// Front of house
Design the poster                 | 2d  | 3d  | 6d  | Concept meeting
Print the posters                 | 2d  | 3d  | 7d  | Design the poster, Approve the budget
Open the box office               | 1d  | 2d  | 3d  | Print the posters
Collect biographies               | 3d  | 6d  | 15d | Cast the show
Lay out the program               | 2d  | 3d  | 5d  | Collect biographies, Design the poster
Print the programs                | 3d  | 4d  | 9d  | Lay out the program
Train the ushers                  | 4h  | 1d  | 2d  | Open the box office
Get the permit for haze and flame | 10d | 18d | 30d | Design the set
Fire inspection                   | 2h  | 4h  | 3d  | Get the permit for haze and flame, Touch up the set

// Tech week
Cue to cue          | 1d | 1d    | 2d    | Program the light cues, Set sound levels, Run through, Set the prop tables, Rehearse Ariel's flight
Technical rehearsal | 1d | 1d 4h | 2d 4h | Cue to cue, Fire inspection
Dress rehearsal     | 1d | 1d    | 2d    | Technical rehearsal, Costume parade
Preview             | 4h | 4h    | 4h    | Dress rehearsal, Print the programs, Train the ushers
