// A small show. samples/tempest.txt is a full-sized one.
show:   The Bear
starts: 2027-02-01
opens:  2027-02-18 19:30
days:   Mon Tue Wed Thu Fri
hours:  09:00-17:00
closed: 2027-02-15

// job          | shortest | likeliest | longest | waits for
Design          | 1d       | 2d        | 3d
Build the set   | 3d       | 4d        | 8d      | Design
Paint the set   | 1d       | 1.5d      | 3d      | Build the set
Hang lights     | 6h       | 1d        | 2d      | Design
Focus lights    | 3h       | 4h        | 1d      | Hang lights, Paint the set
Sew costumes    | 4d       | 6d        | 10d     | Design
Fit costumes    | 4h       | 1d        | 2d      | Sew costumes
Dress rehearsal | 1d       | 1d        | 2d 4h   | Focus lights, Fit costumes
