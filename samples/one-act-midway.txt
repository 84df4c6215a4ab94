// The show in samples/one-act.txt, a week into its production.
show:   The Bear
starts: 2027-02-01
today:  2027-02-09
opens:  2027-02-18 19:30
closed: 2027-02-15

// job          | shortest | likeliest | longest | waits for                  | status
Design          | 1d       | 2d        | 3d      |                            | done
Build the set   | 3d       | 4d        | 8d      | Design                     | done
Paint the set   | 1d       | 1.5d      | 3d      | Build the set              | left 2h, 4h, 1d 4h
Hang lights     | 6h       | 1d        | 2d      | Design                     | not before 2027-02-11 13:00
Focus lights    | 3h       | 4h        | 1d      | Hang lights, Paint the set
Sew costumes    | 4d       | 6d        | 10d     | Design                     | left 1d, 2d 4h, 5d
Fit costumes    | 4h       | 1d        | 2d      | Sew costumes
Dress rehearsal | 1d       | 1d        | 2d 4h   | Focus lights, Fit costumes
