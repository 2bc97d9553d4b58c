GRID

Thu 2027-03-04  | Hall (200 seats)
                |
09:00-10:00     | General
                | P0
                | up to 90
                |
14:00-15:00     | General
                | X0
                | up to 100

Fri 2027-03-05  | Hall (200 seats)
                |
09:00-10:00     | General
                | P1
                | up to 90
                |
14:00-15:00     | General
                | X1
                | up to 100

Sat 2027-03-06  | Hall (200 seats)
                |
09:00-10:00     | General
                | P2
                | up to 90
                |
14:00-15:00     | General
                | X2
                | up to 100

Sun 2027-03-07  | Hall (200 seats)
                |
09:00-10:00     | General
                | P3
                | up to 90
                |
14:00-15:00     | General
                | X3
                | up to 100

Mon 2027-03-08  | Hall (200 seats)
                |
09:00-10:00     | General
                | P4
                | up to 90
                |
14:00-15:00     | General
                | X4
                | up to 100

Tue 2027-03-09  | Hall (200 seats)
                |
09:00-10:00     | General
                | P5
                | up to 90
                |
14:00-15:00     | General
                | X5
                | up to 100

SESSIONS

  Time         Talk  Title  Speakers  Marked  Expected

Thu 2027-03-04 09:00-10:00, Hall: General
  09:00-10:00  P0    On P0  SP0           90        90

Thu 2027-03-04 14:00-15:00, Hall: General
  14:00-15:00  X0    On X0  SX0          100       100

Fri 2027-03-05 09:00-10:00, Hall: General
  09:00-10:00  P1    On P1  SP1           90        90

Fri 2027-03-05 14:00-15:00, Hall: General
  14:00-15:00  X1    On X1  SX1          100       100

Sat 2027-03-06 09:00-10:00, Hall: General
  09:00-10:00  P2    On P2  SP2           90        90

Sat 2027-03-06 14:00-15:00, Hall: General
  14:00-15:00  X2    On X2  SX2          100       100

Sun 2027-03-07 09:00-10:00, Hall: General
  09:00-10:00  P3    On P3  SP3           90        90

Sun 2027-03-07 14:00-15:00, Hall: General
  14:00-15:00  X3    On X3  SX3          100       100

Mon 2027-03-08 09:00-10:00, Hall: General
  09:00-10:00  P4    On P4  SP4           90        90

Mon 2027-03-08 14:00-15:00, Hall: General
  14:00-15:00  X4    On X4  SX4          100       100

Tue 2027-03-09 09:00-10:00, Hall: General
  09:00-10:00  P5    On P5  SP5           90        90

Tue 2027-03-09 14:00-15:00, Hall: General
  14:00-15:00  X5    On X5  SX5          100       100

WORST CLASHES

None.

UNPLACED TALKS

Y0  On Y0  60 min, 0 marks  no free time was found in a slot that suits it
Y1  On Y1  60 min, 0 marks  no free time was found in a slot that suits it
Y2  On Y2  60 min, 0 marks  no free time was found in a slot that suits it
Y3  On Y3  60 min, 0 marks  no free time was found in a slot that suits it
Y4  On Y4  60 min, 0 marks  no free time was found in a slot that suits it
Y5  On Y5  60 min, 0 marks  no free time was found in a slot that suits it

SUMMARY

Talks placed                12 of 18
Attendees                   100
Marks that can be followed  1,140 of 1,140
Marks lost to clashes       0
Talks short of seats        0
