GRID

Thu 2027-03-04  | Hall (100 seats)
                |
09:00-10:00     | General
                | K
                | up to 0
                |
10:30-11:30     | General
                | A
                | up to 0

SESSIONS

  Time         Talk  Title  Speakers  Marked  Expected

Thu 2027-03-04 09:00-10:00, Hall: General
  09:00-10:00  K     On K                  0         0

Thu 2027-03-04 10:30-11:30, Hall: General
  10:50-11:10  A     On A                  0         0

WORST CLASHES

None.

UNPLACED TALKS

N  On N  30 min, 0 marks  no free time was found in a slot that suits it

CHANGES

None.

SUMMARY

Talks placed                2 of 3
Attendees                   0
Marks that can be followed  0 of 0
Marks lost to clashes       0
Talks short of seats        0
