GRID

Thu 2027-03-04  | Hall (10 seats)
                |
09:00-10:00     | Data
                | A
                | up to 1

SESSIONS

  Time         Talk  Title  Speakers  Marked  Expected

Thu 2027-03-04 09:00-10:00, Hall: Data
  09:00-10:00  A     On A   Ann Lee        1         1

WORST CLASHES

None.

UNPLACED TALKS

None.

SUMMARY

Talks placed                1 of 1
Attendees                   1
Marks that can be followed  1 of 1
Marks lost to clashes       0
Talks short of seats        0
