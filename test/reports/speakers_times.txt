GRID

Thu 2027-03-04  | Hall (10 seats)
                |
09:00-10:00     | Data
                | A
                | up to 1

Fri 2027-03-05  | Hall (10 seats)
                |
09:00-10:00     | Ops
                | C
                | up to 1

SESSIONS

  Time         Talk  Title  Speakers  Marked  Expected

Thu 2027-03-04 09:00-10:00, Hall: Data
  09:00-10:00  A     On A   Ann Lee        1         1

Fri 2027-03-05 09:00-10:00, Hall: Ops
  09:00-10:00  C     On C   Cy Roe         1         1

WORST CLASHES

None.

UNPLACED TALKS

B  On B  30 min, 2 marks  no slot has enough time when all its speakers are available

SUMMARY

Talks placed                2 of 3
Attendees                   2
Marks that can be followed  2 of 4
Marks lost to clashes       0
Talks short of seats        0
