GRID

Thu 2027-03-04  | Hall (10 seats)
                |
09:00-10:05     | Data
                | A, V
                | up to 1
                |
11:00-12:05     | Web
                | C, U
                | up to 1

SESSIONS

  Time         Talk  Title  Speakers  Marked  Expected

Thu 2027-03-04 09:00-10:05, Hall: Data
  09:00-09:30  A     On A                  1         1
  09:35-10:05  V     On V                  1         1

Thu 2027-03-04 11:00-12:05, Hall: Web
  11:00-11:30  C     On C                  1         1
  11:35-12:05  U     On U                  1         1

WORST CLASHES

None.

UNPLACED TALKS

None.

CHANGES

U added at Thu 2027-03-04 11:35, Hall.
V added at Thu 2027-03-04 09:35, Hall.
B withdrawn from Thu 2027-03-04 09:35, Hall.
D withdrawn from Thu 2027-03-04 11:35, Hall.

SUMMARY

Talks placed                4 of 4
Attendees                   2
Marks that can be followed  4 of 4
Marks lost to clashes       0
Talks short of seats        0
