GRID

Thu 2027-03-04  | Hall (100 seats)
                |
09:00-10:00     | General
                | V, A
                | up to 2

SESSIONS

  Time         Talk  Title  Speakers  Marked  Expected

Thu 2027-03-04 09:00-10:00, Hall: General
  09:00-09:25  V     On V                  2         2
  09:35-10:00  A     On A                  1         1

WORST CLASHES

None.

UNPLACED TALKS

U  On U  25 min, 1 mark   no free time was found in a slot that suits it
W  On W  60 min, 3 marks  no free time was found in a slot that suits it

CHANGES

V added at Thu 2027-03-04 09:00, Hall.
B withdrawn from Thu 2027-03-04 09:00, Hall.

SUMMARY

Talks placed                2 of 4
Attendees                   4
Marks that can be followed  3 of 7
Marks lost to clashes       0
Talks short of seats        0
