GRID

Thu 2027-03-04  | Hall (10 seats)  | Studio (4 seats)
                |                  |
09:00-10:00     | General          | (free)
                | A                |
                | up to 1          |
                |                  |
11:00-12:00     | General          | (free)
                | B                |
                | up to 1          |

SESSIONS

  Time         Talk  Title  Speakers  Marked  Expected

Thu 2027-03-04 09:00-10:00, Hall: General
  09:00-10:00  A     On A                  1         1

Thu 2027-03-04 11:00-12:00, Hall: General
  11:00-12:00  B     On B                  1         1

WORST CLASHES

None.

UNPLACED TALKS

K  On K  60 min, 2 marks  no free time was found in a slot that suits it

CHANGES

None.

SUMMARY

Talks placed                2 of 3
Attendees                   2
Marks that can be followed  2 of 4
Marks lost to clashes       0
Talks short of seats        0
