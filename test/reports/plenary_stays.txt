GRID

Thu 2027-03-04  | Hall (10 seats)  | Studio (4 seats)  | Annex (2 seats)
                |                  |                   |
09:00-10:00     | (closed)         | (closed)          | General
                |                  |                   | K
                |                  |                   | up to 2
                |                  |                   |
11:00-12:00     | General          | General           | (free)
                | A                | B                 |
                | up to 2          | up to 1           |

SESSIONS

  Time         Talk  Title  Speakers  Marked  Expected

Thu 2027-03-04 09:00-10:00, Annex: General
  09:00-10:00  K     On K                  2         2

Thu 2027-03-04 11:00-12:00, Hall: General
  11:00-12:00  A     On A                  2         2

Thu 2027-03-04 11:00-12:00, Studio: General
  11:00-12:00  B     On B                  1         1

WORST CLASHES

None.

UNPLACED TALKS

None.

CHANGES

A moved from Thu 2027-03-04 09:00, Hall to Thu 2027-03-04 11:00, Hall.
B moved from Thu 2027-03-04 09:00, Studio to Thu 2027-03-04 11:00, Studio.

SUMMARY

Talks placed                3 of 3
Attendees                   3
Marks that can be followed  5 of 5
Marks lost to clashes       0
Talks short of seats        0
