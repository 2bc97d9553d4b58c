GRID

Thu 2027-03-04  | Hall (10 seats)  | Studio (4 seats)
                |                  |
22:55-23:55     | Data             | (free)
                | T1               |
                | up to 3          |
                |                  |
23:55-24:00     | (free)           | (free)

Fri 2027-03-05  | Hall (10 seats)  | Studio (4 seats)
                |                  |
00:00-00:50     | Web              | (free)
                | T2               |
                | up to 1          |

SESSIONS

  Time         Talk  Title  Speakers          Marked  Expected

Thu 2027-03-04 22:55-23:55, Hall: Data
  22:55-23:55  T1    On T1  Ann Lee                3         3

Fri 2027-03-05 00:00-00:50, Hall: Web
  00:10-00:50  T2    On T2  Bo Chen; Ann Lee       1         1

WORST CLASHES

None.

UNPLACED TALKS

None.

SUMMARY

Talks placed                2 of 2
Attendees                   3
Marks that can be followed  4 of 4
Marks lost to clashes       0
Talks short of seats        0
