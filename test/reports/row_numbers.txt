GRID

Thu 2027-03-04  | Hall (100 seats)  | Studio (10 seats)
                |                   |
09:00-10:00     | Data              | Web
                | A                 | B
                | up to 2           | up to 1

SESSIONS

  Time         Talk  Title  Speakers  Marked  Expected

Thu 2027-03-04 09:00-10:00, Hall: Data
  09:00-10:00  A     On A   Ann Lee        2         2

Thu 2027-03-04 09:00-10:00, Studio: Web
  09:00-10:00  B     On B   Bo Chen        1         1

WORST CLASHES

None.

UNPLACED TALKS

None.

SUMMARY

Talks placed                2 of 2
Attendees                   3
Marks that can be followed  3 of 3
Marks lost to clashes       0
Talks short of seats        0
