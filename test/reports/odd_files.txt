GRID

Thu 2027-03-04  | Main Hall (10 seats)
                |
09:00-10:00     | Data
                | A
                | up to 1
                |
11:00-11:30     | Data
                | B
                | up to 2

SESSIONS

  Time         Talk  Title  Speakers  Marked  Expected

Thu 2027-03-04 09:00-10:00, Main Hall: Data
  09:00-10:00  A     On A   Ann Lee        1         1

Thu 2027-03-04 11:00-11:30, Main Hall: Data
  11:00-11:30  B     On B   Bo Chen        2         2

WORST CLASHES

None.

UNPLACED TALKS

None.

SUMMARY

Talks placed                2 of 2
Attendees                   2
Marks that can be followed  3 of 3
Marks lost to clashes       0
Talks short of seats        0
