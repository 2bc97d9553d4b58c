GRID

Thu 2027-03-04  | Hall (10 seats)  | Annex (6 seats)
                |                  |
09:00-10:05     | Web              | Data
                | T3               | T2, T1
                | up to 1          | up to 4
                |                  |
11:00-12:05     | (free)           | (free)

SESSIONS

  Time         Talk  Title  Speakers  Marked  Expected

Thu 2027-03-04 09:00-10:05, Hall: Web
  09:00-10:05  T3    On T3  Cy Roe         1         1

Thu 2027-03-04 09:00-10:05, Annex: Data
  09:00-09:30  T2    On T2  Bo Chen        4         4
  09:45-10:05  T1    On T1  Ann Lee        2         2

WORST CLASHES

None.

UNPLACED TALKS

None.

CHANGES

T1 moved from Thu 2027-03-04 09:45, Studio to Thu 2027-03-04 09:45, Annex.
T2 moved from Thu 2027-03-04 09:00, Studio to Thu 2027-03-04 09:00, Annex.

SUMMARY

Talks placed                3 of 3
Attendees                   5
Marks that can be followed  7 of 7
Marks lost to clashes       0
Talks short of seats        0
