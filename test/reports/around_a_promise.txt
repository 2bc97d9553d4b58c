GRID

Thu 2027-03-04  | Hall (10 seats)  | Annex (6 seats)  | Studio (3 seats)
                |                  |                  |
09:00-10:00     | Ops              | Web              | Data
                | T3               | T2               | T4, T1
                | up to 2          | up to 1          | up to 4, 1 seat short

SESSIONS

  Time         Talk  Title  Speakers  Marked  Expected

Thu 2027-03-04 09:00-10:00, Hall: Ops
  09:00-10:00  T3    On T3  Cy Roe         2         2

Thu 2027-03-04 09:00-10:00, Annex: Web
  09:00-10:00  T2    On T2  Bo Chen        1         1

Thu 2027-03-04 09:00-10:00, Studio: Data
  09:00-09:10  T4    On T4  Di Fox         2         2
  09:20-10:00  T1    On T1  Ann Lee        4         4  1 seat short

WORST CLASHES

None.

UNPLACED TALKS

None.

CHANGES

T2 added at Thu 2027-03-04 09:00, Annex.
T3 added at Thu 2027-03-04 09:00, Hall.
T4 added at Thu 2027-03-04 09:00, Studio.

SUMMARY

Talks placed                4 of 4
Attendees                   7
Marks that can be followed  9 of 9
Marks lost to clashes       0
Talks short of seats        1
