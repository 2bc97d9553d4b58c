GRID

Thu 2027-03-04  | Hall (10 seats)  | Studio (3 seats)       | Annex (2 seats)
                |                  |                        |
09:00-10:00     | Data             | Web                    | Ops
                | A                | B                      | C
                | up to 5          | up to 4, 1 seat short  | up to 3, 1 seat short

SESSIONS

  Time         Talk  Title  Speakers  Marked  Expected

Thu 2027-03-04 09:00-10:00, Hall: Data
  09:00-10:00  A     On A   Ann Lee       10         5

Thu 2027-03-04 09:00-10:00, Studio: Web
  09:00-10:00  B     On B   Bo Chen        8         4  1 seat short

Thu 2027-03-04 09:00-10:00, Annex: Ops
  09:00-10:00  C     On C   Cy Roe         6         3  1 seat short

WORST CLASHES

6 people  Thu 2027-03-04 09:00-10:00  Hall    A  On A
          Thu 2027-03-04 09:00-10:00  Studio  B  On B
2 clashes not shown.

UNPLACED TALKS

None.

SUMMARY

Talks placed                3 of 3
Attendees                   12
Marks that can be followed  12 of 24
Marks lost to clashes       12
Talks short of seats        2
