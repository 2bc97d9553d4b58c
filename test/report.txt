GRID

Thu 1970-01-01  | Hall (10 seats)  | Nook (1 seat)
                |                  |
09:00-10:00     | Data / Threads   | Food
                | A, B             | C
                | up to 2          | up to 3, 2 seats short

Fri 1970-01-02  | Hall (10 seats)  | Nook (1 seat)
                |                  |
09:00-10:00     | Data             | (free)
                | D                |
                | up to 1          |

SESSIONS

  Time         Talk  Title    Speakers  Marked  Expected

Thu 1970-01-01 09:00-10:00, Hall: Data / Threads
  09:00-09:30  A     Indexes  Ann; Bo        2         1
  09:35-10:00  B     Locks    Cy             3         2

Thu 1970-01-01 09:00-10:00, Nook: Food
  09:00-09:45  C     Crêpes   Di             4         3  2 seats short

Fri 1970-01-02 09:00-10:00, Hall: Data
  09:00-09:30  D     Joins    Ann            1         1

WORST CLASHES

2 people  Thu 1970-01-01 09:35-10:00  Hall  B  Locks
          Thu 1970-01-01 09:00-09:45  Nook  C  Crêpes
1 person  Thu 1970-01-01 09:00-09:30  Hall  A  Indexes
          Thu 1970-01-01 09:00-09:45  Nook  C  Crêpes

UNPLACED TALKS

E  Marathon  240 min, 1 mark  it's longer than any slot

SUMMARY

Talks placed                4 of 5
Attendees                   5
Marks that can be followed  7 of 11
Marks lost to clashes       3
Talks short of seats        1
