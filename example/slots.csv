date,start,end
2027-03-04,09:00,10:05
2027-03-04,10:30,11:35
2027-03-04,13:00,14:05
