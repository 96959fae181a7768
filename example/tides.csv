time,height
2027-01-05T07:00:00+10:00,0.63
2027-01-05T08:00:00+10:00,0.97
2027-01-05T09:00:00+10:00,1.45
2027-01-05T10:00:00+10:00,1.94
2027-01-05T11:00:00+10:00,2.32
2027-01-05T12:00:00+10:00,2.49
