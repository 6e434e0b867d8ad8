time,sg,temp,note
2027-01-01 08:00,1.052,18.2,pitched
2027-01-02 08:00,1.038,18.4,
2027-01-03 08:00,1.020,18.1,
2027-01-03 20:00,1.018,18.0,
2027-01-04 08:00,,19.0,raised
2027-01-04 20:00,1.013,19.8,
2027-01-05 20:00,1.011,21.0,
2027-01-06 20:00,1.010,21.1,
2027-01-07 20:00,1.010,20.9,
