Mina: 2027-03-01 to 2027-03-17

Day             Target  Credited  Balance  Notes
Mon 2027-03-01    8:00      8:00     9:45
Tue 2027-03-02    8:00      9:00    10:45  1:00 earned
Wed 2027-03-03    8:00      8:00    10:45
Thu 2027-03-04    8:00      8:50    11:35  missed core 10:00-10:40; 0:50 earned; 0:30 outside the outer hours
Fri 2027-03-05    8:00      8:00    10:50  0:45 expired
Mon 2027-03-08    8:00     12:00    14:50  4:00 earned in crunch
Tue 2027-03-09    8:00     13:30    20:20  5:30 earned in crunch
Wed 2027-03-10    8:00     12:30    24:50  4:30 earned in crunch
Thu 2027-03-11    8:00     14:30    31:20  6:30 earned in crunch
Fri 2027-03-12    8:00      8:00    31:20
Sat 2027-03-13    0:00      6:00    37:20  6:00 earned in crunch
Mon 2027-03-15    8:00      0:00    29:20  8:00 used
Tue 2027-03-16    8:00      4:30    25:50  3:30 used
Wed 2027-03-17    8:00      8:00    23:50  2:00 paid

Opening balance              9:45
+ Earned, ordinary           1:50
+ Earned in crunch          26:30
- Used                      11:30
- Paid                       2:00
- Forfeited, expired         0:45
- Forfeited, above the cap   0:00
Closing balance             23:50
  Ordinary                  10:00
  Crunch of 2027-03-10       1:20  use by 2027-04-09
  Crunch of 2027-03-11       6:30  use by 2027-04-10
  Crunch of 2027-03-13       6:00  use by 2027-04-12

Core hours missed: 0:40
