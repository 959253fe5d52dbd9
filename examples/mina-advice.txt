Mina: looking ahead from 2027-03-17

At risk: 13:50
  Fri 2027-04-09  1:20
  Sat 2027-04-10  6:30
  Mon 2027-04-12  6:00

Suggested time off: 13:50
  Thu 2027-03-18  8:00  whole day
  Tue 2027-03-23  5:50  part of the day

With this time off, nothing is lost.
