#!/bin/sh
# Runs a long career through the built program: 48 years in which every day is a crunch date, and
# every lot is still held at the end.
set -eu

awk 'function each_day(suffix,   year, month, day, last, separator) {
  for (year = 2001; year <= 2048; year++) for (month = 1; month <= 12; month++) {
    last = month == 2 ? 28 + (year % 4 == 0) : 30 + (month + (month > 7)) % 2
    for (day = 1; day <= last; day++) {
      printf "%s\"%d-%02d-%02d\"%s\n", separator, year, month, day, suffix
      separator = ","
    }
  }
}
BEGIN {
  print "{\"tester\": \"Mina\", \"from\": \"2001-01-01\", \"through\": \"2048-12-31\","
  print "\"policy\": {\"week\": {\"monday\": {\"target\": 60}}, \"outer_hours\": \"07:00-20:00\","
  print "\"carryover_cap\": 600, \"crunch_lasts_days\": 20000}, \"crunch_dates\": ["
  each_day("")
  print "], \"days\": {"
  each_day(": {\"worked\": [\"09:00-11:00\"]}")
  print "}}"
}' > career.json

# 17,532 days of two hours, less an hour's target on each of 2,505 Mondays.
"$PROGRAM" statement career.json --month 2048-12 > out
grep -q '^Closing balance  *32559:00$' out

"$PROGRAM" suggest career.json > out
grep -q '^At risk: 32559:00$' out

# The same career with no rest at all. Each night ends just as the next date's work begins.
sed -e 's/"09:00-11:00"/"07:00-24:00", "23:00-07:00"/' \
  -e 's/"outer_hours"/"crunch_outer_hours": "07:00-06:00", &/' career.json > nights.json
"$PROGRAM" statement nights.json --month 2048-12 > out
grep -q "^Closing balance  *$((17532 * 23 - 2505)):00\$" out

# The same again with a break at 00:15, which the next date's entry fills outside its outer hours.
sed 's/"23:00-07:00"/"23:00-00:15", "+00:30-07:00", "00:15-00:30"/' nights.json > breaks.json
"$PROGRAM" statement breaks.json --month 2048-12 > out
grep -q "^Closing balance  *$((17532 * 91 / 4 - 2505)):00\$" out

# Two dates of 100,000 spans each, which take turns minute by minute and never share one.
awk 'function spans(sign, odd,   at, minute) {
  for (at = 0; at < 100000; at++) {
    minute = at % 700 * 2 + odd
    printf "%s\"%s%02d:%02d-", at ? "," : "", sign, minute / 60, minute % 60
    printf "%02d:%02d\"", (minute + 1) / 60, (minute + 1) % 60
  }
}
BEGIN {
  print "{\"tester\": \"Mina\", \"from\": \"2027-03-11\", \"through\": \"2027-03-12\","
  print "\"policy\": {\"week\": {}, \"outer_hours\": \"00:00-24:00\", \"carryover_cap\": 600,"
  print "\"crunch_lasts_days\": 30}, \"days\": {\"2027-03-11\": {\"worked\": ["
  spans("+", 0)
  print "]}, \"2027-03-12\": {\"worked\": ["
  spans("", 1)
  print "]}}}"
}' > turns.json
"$PROGRAM" statement turns.json > out
grep -q '^Thu 2027-03-11 .* 11:40 outside the outer hours$' out
grep -q '^Closing balance  *11:40$' out

# The same career with its last 47 years as plans. The first year leaves 677:00, so an hour's payout
# on each of the other 17,167 days is covered just 677 times.
sed -e 's/"through": "2048/"through": "2001/' \
  -e '/"2001-/!s/"worked": [^}]*/"paid": 60/' career.json > plans.json
"$PROGRAM" suggest plans.json > out
grep -q '^Payouts above the balance, counted below as paid: 16490:00$' out
grep -q '2048-12-31  1:00  the balance would be -16489:00$' out

# Eight such careers, with room for one to be away. Only Mondays are free, and each saves an hour.
for tester in A B C D E F G H; do sed "s/Mina/$tester/" career.json > "team-$tester.json"; done
"$PROGRAM" team --cover 7 team-?.json > out
[ "$(grep -c '^At risk: 32559:00$' out)" = 8 ]

# The last lot expires 20,000 days after a Thursday, which leaves 2,857 Mondays.
[ "$(grep -c '^Mon [0-9-]*  *7  *7  [A-H] 1:00$' out)" = 2857 ]
[ "$(grep -c '^[A-Z][a-z][a-z] [0-9]' out)" = 2857 ]
