# Notes

## Open questions about the spec
1. **Is ordinary credit above the cap "credit that expires"?** We say yes, since it's lost when the month ends. So time off draws on lots that expire by the month's last day, then on ordinary credit above the cap, then on later lots, and last on the ordinary credit that carries over.
2. **Can a tester owe time?** We say yes, without limit, since a short day has to be recorded whatever the balance is. Time owed is time off taken early, so any credit makes it up first, even crunch time. Otherwise a tester could forfeit a lot and still owe time.
3. **Does a missed core period cost credit?** We say no. It stays on the statement however long the day was, and what follows from it is up to the manager. Only a shortfall against the day's target costs credit.
4. **When are minutes paid?** Only when the manager records a payout. Expired lots and credit above the cap are forfeited, and never paid by themselves.
5. **What is a working day with no record?** We say an absence: it uses the day's target, and its core hours are missed.

## Rules that must always hold
1. My opening balance plus the minutes I earned, less those used, paid and forfeited, is exactly my closing balance.
2. My time off draws first on the credit that expires soonest.
3. Extra evening work never erases a core period that I missed.
4. Each minute that I work within the outer hours counts once, and no other minute counts. Only approved dates earn crunch credit.
5. I lose only crunch credit whose last day has ended, and ordinary credit above the cap when a month ends. I never lose credit while I owe time.
6. I'm never paid for credit that I don't have.
7. A suggested day off is one that I'd otherwise work, and it costs me only credit that I'd otherwise lose.
