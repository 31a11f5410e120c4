# Reviews

## 2027-01-08, of commit 363aedc
**No bug found.**

### What I tried
- 2,000 random tours against my own model, written from README.md and NOTES.md, with ties, half dollars, negative lines and periods that cross the new year. Every row of `days`, `allowances`, `settlement`, `returns` and `notices` matched.
- Odd amounts and dates; CR LF, byte-order marks and Latin-1; files that are empty, cut short, linked or pasted in twice; 29 pairs of city spellings in several scripts; formulas and control characters in names; a closed output. Each was read rightly or refused.
- The years 0 and 9999, the longest window, and amounts and rates of ten billion.
- Ten years of 60 performers takes 2 s, and 8 s with an allowance line for every day (374,400 lines). An absence that runs to 9999 takes 7 s.

### For the owner to decide
Each of these follows README.md and NOTES.md, but could hurt a user, and none gets a `Check:` line. The worst is first.

1. **A limit on `US` counts no days, and gives an all-clear.** README.md tells users to add a jurisdiction such as `US` for national tax, and limits.csv then accepts that name. In example/, make the limit `US stay,US,any_part,5,365,4,visitors`. Mei Tran has 9 days in Buffalo, but is told `No day limit is near`. With `US-NY;US-MA` in place of `US`, she's over the limit from 2027-01-14. Should a limit be pointed out if nobody is ever in any of its jurisdictions?
2. **A misspelled city changes the figures that go into a return.** In example/, make Ada's home `New York City`. She gets 529.00 of allowances at home, and her excess in `returns` goes from 55 to -239 in US-MA, and from 156 to -78 in US-NY. Likewise, if one of two weeks in Boston is typed `Bostn`, it gets the state's rates in place of the city's. Conversely, two real cities that differ by an accent are one: someone from Munster gets no allowance in Münster. Should a home that's not on the itinerary be pointed out, when the tour visits its jurisdiction?
3. **Days at home after the tour don't count, and `--csv` doesn't say where the record ends.** A New Yorker spends 2026 in Boston, and their tour ends there on 2027-01-14, under a limit for `everyone` of 183 days in 365 in US-NY. `--year 2027` gives an all-clear up to 2027-01-15, though staying at home breaks the limit on 2027-07-17. `--csv notices` prints just its headings, with no dates and nothing on standard error. Does rule 7, that an all-clear gives its dates, apply to an export?
4. **A reversed allowance still covers its days.** In example/, reverse Ada's 595.00 for 2026-12-07 to 2026-12-20 on 2026-12-28, and pay it again on 2027-01-07. Her US-MA excess in `returns` is -540 for 2026, when she kept nothing, and 595 for 2027, although only 55 of that payment is above the rates. Should a line that's taken back be pointed out, as a salary is?
5. **A salary that's taken back in parts hides unpaid days.** Reverse a fortnight's 1,400.00 by two lines of -700.00, one for each week. Pay received is 0.00, but the 14 duty days aren't reported as having no salary.
