# Reviews

## 2027-01-08, of commit 363aedc
**No bug found.**

### What I tried
- 2,000 random tours against my own model, written from README.md and NOTES.md, with ties, half dollars, negative lines and periods that cross the new year. Every row of `days`, `allowances`, `settlement`, `returns` and `notices` matched.
- Odd amounts and dates; CR LF, byte-order marks and Latin-1; files that are empty, cut short, linked or pasted in twice; 29 pairs of city spellings in several scripts; formulas and control characters in names; a closed output. Each was read rightly or refused.
- The years 0 and 9999, the longest window, and amounts and rates of ten billion.
- Ten years of 60 performers takes 2 s, and 8 s with an allowance line for every day (374,400 lines). An absence that runs to 9999 takes 7 s.

### For the owner to decide
Each of these follows README.md and NOTES.md, but could hurt a user, and none gets a `Check:` line. The worst is first.

1. **A limit on `US` counts no days, and gives an all-clear.** README.md tells users to add a jurisdiction such as `US` for national tax, and limits.csv then accepts that name. In example/, make the limit `US stay,US,any_part,5,365,4,visitors`. Mei Tran has 9 days in Buffalo, but is told `No day limit is near`. With `US-NY;US-MA` in place of `US`, she's over the limit from 2027-01-14. Should a limit be pointed out if nobody is ever in any of its jurisdictions?
2. **A misspelled city changes the figures that go into a return.** In example/, make Ada's home `New York City`. She gets 529.00 of allowances at home, and her excess in `returns` goes from 55 to -239 in US-MA, and from 156 to -78 in US-NY. Likewise, if one of two weeks in Boston is typed `Bostn`, it gets the state's rates in place of the city's. Conversely, two real cities that differ by an accent are one: someone from Munster gets no allowance in Münster. Should a home that's not on the itinerary be pointed out, when the tour visits its jurisdiction?
3. **Days at home after the tour don't count, and `--csv` doesn't say where the record ends.** A New Yorker spends 2026 in Boston, and their tour ends there on 2027-01-14, under a limit for `everyone` of 183 days in 365 in US-NY. `--year 2027` gives an all-clear up to 2027-01-15, though staying at home breaks the limit on 2027-07-17. `--csv notices` prints just its headings, with no dates and nothing on standard error. Does rule 7, that an all-clear gives its dates, apply to an export?
4. **A reversed allowance still covers its days.** In example/, reverse Ada's 595.00 for 2026-12-07 to 2026-12-20 on 2026-12-28, and pay it again on 2027-01-07. Her US-MA excess in `returns` is -540 for 2026, when she kept nothing, and 595 for 2027, although only 55 of that payment is above the rates. Should a line that's taken back be pointed out, as a salary is?
5. **A salary that's taken back in parts hides unpaid days.** Reverse a fortnight's 1,400.00 by two lines of -700.00, one for each week. Pay received is 0.00, but the 14 duty days aren't reported as having no salary.

## 2027-01-08, a second review, of commit ad54720
**One minor bug,** which refuses good files. I found no figure that breaks a documented rule.

### The bug
**A Turkish name doesn't match its own capitals.**
- Input: in example/, replace `Mei Tran` with `Ayşe Yılmaz` in cast.csv and absences.csv, and with `AYŞE YILMAZ` in payslips.csv, as a payroll might print it.
- Right answer: Mei's statement, under the name Ayşe Yılmaz. NOTES.md says that "names are matched whatever their case", and `LUZ MUÑOZ` and `JO WEISS` do match Luz Muñoz and Jo Weiß.
- What it did: it exits with 1, and says `payslips.csv, line 11: "AYŞE YILMAZ" isn't in cast.csv`. It refuses `ELİF ÇELİK` for Elif Çelik too. The city `DİYARBAKIR` does match Diyarbakır.

### What I tried
- What the first review's model left out: 3,000 random tours against my own model of every line of the printed statement, the tables `jurisdictions`, `cities` and `pay`, and their warnings on standard error. Columns were shuffled, and names had commas and quotes. All matched, and each of the 11 kinds of `Check:` came up over 400 times.
- The structure of a CSV file: stray quotes, cells of several lines, short and long rows, blank lines, blank and repeated headings, lone CRs and semicolons. Also odd lists and numbers in limits.csv; wrong, empty and repeated options; odd folder names; a full disk; a leap day; and mistyped years.
- A year of 40 performers in 30 cities. It takes 0.1 s with 500 limits, 7,200 absences or 1,200 rows of rates, and 5 s with 40,000 rows of rates. One absence that runs to 9999 takes 9 s and 2 GB.

### For the owner to decide
Each of these exits with 0, and could hurt a user. The worst is first. The first six start from example/, and get no `Check:` line in the run described.

1. **`--year` hides the only hint that a limit is undercounted.** Give Luis fees in Montréal (CA-QC) for 2026-11-20, 21 and 22, paid on 2026-12-24, with no absence. `--year 2027` says that he has `2 to spare` in Canada. With that trip recorded, he's over the limit from 2027-01-08. Notices are given whatever the period, but `that day isn't counted there` appears only in the period when the fee was paid. Should it always appear, if a limit covers the fee's place?
2. **An allowance for days that the itinerary doesn't list becomes another city's excess.** Make Ada's first allowance line begin on 2026-11-23, for 1785.00. Her US-MA excess in `returns` goes from 55 to 1245. A salary with those dates is pointed out. Should an allowance be?
3. **Last year's number, typed in January, moves earnings between returns.** Make `paid` 2026-01-07 on line 4 of payslips.csv, eleven months before the work. Ada's 3,400.00 moves from 2027 to 2026. Or make `from` 2026-01-04 on line 12: Mei's US-NY earnings go from 1550 to 744. Should pay that comes long before its work be pointed out, or salaries whose periods overlap? The second would also catch a salary entered twice with `paid` a day apart.
4. **Ditto marks in a notes column swallow a row.** In a text editor, add a last column `note` to payslips.csv, with a bare `"` on lines 17 and 18. Line 18 vanishes, and Ada's CA-ON tax in `returns` goes from 325 to 0. In absences.csv, losing her Montréal trip in that way turns `OVER THE LIMIT` into `2 to spare`. It's valid CSV for one cell of two lines, and a ditto mark that's quoted as a spreadsheet saves it is read rightly. Should a cell that holds a whole row be pointed out?
5. **The amount `3.400` is read as 3.40,** though `3.405` and `"3,400.00"` are refused. On line 2 of payslips.csv, it takes Ada's US-MA earnings from 2043 to 214. Should three decimal places always be refused?
6. **Two slips in the options give an empty export.** Only the last `--performer` counts, so `--performer "Ada Okafor" --performer "Mei Tran" --csv notices` prints just the headings, although Ada is over the limit. And `--year 27` means the year 0027, so `--csv returns` lists nothing. Should a repeated option be refused, or a period with no days and no pay?
7. **A full table of city rates buries the warnings.** With rates for 300 cities that the tour doesn't visit, in jurisdictions where it plays a city at the standard rate, each performer gets 300 `Check:` lines, ahead of any about allowances or tax. Should there be one for each jurisdiction?
