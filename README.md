# Tour Days and Earnings

After a year on tour, a musical's performers have worked in many cities, and may owe tax in several jurisdictions. `tourdays` reads the tour's itinerary and pay slips, and gives each performer a statement for their accountant. The statement shows their days, earnings, allowances and tax withheld by place, and warns them if they are near a limit on the days that they may spend somewhere.

The program knows no tax law. You supply the rules and the rates, and those in example/ are made up.

## Running it
Build the program, and give it the folder that holds a tour's files:

    stet build
    tmp/main example --year 2027 --performer "Ada Okafor"

That prints this statement:

    == Ada Okafor ==
    Home: New York (US-NY)
    Period: 2027-01-01 to 2027-12-31
    Days: 15 show, 2 travel
    Pay received: 7,012.50

    Place       Present  Duty    Salary    Fees  Earnings  Allow. days  Allowances
    CA-ON             7     7  4,371.43  212.50  4,583.93            7      546.00
      Toronto         7     7  4,371.43  212.50  4,583.93            7      546.00
    US-NY            10    10  2,428.57    0.00  2,428.57           10      646.00
      Buffalo        10     9  2,185.71    0.00  2,185.71           10      646.00
      New York        1     1    242.86    0.00    242.86            0        0.00
    Total            17    17  6,800.00  212.50  7,012.50           17    1,192.00

    Place       Earnings  Allow. paid   Covered  Excess  Withheld
    CA-ON       4,583.93     1,577.56  1,363.00  214.56    325.00
      Toronto   4,583.93     1,577.56  1,363.00  214.56      0.00
    US              0.00         0.00      0.00    0.00    841.50
    US-NY       2,428.57       802.44    646.00  156.44    233.00
      Buffalo   2,185.71       802.44    646.00  156.44      0.00
      New York    242.86         0.00      0.00    0.00     98.00
    Total       7,012.50     2,380.00  2,009.00  371.00  1,399.50

    OVER THE LIMIT from 2027-01-07: Canada stay (21 days in any 90). Peak: 23 days in 2026-11-13 to 2027-01-08, 2 too many. Near or over it from 2027-01-02, and still on 2027-01-17.

With no options, it prints everyone's statement for the whole tour.
- `--performer NAME` reports on one performer.
- `--year YEAR` reports on one calendar year. For any other period, give `--from DATE`, `--to DATE` or both.
- `--csv TABLE` prints one table for a spreadsheet, in place of the statements. See [Exporting tables](#exporting-tables).

The exit code is 0 even if a limit is broken. It's 1 for a mistake in a file, which is named with its line. It's 2 for a wrong option or a file that can't be read, and 3 if output was lost.

Before you rely on a statement, read [What the program can't catch](#what-the-program-cant-catch).

## The files
The folder holds six CSV files in UTF-8. Start from those in example/. Each file needs all of its columns, in any order. Other columns are ignored, though no two may share a heading. Dates are written 2026-12-31, and `from` and `to` are both included. Amounts are written 1234.50, may be up to ten billion, and are all in one currency.

Names match whatever their case, both in the files and in `--performer`. The letters `I`, `i`, `İ` and `ı` count as one, so `AYŞE YILMAZ` is Ayşe Yılmaz, and a cast with two names that differ only in those letters is refused. A jurisdiction's cities also match whatever their accents, so Montreal is Montréal. Accents count in every other name, so `AYSE YILMAZ` is someone else.

### itinerary.csv
This file says what the company does on each date of the tour, and lists every date once. Its columns are `from, to, activity, city, jurisdiction`, and a blank `to` means one day.

The place is *where each day ends*, so a travel row names its destination, or is blank if everyone goes home. A layoff has no place, and is spent at home. List future dates too, to hear of a limit in advance. Keep last year's dates, since limits and pay slips reach back into them.

The kind of day decides whether it's a *duty day*, which takes a share of the salary, and whether it earns a daily allowance.

| Kind of day | Duty day | Allowance |
|-|-|-|
| `show`, `rehearsal`, `travel` | yes, where it ends | yes |
| `rest`, or absent as `sick` | no | yes |
| `layoff`, absent on `leave`, or outside the engagement | no | no |

### cast.csv
This file lists the performers. Its columns are `performer, home_city, home_jurisdiction, joined, left`, and blank dates mean the whole tour. Spell a home city as the itinerary does.

### absences.csv
This file lists the days on which someone was `sick` or on `leave`. Its columns are `performer, from, to, reason, city, jurisdiction`. With no place, the performer stays with the company. With one, the dates are the *nights* spent there, and they travel back on the day after `to`. Add private trips before or after the tour if they count toward a limit.

### payslips.csv
This file has a line for each item of gross pay, each allowance paid and each tax withheld. Its columns are `performer, paid, kind, from, to, amount, city, jurisdiction`. A correction may be negative. There are four kinds of line, and only the first two are earnings.
- A `salary` is shared among the duty days from `from` to `to`. Each line is shared on its own, so a raise stays where it was earned. If there are no duty days, the salary is placed at home.
- A `fee` is for an extra performance. It stays where the performer was on the date `from`, unless it names a place. It has to name one unless that was a show, rehearsal or rest day.
- An `allowance` is what the company paid for `from` to `to`, and names no place. It's shared among the cities where those dates earned allowances, in proportion to the amounts earned. If they earned nothing, it's placed at home. To take an allowance back, add a negative line with the same `from` and `to`.
- A `tax` is an amount withheld. It needs a jurisdiction, may name a city, and stays whole there, wherever the performer was. Its `from` and optional `to` place nothing. Give a national tax its own jurisdiction, such as `US`, with a standard row in rules.csv.

### rules.csv
This file says how each jurisdiction counts days, and gives its allowance rates. Its columns are `jurisdiction, city, from, counting, daily_allowance, travel_allowance`.
- Each jurisdiction, including anyone's home, needs a standard row with no `city` or `from`. Its `counting` says what makes a day of presence: being there for `any_part` of it, at the `midnight` that ends it, or for the `whole_day`.
- Other rows give rates for one city, or from a date, or both. A city's rates beat its jurisdiction's.
- A day's allowance is that of the place where it ends, at the travel rate if it began elsewhere. The home city pays none, but the journey home earns the travel rate of the place that's left.
- A journey home earns nothing in a layoff, after the engagement or straight after leave, even leave that was spent with the company. If it's to be paid, list a `travel` day before the layoff.

### limits.csv
This file lists the day limits. Its columns are `name, jurisdictions, counting, max_days, window_days, warn_at, applies_to`. A limit allows `max_days` in any `window_days`, and notice is given from `warn_at` days. Its `counting` is one of the three in rules.csv, or `duty` for duty days. It applies to `everyone`, or just to `visitors`, whose home is elsewhere.

Separate a limit's jurisdictions with `;`. No jurisdiction is part of another, so **`US` doesn't include `US-NY`.** A national limit has to list them all, as in `US-NY;US-MA`.

## Reading a statement
A statement has the days whose dates are in its period, and the allowances that those days earned. It has each line of a pay slip that was *paid* in the period. So a slip that's earned in December and paid in January is in January's year, with December's places.

### Days and earnings
The first table has a row for each jurisdiction, with its cities below it.
- *Present* counts days of presence, in that jurisdiction's way. It doesn't add up across places, since a travel day may count in two. Its total is the number of calendar days.
- *Duty* counts the duty days that ended there.
- *Earnings* is the sum of *Salary* and *Fees*, and its total is the pay received.
- *Allow. days* counts the days that earned an allowance, and *Allowances* is what they earned at your rates.

### Allowances paid and tax withheld
The second table appears if an allowance or a tax line was paid in the period. It leaves out places whose figures are all zero.
- *Allow. paid* is that place's share of the allowance lines.
- *Covered* is what the days that were paid for earned at your rates.
- *Excess* is what was paid less what was covered, and may be negative.
- *Withheld* is the tax. A tax with no city is only in its jurisdiction's row and the total.

Allowance lines with the same `from` and `to` *cover* those dates while the ones paid so far add up to more than zero. A date's allowance is covered in its own city, and only once, however lines overlap.

Covered goes by the date of payment, so it can differ from the first table's Allowances. In the statement above, January's slip covers days in December. The figure is what's covered at the period's end, less what was covered before it began. So it's negative if an earlier period's allowance is taken back, and a reversal never changes an earlier year's figures.

### Day limits
Whatever the period, limits are checked over the performer's whole *record*, which runs from their engagement or first absence to their last journey home.

A notice begins `Near the limit` or `OVER THE LIMIT`, and gives its dates and its fullest window. If there is no notice, the statement says `No day limit is near on the recorded days, FIRST to LAST.`, or `No day limit applies.`

### Lines that begin `Check:`
These lines point out something in the files that is allowed, but may be a mistake. They change no figure. They come in the order below, except that the first three kinds come together, in the order of payslips.csv. Each is about the period's own days or slips, unless it says "in every period".

1. `payslips.csv, line N covers no duty day, so its salary is placed at home.`

   The performer had no duty day between that salary's `from` and `to`.
2. `payslips.csv, line N has a fee in PLACE, but that day isn't counted there.`

   The fee's day neither began nor ended in that city. A fee adds no day to a limit, so record the trip in absences.csv. If a limit that applies to the performer names the fee's jurisdiction, this appears in every period.
3. `payslips.csv, line N repeats line M. Both are counted.`

   The two lines have the same kind, dates, amount and place, and were paid on the same date.
4. `no salary covers N duty days (DATES).`

   A slip may be missing. Salary lines with the same `from` and `to` cover those days if they add up to more than zero, whenever they were paid.
5. `LIMIT may be undercounted, as days before DATE aren't recorded.`

   The limit counts the performer's days at home, and its window on the first day of their engagement begins before their record does. An absence at home on an earlier date extends the record to it. This appears in every period.
6. `no day can count toward LIMIT, as nobody is ever in the jurisdictions named.`

   The limit applies to the performer, but none of its jurisdictions is on the itinerary, or has anyone's home or absence. One line names all such limits, and it appears in every period.
7. `joined on DATE, but the itinerary begins on DATE.`

   The start of the itinerary may be missing. This appears in every period.
8. `payslips.csv, line N covers N days that the itinerary doesn't list.`

   The salary has a duty day, but also runs over unlisted dates, not counting any before `joined` or after `left`. It's still shared in full among the duty days that are listed.
9. `rules.csv, line N has rates for PLACE, which isn't on the itinerary.`

   The performer gets an allowance in another city of that jurisdiction, which has no row of its own. The two may be one city with two spellings.
10. `payslips.csv, line N covers no allowance, so it's placed at home.`

    The dates of that allowance line earned nothing.
11. `no allowance line covers N days (DATES), worth AMOUNT.`

    Those days earned an allowance above zero, but aren't covered once every line is paid. A performer with no allowance line at all doesn't get this check.
12. `AMOUNT was withheld for JURISDICTION, where nothing was earned.`

    The period has tax but no earnings there. Only jurisdictions on the itinerary are checked, and never the performer's home.
13. `payslips.csv, line N is paid on DATE, but runs from DATE.`

    The line's `paid` is more than 300 days before or after its `from`, so a year may be mistyped. This appears in every period.

## Exporting tables
With `--csv TABLE`, the program prints one table, and sends the notices and `Check:` lines to standard error.
- `jurisdictions` and `cities` have the rows of the first table.
- `days`, `allowances` and `pay` have the days, the allowances earned and the shares of pay behind those rows.
- `notices` has the notices of day limits.
- `settlement` has the second table's cities, for every performer. A row with a blank city is just that jurisdiction's tax with no city, and isn't a subtotal.
- `returns` has each jurisdiction's figures in whole dollars, to copy into a tax return.

### Returns in whole dollars
`tmp/main example --year 2027 --performer "Ada Okafor" --csv returns` prints this, and sends Ada's notice to standard error:

    performer,jurisdiction,earnings,excess,withheld
    Ada Okafor,CA-ON,4584,215,325
    Ada Okafor,US,0,0,842
    Ada Okafor,US-NY,2429,156,233

These are the second table's jurisdictions, each with all of its cities and its tax with no city, even for a performer with no allowance or tax lines. A jurisdiction is listed unless its earnings, excess and tax withheld are all 0.00, even if all three round to 0. A dollar is one unit of the tour's currency.

Each of a performer's three columns is rounded on its own, after the cities are added up, and **so that it still adds up:**
1. Each figure goes to its nearest dollar, and so does the column's exact total. Half a dollar goes away from zero, so 2.50 is 3 and -2.50 is -3.
2. If the rounded figures come to N dollars less than the rounded total, the N that lost the most in rounding each gain a dollar. If they come to N more, the N that gained the most each lose one. In a tie, the one that's listed first is changed.

So 333.33, 333.34 and 333.33 become 333, 334 and 333, and 428.57, 428.57 and 142.86 become 428, 429 and 143. A figure isn't always its nearest dollar, but it's always less than a dollar from the exact one, and one that's already whole never changes. Each period is rounded on its own, so two years' whole dollars may not add up to those of one export for both.

## What the program can't catch
None of these mistakes gets a warning of its own, so look for them yourself.

### In the options
- Only the last `--performer` counts.
- `--year 27` is the year 0027, and not 2027.

### In how the files are typed
- The amount `3.400` is read as 3.40.
- Bare ditto marks (`"`) in a notes column can swallow a row, because CSV reads all that's between two of them as one cell.
- A city that's spelled another way is another city, so NYC isn't New York. If a home isn't spelled as it is in the itinerary, the performer gets allowances there.
- Two cities of one jurisdiction that differ only by an accent, such as Munster and Münster, are taken to be one.

### In the pay slips
- There's no `Check:` for a salary that's entered twice with different pay dates. Both lines are counted.
- There's no `Check:` for a salary that's taken back in parts, such as a week at a time. Its duty days still count as paid.
- There's no `Check:` for an allowance that also runs over days that the itinerary doesn't list. All of it goes to the cities of the listed days, and adds to their excess.
- An allowance that's taken back under other dates than its own still covers its days. So does one that has even a cent left.
- The 300-day check misses a wrong year in `to` alone, the same wrong year in both `paid` and `from`, and any other mistake that leaves those two within 300 days.

### In the day limits
- Only recorded days count. Days at home after the tour don't, unless you extend the record with an absence at home on a later date. A notice's dates stop where the record does, so the performer may still be near the limit after its last one.
- `--csv notices` doesn't say which dates were checked. If it lists no notice, read the printed statement for those dates.
- A limit's list of jurisdictions may be incomplete, as `US;US-MA` is. The check for a limit that can count no day is silenced by one home or absence in a listed jurisdiction, anyone's and on any date.
- A trip that's missing from absences.csv is noticed only on a day that has a fee. A fee isn't pointed out if its day began or ended in its city, whatever the limit's way of counting.

## What's proved, and what's only tested
### Proved
These are proved for any tour, performer and period. The proofs begin after the files are read, and end before anything is printed.

- **Earnings** add up to the pay received in the period, to the cent, both by city and by jurisdiction. Each salary or fee is shared out in full.
- **A salary** goes to the cities where its duty days ended, and nowhere else. Each share is less than a cent from exact. With no duty day, it all goes home.
- **A fee** stays whole in one place. Finding that place is only tested.
- **Each day** of the engagement and the absences is recorded once, with the kind and place that the files give. Each begins where the last one ended. The record begins and ends at home, unless it reaches 9999-12-31, and a statement has just its days that are in the period. That the record has no needless days at either end is only tested.
- **An allowance** is earned on just the days described above, in the right place, and at the daily or travel rate as described. No date earns two, and the home city pays none. Choosing the row of rules.csv that gives the rates is only tested.
- **The first table** has one row for each place with a day, earnings or an allowance. A row counts all that belongs there, once, and nothing else. Presence follows that jurisdiction's way of counting.
- **Allowances paid and tax withheld** each add up to the period's slips, to the cent, both by city and by jurisdiction. A tax stays whole in the place that it names. Each city's share of an allowance line is less than a cent from exact. If the line's dates earned nothing, it all goes home.
- **Net of reversals, no day is covered twice.** Its allowance is covered in its own city, and just while the lines paid so far for some dates that include it add up to more than zero. So an allowance that's wholly taken back under the same dates covers nothing from then on. A period has what's covered at its end, less what was before it began.
- **Two consecutive periods add up** to the whole, in each city's allowances paid, covered and tax withheld, and in each tax with no city. That's in cents, and not in a return's whole dollars.
- **Returns** add up to the pay received, the total excess and the tax withheld, each to its nearest dollar. Each jurisdiction in the second table has one return, in the same order, unless all three figures are 0.00. Each figure is less than a dollar from that table's.
- **No limit is missed on the recorded days.** Every limit that applies is checked in the window that ends on each date. Each window at or above the warning level is in a notice that doesn't understate it, and the date of each breach is given. A limit counts only recorded days, and only in the jurisdictions that it names, so one for `US` counts no day in `US-NY`.
- **No notice is a false alarm.** Its limit applies, all of its dates are at or above the warning level, and its peak and any breach are real.
- **An all-clear** has the record's first and last dates, and `No day limit applies` is true. There's a warning if a limit's window on the first day of the engagement would count days at home from before the record. That it's given at no other time is only tested.
- **No period hides** a limit that applies but names only jurisdictions where nobody ever is, a fee under a limit that applies on a day that isn't recorded in the fee's city, or a line that's paid more than 300 days from its `from`. That these are pointed out only when they should be is only tested, as is picking out each kind of line's `from`.

Two things are checked as the program runs, and stop it if they fail: that no sum overflows, and that each place's jurisdiction is in rules.csv.

### Only tested
- **Each jurisdiction's row in the second table is only tested, and therefore so is each return.** Their totals are proved, but not how those are divided among jurisdictions. The same goes for each city's earnings and excess in that table, and for which rows it lists.
- Only tests check which city gets an odd cent, and which of a return's figures are rounded up or down.
- Only tests check where one notice ends and the next begins, the other `Check:` lines, and the order of them all.
- Reading the files, matching names and accents, the options and all printing are only tested.

The tests compare generated tours with a separate, slow model, in src/model*.tests. They check every row of every CSV table, and the printed totals, notices, all-clears and `Check:` lines. The model lacks only the 300-day check, which has a generated test of its own. Each rule's tests are in the file of src/ that's named for its subject, such as returns.tests, and those of the `Check:` lines are in queries*.tests. A script runs a ten-year tour by 60 performers.

To check it all, run `stet prove --thorough` and then `stet test --thorough --scripts`. NOTES.md has the rules that must always hold, and some finer ones.
