# Tour Days and Earnings

`tourdays` rolls a touring musical's itinerary and pay slips into each performer's days, earnings and allowances by place, sets the allowances paid and tax withheld beside them, and gives notice of day limits. It knows no tax law: the rules and rates are the ones that you supply, and those in example/ are made up.

    stet build
    tmp/main example
    tmp/main example --year 2027 --csv jurisdictions
    tmp/main example --year 2027 --performer "Ada Okafor"

The last of those prints:

    == Ada Okafor ==
    Home: New York (US-NY)
    Period: 2027-01-01 to 2027-12-31
    Days: 15 show, 2 travel
    Pay received: 7,012.50

    Place       Present  Duty    Salary    Fees  Earnings  Allow. days  Allowances
    CA-ON             7     7  4,371.43  212.50  4,583.93            7      546.00
      Toronto         7     7  4,371.43  212.50  4,583.93            7      546.00
    US-NY            10    10  2,428.57    0.00  2,428.57           10      646.00
      Buffalo        10     9  2,185.71    0.00  2,185.71           10      646.00
      New York        1     1    242.86    0.00    242.86            0        0.00
    Total            17    17  6,800.00  212.50  7,012.50           17    1,192.00

    Place       Earnings  Allow. paid   Covered  Excess  Withheld
    CA-ON       4,583.93     1,577.56  1,363.00  214.56    325.00
      Toronto   4,583.93     1,577.56  1,363.00  214.56      0.00
    US              0.00         0.00      0.00    0.00    841.50
    US-NY       2,428.57       802.44    646.00  156.44    233.00
      Buffalo   2,185.71       802.44    646.00  156.44      0.00
      New York    242.86         0.00      0.00    0.00     98.00
    Total       7,012.50     2,380.00  2,009.00  371.00  1,399.50

    OVER THE LIMIT from 2027-01-07: Canada stay (21 days in any 90). Peak: 23 days in 2026-11-13 to 2027-01-08, 2 too many. Near or over it from 2027-01-02, and still on 2027-01-17.

*Present* doesn't add up across places, since a travel day may count in two. Its total is the number of calendar days.

The second table appears if an allowance or a tax line was paid in the period, and leaves out places whose figures are all zero. *Covered* is what the days that were paid for earned at your rates, and *Excess* is paid less covered, which may be negative. Covered goes by the date of payment, so it can differ from the first table's *Allowances*: here January's slip covers days in December. It's what's covered at the period's end, less what was covered before it began. So it's negative if an earlier period's allowance is taken back, and a reversal never changes an earlier year's figures. Tax with no city is only in its jurisdiction's row and the total.

- `--year`, or `--from` and `--to`, choose days and the allowances that they earn by their date, and every line of a pay slip by the date it was paid. Limits are always checked over the whole record.
- Only a performer's recorded days count toward a limit: those from their engagement or first absence to their last journey home. With no notice, the statement says `No day limit is near on the recorded days, FIRST to LAST.`, or `No day limit applies.` An absence at home on an earlier or later date extends the record to it.
- A notice's dates stop where the performer's record does, so they may still be near the limit after its last one.
- `--csv` prints one table for a spreadsheet: the totals by `jurisdictions` or `cities`, the `days`, `allowances` or `pay` behind them, the `notices`, the `settlement`, or the `returns`. Warnings then go to standard error.
- `--csv settlement` has the second table's cities, for every performer. A row with a blank city is just that jurisdiction's tax with no city, and not a subtotal.
- `--csv returns` has each jurisdiction's figures in whole dollars, to copy into a return (see below).
- A line that begins `Check:` changes no figure. In this order, these lines point out:
  - salary with no duty days, a fee in a place where the performer wasn't, a repeated line of any kind, or duty days with no salary. Such a fee is pointed out whatever the period, if a limit that applies to them names its jurisdiction
  - whatever the period, a limit that counts their days at home, if its window on the first day of their engagement begins before their record
  - whatever the period, and in one line, the limits that apply to them but have no jurisdiction that's in the itinerary, anyone's home or anyone's absence
  - whatever the period, a `joined` that's before the itinerary begins
  - a salary that has a duty day, but also covers dates that the itinerary doesn't list, other than any before `joined` or after `left`. It's still shared in full among the duty days that are listed
  - rates for a city that the itinerary never names, if they get an allowance in a city of that jurisdiction that has no row of its own, since the two may be one city
  - an allowance line whose dates earned nothing
  - days that earned an allowance above zero but aren't covered once every line is paid, unless the performer has no allowance line at all
  - tax withheld for a jurisdiction where nothing was earned in the period, if it's on the itinerary and isn't their home's
  - whatever the period, each line of any kind whose `paid` is more than 300 days before or after its `from`, since its year may be mistyped. This can't catch a wrong year in `to` alone, the same wrong year in both `paid` and `from`, or any mistake that leaves those two within 300 days
- The exit code is 0 even if a limit is broken. It's 1 for a mistake in a file, which is named with its line, 2 for a wrong option or a file that can't be read, and 3 if output was lost.

## Returns in whole dollars
`tmp/main example --year 2027 --performer "Ada Okafor" --csv returns` prints:

    performer,jurisdiction,earnings,excess,withheld
    Ada Okafor,CA-ON,4584,215,325
    Ada Okafor,US,0,0,842
    Ada Okafor,US-NY,2429,156,233

These are the second table's jurisdictions, each with all of its cities and its tax with no city, even for a performer with no allowance or tax lines. One is listed unless its earnings, excess and tax withheld are all 0.00, even if all three round to 0. A dollar is one unit of the tour's currency.

Each of a performer's three columns is rounded on its own, after the cities are added up, and **so that it still adds up:**
1. Each figure goes to its nearest dollar, and so does the column's exact total. Half a dollar goes away from zero, so 2.50 is 3 and -2.50 is -3.
2. If the rounded figures come to N dollars less than the rounded total, the N that lost the most in rounding each gain a dollar. If they come to N more, the N that gained the most each lose one. In a tie, the one that's listed first is changed.

So 333.33, 333.34 and 333.33 become 333, 334 and 333, and 428.57, 428.57 and 142.86 become 428, 429 and 143. A figure isn't always its nearest dollar, but it's always less than a dollar from the exact one, and one that's already whole never changes. Each period is rounded on its own, so two years' whole dollars may not add up to those of one export for both.

## The files
The folder holds six CSV files in UTF-8. Start from those in example/. Each needs all of its columns, in any order, and other columns are ignored, though no two may share a heading. Dates are written 2026-12-31, and `from` and `to` are both included. Amounts are written 1234.50, up to ten billion, all in one currency.

In all of the files, a jurisdiction's cities match whatever their case or accents, so Montreal is Montréal. Accents count in other names. Any other spelling is a different city: NYC isn't New York. **Spell a home as the itinerary does,** or the performer gets allowances there, with no warning.

Wherever names are matched, `--performer` included, `I`, `i`, `İ` and `ı` are one letter. So `AYŞE YILMAZ` is Ayşe Yılmaz, though `AYSE YILMAZ` isn't. Two names that differ only in those letters can't be told apart, and a cast with both is refused.

**itinerary.csv** has `from, to, activity, city, jurisdiction`, and lists every date of the tour once. A blank `to` means one day. The place is *where each day ends*, so a travel row names its destination, or is blank if everyone goes home. A layoff has no place, and is spent at home. List future dates too, to hear of a limit in advance. Keep last year's, since windows and pay slips reach back into them.

| Kind of day | Duty day | Allowance |
|-|-|-|
| `show`, `rehearsal`, `travel` | yes, where it ends | yes |
| `rest`, or absent as `sick` | no | yes |
| `layoff`, absent on `leave`, or outside the engagement | no | no |

**cast.csv** has `performer, home_city, home_jurisdiction, joined, left`. Blank dates mean the whole tour.

**absences.csv** has `performer, from, to, reason, city, jurisdiction`. With no place, the performer stays with the company. With one, the dates are the *nights* spent there, and they travel back on the day after `to`. Add private trips before or after the tour if they count toward a limit.

**payslips.csv** has `performer, paid, kind, from, to, amount, city, jurisdiction`, with a row for each item of gross pay, each allowance paid and each tax withheld. Only salaries and fees are earnings. A correction may be negative.
- A `salary` is shared among the duty days from `from` to `to`. If there are none, it's placed at home.
- A `fee` stays where the performer was on the date `from`, unless it names a place. It has to name one unless that was a show, rehearsal or rest day.
- An `allowance` is what the company paid for `from` to `to`, and names no place. It's shared among the cities where those dates earned allowances, in proportion to the amounts earned. If they earned nothing, it's placed at home.
  - Lines with the same `from` and `to` *cover* those dates while the ones paid so far add up to more than zero. A date's earned allowance is covered in its own city, and only once, however lines overlap.
  - **Reverse an allowance with its own `from` and `to`.** If it's taken back under other dates, such as a week at a time, it still covers its days, with no warning. So does one that has even a cent left.
- A `tax` is an amount withheld. It needs a jurisdiction, may name a city, and stays whole there, wherever the performer was. Its `from` and optional `to` place nothing. **Give a national tax its own jurisdiction,** such as `US`, with a standard row in rules.csv.

**rules.csv** has `jurisdiction, city, from, counting, daily_allowance, travel_allowance`.
- Each jurisdiction, including anyone's home, needs a standard row with no `city` or `from`. Its `counting` says what makes a day of presence: being there for `any_part` of it, at the `midnight` that ends it, or for the `whole_day`.
- Other rows give rates for one city, or from a date, or both. A city's rates beat its jurisdiction's.
- A day's allowance is that of the place where it ends, at the travel rate if it began elsewhere. The home city pays none, but the journey home earns the travel rate of the place that's left.
- A journey home earns nothing in a layoff, after the engagement or straight after leave, even leave that was spent with the company. If it's to be paid, list a `travel` day before the layoff.

**limits.csv** has `name, jurisdictions, counting, max_days, window_days, warn_at, applies_to`. A limit allows `max_days` in any `window_days`, across jurisdictions separated by `;`. Notice is given from `warn_at` days. `counting` is as above, or `duty` for duty days. It applies to `everyone`, or just to `visitors`, whose home is elsewhere.

**`US` doesn't include `US-NY`.** No jurisdiction is part of another, so a national limit has to list them all, as in `US-NY;US-MA`. A limit that names only jurisdictions where nobody ever is gets a `Check:` line. That can't catch a list that's incomplete, such as `US;US-MA`, and one home or absence in a listed jurisdiction, anyone's and on any date, is enough to silence it.

**A fee adds no day to a limit,** so record the trip in absences.csv. If you forget, and a limit that applies names the fee's jurisdiction, every period says `that day isn't counted there`. That can't catch a trip with no fee, or its days without one. Nor is it given if the day began or ended in the fee's city, whatever the limit's way of counting.

## What's proved, and what's tested
These are proved for any tour, performer and period. The proofs begin after the files are read, and end before anything is printed.

- **Earnings** add up to the pay received in the period, to the cent, both by city and by jurisdiction. Each salary or fee is shared out in full.
- **A salary** goes to the cities where its duty days ended, and nowhere else. Each share is less than a cent from exact. With no duty day, it all goes home.
- **A fee** stays whole in one place. Finding that place is only tested.
- **Each day** of the engagement and the absences is recorded once, with the kind and place that the files give. Each begins where the last one ended. The record begins and ends at home, unless it reaches 9999-12-31, and a statement has just its days that are in the period. That the record has no needless days at either end is only tested.
- **An allowance** is earned on just the days described above, in the right place, and at the daily or travel rate as described. No date earns two, and the home city pays none. Choosing the row of rules.csv that gives the rates is only tested.
- **The first table** has one line for each place with a day, earnings or an allowance. A line counts all that belongs there, once, and nothing else. Presence follows that jurisdiction's way of counting.
- **Allowances paid and tax withheld** each add up to the period's slips, to the cent, both by city and by jurisdiction. A tax stays whole in the place that it names. Each city's share of an allowance line is less than a cent from exact. If the line's dates earned nothing, it all goes home.
- **Net of reversals, no day is covered twice.** Its allowance is covered in its own city, and just while the lines paid so far for some dates that include it add up to more than zero. So an allowance that's wholly taken back under the same dates covers nothing from then on. A period has what's covered at its end, less what was before it began.
- **Two consecutive periods add up** to the whole, in each city's allowances paid, covered and tax withheld, and in each tax with no city. That's in cents, and not in a return's whole dollars.
- **Returns** add up to the pay received, the total excess and the tax withheld, each to its nearest dollar. Each jurisdiction in the second table has one return, in the same order, unless all three figures are 0.00. Each figure is less than a dollar from that table's.
- **No limit is missed on the recorded days.** Every limit that applies is checked in the window that ends on each date. Each window at or above the warning level is in a notice that doesn't understate it, and the date of each breach is given. A limit counts only recorded days, and only in the jurisdictions that it names, so one for `US` counts no day in `US-NY`.
- **No notice is a false alarm.** Its limit applies, all of its dates are at or above the warning level, and its peak and any breach are real.
- **An all-clear** has the record's first and last dates, and `No day limit applies` is true. There's a warning if a limit's window on the first day of the engagement would count days at home from before the record. That it's given at no other time is only tested.
- **No period hides** a limit that applies but names only jurisdictions where nobody ever is, a fee under a limit that applies on a day that isn't recorded in the fee's city, or a line that's paid more than 300 days from its `from`. That these are pointed out only when they should be is only tested, as is picking out each kind of line's `from`.

Only tested:
- **That each jurisdiction's row in the second table is right, and so that each return is.** Their totals are proved, but not how those are divided among jurisdictions. The same goes for each city's earnings and excess in that table, and for which rows it lists.
- Which city gets an odd cent, and which of a return's figures are rounded up or down.
- Where one notice ends and the next begins, the other `Check:` lines, and the order of them all.
- Reading the files, matching names and accents, the options, and all printing.

The tests compare generated tours with a separate, slow model (src/model.tests). They check every row of every CSV table, and the printed totals, notices, all-clears and checks for missing days, uncounted fees, limits that can count no day, unused rates, allowances and tax. A script runs a ten-year tour by 60 performers.

Two things are checked as the program runs, and stop it if they fail: that no sum overflows, and that each place's jurisdiction is in rules.csv.

NOTES.md has the rules that must always hold, and some finer ones.
