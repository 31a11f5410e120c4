# Tour Days and Earnings

`tourdays` rolls a touring musical's itinerary and pay slips into each performer's days, earnings and allowances by place, and gives notice of day limits. It knows no tax law: the rules and rates are the ones that you supply, and those in example/ are made up.

    stet build
    tmp/main example
    tmp/main example --year 2027 --csv jurisdictions
    tmp/main example --year 2027 --performer "Ada Okafor"

The last of those prints:

    == Ada Okafor ==
    Home: New York (US-NY)
    Period: 2027-01-01 to 2027-12-31
    Days: 15 show, 2 travel
    Pay received: 7,012.50

    Place       Present  Duty    Salary    Fees  Earnings  Allow. days  Allowances
    CA-ON             7     7  4,371.43  212.50  4,583.93            7      546.00
      Toronto         7     7  4,371.43  212.50  4,583.93            7      546.00
    US-NY            10    10  2,428.57    0.00  2,428.57           10      646.00
      Buffalo        10     9  2,185.71    0.00  2,185.71           10      646.00
      New York        1     1    242.86    0.00    242.86            0        0.00
    Total            17    17  6,800.00  212.50  7,012.50           17    1,192.00

    OVER THE LIMIT from 2027-01-07: Canada stay (21 days in any 90). Peak: 23 days in 2026-11-13 to 2027-01-08, 2 too many.

*Present* doesn't add up across places, since a travel day may count in two. Its total is the number of calendar days.

- `--year`, or `--from` and `--to`, choose days and allowances by their date, and pay by the date it was paid. Limits are always checked over the whole record.
- `--csv` prints one table for a spreadsheet: the totals by `jurisdictions` or `cities`, the `days`, `allowances` or `pay` behind them, or the `notices`. Warnings then go to standard error.
- A line that begins `Check:` points out duty days with no salary, salary with no duty days, a repeated pay line, or a fee in a place where the performer wasn't.
- The exit code is 0 even if a limit is broken. It's 1 for a mistake in a file, which is named with its line, 2 for a wrong option or a file that can't be read, and 3 if output was lost.

## The files
The folder holds six CSV files in UTF-8. Start from those in example/. Each needs all of its columns, in any order, and other columns are ignored. Dates are written 2026-12-31, and `from` and `to` are both included. Amounts are written 1234.50, up to ten billion, all in one currency.

**itinerary.csv** has `from, to, activity, city, jurisdiction`, and lists every date of the tour once. A blank `to` means one day. The place is *where each day ends*, so a travel row names its destination, or is blank if everyone goes home. A layoff has no place, and is spent at home. List future dates too, to hear of a limit in advance.

| Kind of day | Duty day | Allowance |
|-|-|-|
| `show`, `rehearsal`, `travel` | yes, where it ends | yes |
| `rest`, or absent as `sick` | no | yes |
| `layoff`, absent on `leave`, or outside the engagement | no | no |

**cast.csv** has `performer, home_city, home_jurisdiction, joined, left`. Blank dates mean the whole tour.

**absences.csv** has `performer, from, to, reason, city, jurisdiction`. With no place, the performer stays with the company. With one, the dates are the *nights* spent there, and they travel back on the day after `to`. Add private trips before or after the tour if they count toward a limit.

**payslips.csv** has `performer, paid, kind, from, to, amount, city, jurisdiction`, with a row for each item of gross pay other than allowances. A correction may be negative.
- A `salary` is shared among the duty days from `from` to `to`. If there are none, it's placed at home.
- A `fee` stays where the performer was on the date `from`, unless it names a place. It has to name one unless that was a show, rehearsal or rest day.

**rules.csv** has `jurisdiction, city, from, counting, daily_allowance, travel_allowance`.
- Each jurisdiction, including anyone's home, needs a standard row with no `city` or `from`. Its `counting` says what makes a day of presence: being there for `any_part` of it, at the `midnight` that ends it, or for the `whole_day`.
- Other rows give rates for one city, or from a date, or both. A city's rates beat its jurisdiction's.
- A day's allowance is that of the place where it ends, at the travel rate if it began elsewhere. The home city pays none, but the journey home earns the travel rate of the place that's left.

**limits.csv** has `name, jurisdictions, counting, max_days, window_days, warn_at, applies_to`. A limit allows `max_days` in any `window_days`, across jurisdictions separated by `;`. Notice is given from `warn_at` days. `counting` is as above, or `duty` for duty days. It applies to `everyone`, or just to `visitors`, whose home is elsewhere.

## What's proved, and what's tested
Proved, for any tour once it has been read:
- A performer's earnings by city, and by jurisdiction, add up to the cent to the pay received in the period.
- Each city's share of a salary is less than a cent from its exact fraction of that slip's duty days. Nowhere but home gets salary without a duty day.
- A fee stays whole in its one place. Finding that place is only tested.
- The record has each date of the engagement exactly once, and each day begins where the last ended.
- No date earns two allowances, and the totals by place add up to the allowances earned.
- When a limit is checked, the window ending on every date of the record is counted, whatever the year. Each that reaches the warning level is in a notice that doesn't understate it, and that's marked as a breach exactly if its peak is over the limit. Which limits apply, which days count toward them, and the date of the first breach are only tested.

Also only tested: reading the files, each day's kind and place, days of presence, the choice of rates, and the layout of the output. The tests include a comparison with a separate, slow model on generated tours, and a ten-year tour by 60 performers. Sums are checked for overflow at run time.

NOTES.md has the open questions.
