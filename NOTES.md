# Notes

## Rules that must always hold
1. My earnings by place add up to the pay that I received, to the cent.
2. My salary is shared among places by the duty days that I worked in each.
3. My fee for an extra performance stays whole, where I earned it.
4. Each of my days is classified once. A travel day may count as presence in two places, but never twice in one.
5. No day earns me more than one allowance.
6. If any window takes me near a day limit or over it, I'm told, even if the window spans the new year. I'm given the date of each breach.
7. An all-clear always tells me which dates it covers, and I'm warned if unrecorded days at home could count toward a limit when I join.
8. Adding or dropping a city's accents never changes a figure.
9. My allowances paid and my tax withheld, by place, each add up to my slips to the cent.
10. An allowance that's wholly taken back covers nothing from then on. Net of reversals, no day is covered twice, however lines overlap. Before rounding to whole dollars, my allowances paid, covered, excess and tax withheld for consecutive periods add up to those for the whole, to the cent.
11. Allowance and tax lines never change my pay received, my first table or any CSV table but `settlement` and `returns`, apart from line numbers and first spellings.
12. In `returns`, each of my figures for a jurisdiction is a whole number, less than a dollar from the exact one.
13. Rounding neither loses nor invents a dollar. In `returns`, my earnings, excess and tax withheld each add up to my exact total if that's whole, and otherwise to its nearest dollar.
14. Whatever period I choose, I'm told of a limit that can count no day, an uncounted fee where a limit applies, and a line that's paid more than 300 days from its `from`.

## Other rules
- A day has a start and an end, and places passed through aren't counted. Its duty counts where it ends. So does a fee that names no place, even on a rest day that began elsewhere. For a matinee followed by a night journey, list the travel on the next day.
- Salary is apportioned slip by slip, so a raise stays where it was earned. A slip that's earned in December and paid in January is in January's year, with December's places.
- A window is a number of days, never months or a calendar year. One of 366 days never misses a breach of a yearly limit, but may report one that isn't.
- A performer's engagement is the part of the itinerary from `joined` to `left`. So for someone who joined before the itinerary begins, the window that may be undercounted is the one that ends on the itinerary's first date.
- A performer's record begins at home. If its last night is away, one more day is added for the journey back, which counts only as presence.
- An absence in a layoff, or outside the engagement, changes only where the performer is. Days between it and the engagement are spent at home.
- Names are matched whatever their case, the kind or amount of space around their words, and any invisible characters. One with nothing visible is blank. They're shown as they were first spelled.
- Places are listed in the order of their lower-case characters in Unicode. There `İ` and `ı` aren't `i`, so Konya comes before Kırşehir.
- A city's accents include strokes, so Łódź is Lodz and Tromsø is Tromso. Letters that are written out, as in Koeln for Köln or Aero for Ærø, and other punctuation make another spelling.
- In the check for unused rates, a city has a row of its own even if that row's rates haven't begun, and an allowance of 0.00 counts as one.
- Travelling from leave to rejoin the company earns an allowance.
- A salary's odd cents go to the cities with the largest remainders, and in a tie to the one that was worked first.
- An allowance line's odd cents go to the cities with the largest remainders, and in a tie to the one whose allowance came first in its dates, even if that allowance was 0.00. A negative line mirrors a positive one.
- Dates whose allowances are all 0.00 earned nothing, so an allowance line for them is placed at home, and pointed out.
- A line repeats an earlier one if its kind, dates, amount and any place are the same. A blank `to` is the same as one that equals `from`, and a tax with no city isn't in the same place as one with a city. Repeats of every kind are pointed out in file order, among the checks of salaries with no duty day and of fees.
- A jurisdiction is on the itinerary if any row names it, whatever the period or the performer's engagement.
- A limit gives one notice for each unbroken run of dates at or above its warning level. If the performer comes back within the limit and breaks it again in that run, a new notice begins on that date. The window that it names is the first of the fullest, and never starts before the record does.
- Salary lines with the same `from` and `to` cover those days only if they add up to more than zero.
- A fee doesn't change its day: a rest day stays one, and a fee's named place gains no day of presence.
- With `--csv`, a warning that can't be written to standard error counts as lost output.
- CSV output begins with a byte-order mark, and a name that a spreadsheet would run as a formula gets a leading apostrophe.
