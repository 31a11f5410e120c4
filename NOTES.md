# Notes

## Rules that must always hold
1. My earnings, allowances paid and tax withheld, by place, each add up to my slips to the cent.
2. My salary is shared among places by the duty days that I worked in each.
3. My fee for an extra performance stays whole, where I earned it.
4. Each of my days is classified once. A travel day may count as presence in two places, but never twice in one.
5. No day earns me more than one allowance.
6. If any window takes me near a day limit or over it, I'm told, even if the window spans the new year. I'm given the date of each breach.
7. An all-clear always tells me which dates it covers, and I'm warned if unrecorded days at home could count toward a limit when I join.
8. Adding or dropping a city's accents never changes a figure.
9. The only figures that depend on my allowance and tax lines are allowances paid, covered, excess and tax withheld.
10. An allowance that's wholly taken back under its own `from` and `to` covers nothing from then on. Net of reversals, no day is covered twice, however lines overlap. Before rounding to whole dollars, my allowances paid, covered, excess and tax withheld for consecutive periods add up to those for the whole, to the cent.
11. In `returns`, each of my figures is a whole number, less than a dollar from the exact one, and rounding neither loses nor invents a dollar: my earnings, excess and tax withheld each add up to the dollar that's nearest to my exact total.
12. Whatever period I choose, I'm told of a limit that can count no day, an uncounted fee where a limit applies, and a line that's paid more than 300 days from its `from`.

## Other rules
- A day has a start and an end, and places passed through aren't counted. A fee that names no place goes where its day ends, even on a rest day that began elsewhere. For a matinee followed by a night journey, list the travel on the next day.
- A performer's engagement is the part of the itinerary from `joined` to `left`. So for someone who joined before the itinerary begins, the window that may be undercounted is the one that ends on the itinerary's first date.
- A performer's record begins at home. If its last night is away, one more day is added for the journey back, which counts only as presence.
- An absence in a layoff, or outside the engagement, changes only where the performer is. Days between it and the engagement are spent at home.
- Travelling from leave to rejoin the company earns an allowance.
- A fee doesn't change its day: a rest day stays one, and a fee's named place gains no day of presence.
- The odd cents of a salary or an allowance line go to the cities with the largest remainders. In a tie, they go to the one whose duty day or allowance came first in the line's dates, even if that allowance was 0.00. A negative line mirrors a positive one.
- Dates whose allowances are all 0.00 count as having earned nothing.
- In the check for repeats, a blank `to` is the same as one that equals `from`, and a tax with no city isn't in the same place as one with a city.
- In the check for unused rates, a city has a row of its own even if that row's rates haven't begun, and an allowance of 0.00 counts as one.
- A jurisdiction is on the itinerary if any row names it, whatever the period or the performer's engagement.
- A window is a number of days, never months or a calendar year. One of 366 days never misses a breach of a yearly limit, but may report one that isn't.
- A limit gives one notice for each unbroken run of dates at or above its warning level. If the performer comes back within the limit and breaks it again in that run, a new notice begins on that date. The window that it names is the first of the fullest, and never starts before the record does.
- Names and column headings match whatever the kind or amount of space around their words, and any invisible characters. A name with nothing visible is blank. A city's accents include strokes, so Łódź is Lodz and Tromsø is Tromso, but letters that are written out, as in Koeln for Köln or Aero for Ærø, and other punctuation make another spelling. Names are shown as they were first spelled. Places are listed in the order of their lower-case characters in Unicode, where `İ` and `ı` aren't `i`, so Windsor comes before Étobicoke, and Konya before Kırşehir.
- With `--csv`, a warning that can't be written to standard error counts as lost output.
- CSV output begins with a byte-order mark, and a name that a spreadsheet would run as a formula gets a leading apostrophe.
