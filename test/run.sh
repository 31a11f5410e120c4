#!/bin/sh
# Runs the built program, $PROGRAM, on the example tour. It starts in an empty folder.
set -eu
example=$(dirname "$0")/../example

"$PROGRAM" "$example" > out
grep -q '^Total .* 10,625\.00 ' out
grep -q '^OVER THE LIMIT from 2027-01-07: Canada stay' out
grep -q '^Near the limit from 2027-01-06: Canada stay' out

"$PROGRAM" "$example" --year 2027 --csv jurisdictions > out 2> err
grep -qx 'Ada Okafor,CA-ON,7,7,4371.43,212.50,4583.93,7,546.00' out

"$PROGRAM" "$example" --year 2027 --csv settlement > out 2> err
grep -qx 'Ada Okafor,Toronto,CA-ON,4583.93,1577.56,1363.00,214.56,0.00' out
grep -qx 'Ada Okafor,,US,0.00,0.00,0.00,0.00,841.50' out

"$PROGRAM" "$example" --year 2027 --csv returns > out 2> err
grep -qx 'Ada Okafor,CA-ON,4584,215,325' out
grep -qx 'Ada Okafor,US,0,0,842' out

# A statement or a warning that can't be written doesn't pass for an all-clear.
if [ -c /dev/full ]; then
  code=0
  "$PROGRAM" "$example" > /dev/full 2> err || code=$?
  [ "$code" = 3 ]

  code=0
  "$PROGRAM" "$example" --csv cities > out 2> /dev/full || code=$?
  [ "$code" = 3 ]
fi

# Prints the statements of the example tour, after one edit to one of its files.
edited() {
  cp "$example"/*.csv .
  sed "$2" "$example/$1" > "$1"
  "$PROGRAM" .
}

# An answer that rests on missing days or a misspelled city says so.
edited limits.csv '2s/.*/New York residence,US-NY,any_part,183,365,160,everyone/' > out
grep -qx 'No day limit is near on the recorded days, 2026-11-13 to 2027-01-17.' out
grep -qx "Check: New York residence may be undercounted, as days before 2026-11-13 aren't recorded." out

edited payslips.csv '2s/2026-12-07/2026-11-07/' > out
grep -qx "Check: payslips.csv, line 2 covers 30 days that the itinerary doesn't list." out

edited rules.csv 's/New York/NYC/' > out
grep -q '^Total .* 2,400\.00$' out
grep -qx "Check: rules.csv, line 3 has rates for NYC (US-NY), which isn't on the itinerary." out

# US doesn't include US-NY, so each of the three is told that this limit counts nothing.
edited limits.csv '2s/.*/US stay,US,any_part,5,365,4,visitors/' > out
[ "$(grep -c '^Check: no day can count toward US stay, as nobody' out)" = 3 ]

# An allowance that's taken back in December and paid again in January is in January's return.
cp "$example"/*.csv .
echo 'Ada Okafor,2026-12-28,allowance,2026-12-07,2026-12-20,-595.00,,' >> payslips.csv
echo 'Ada Okafor,2027-01-07,allowance,2026-12-07,2026-12-20,595.00,,' >> payslips.csv
"$PROGRAM" . --year 2026 --csv returns > out 2> err
grep -qx 'Ada Okafor,US-MA,2044,0,102' out
"$PROGRAM" . --year 2027 --csv returns > out 2> err
grep -qx 'Ada Okafor,US-MA,0,55,0' out

# A mistake in any file stops the run before a figure is printed.
cp "$example"/*.csv .
echo 'Nobody,2027-01-07,fee,2026-12-31,,1,,' >> payslips.csv
code=0
"$PROGRAM" . > out 2> err || code=$?
[ "$code" = 1 ]
[ ! -s out ]
grep -q 'payslips.csv, line 23' err
