#!/bin/sh
# Runs the built program, $PROGRAM, on the example tour. It starts in an empty folder.
set -eu
example=$(dirname "$0")/../example

"$PROGRAM" "$example" > out
grep -q '^Total .* 10,625\.00 ' out
grep -q '^OVER THE LIMIT from 2027-01-07: Canada stay' out
grep -q '^Near the limit from 2027-01-06: Canada stay' out

"$PROGRAM" "$example" --year 2027 --csv jurisdictions > out 2> err
grep -qx 'Ada Okafor,CA-ON,7,7,4371.43,212.50,4583.93,7,546.00' out

# A statement or a warning that can't be written doesn't pass for an all-clear.
if [ -c /dev/full ]; then
  code=0
  "$PROGRAM" "$example" > /dev/full 2> err || code=$?
  [ "$code" = 3 ]

  code=0
  "$PROGRAM" "$example" --csv cities > out 2> /dev/full || code=$?
  [ "$code" = 3 ]
fi

# A mistake in any file stops the run before a figure is printed.
cp "$example"/*.csv .
echo 'Nobody,2027-01-07,fee,2026-12-31,,1,,' >> payslips.csv
code=0
"$PROGRAM" . > out 2> err || code=$?
[ "$code" = 1 ]
[ ! -s out ]
grep -q 'payslips.csv, line 13' err
