#!/bin/sh
# Runs the built program, $PROGRAM, on the example and on a large input.
set -e
examples=$(dirname "$0")/../examples

# Usage: maize RAIN_FILE [OPTION...]. It's README.md's example, for the options in $dates.
maize() {
  "$PROGRAM" --crop "$examples/maize.csv" --season 11-1 --outlook 45/35/20 $dates --rain "$@"
}

# Usage: exits_with CODE COMMAND...
exits_with() {
  expected=$1
  shift
  code=0
  "$@" || code=$?
  test "$code" = "$expected"
}

# Usage: refuses RAIN_FILE MESSAGE_PATTERN
refuses() {
  exits_with 2 maize "$1" > refused 2> err
  test ! -s refused
  grep -q "^dryspell: $1: $2" err
}

sh "$examples/make-rain.sh" > rain.csv
dates='--from 2027-08-30 --to 2027-12-31'
maize rain.csv --max-chance 30 > stretches
grep -qx '2027-09-25  2027-10-31    37          29.26%' stretches

dates='--from 2027-09-15 --to 2028-01-31'
maize rain.csv > out
test "$(tail -n 1 out)" = "Safest 10-day window: 2027-10-01 to 2027-10-10 (highest chance 21.68%)"

# With 999 in its blank cells, the record is refused until --missing names that code.
sed 's/,$/,999/' rain.csv > coded.csv
refuses coded.csv 'line [0-9]*: .*--max-mm.*--missing'
maize coded.csv --missing 999 | cmp - out

# A code that matches nothing is reported after the report, even where both go to one file.
maize rain.csv --missing 99.9,-9999 > both 2>&1
echo 'dryspell: warning: --missing "99.9,-9999" matches no cell' | cat out - | cmp - both

# The record is refused if its zeros were left blank outside the season.
sed -E '/-(11|12|01)-..,/!s/,0\.0$/,/' rain.csv > rainy.csv
refuses rainy.csv 'February .*days without rain have to be written as 0$'

# A report that couldn't be written isn't taken for a recommendation.
if [ -c /dev/full ]; then
  exits_with 101 maize rain.csv > /dev/full 2> err
  grep -q '^dryspell: the output is incomplete' err
fi

sh "$examples/make-rain.sh" 1821 2021 > centuries.csv

# Usage: two_centuries CROP_FILE [OPTION...]
two_centuries() {
  "$PROGRAM" --rain centuries.csv --season 10-3 --outlook 1/1/1 $dates --crop "$@"
}

# A crop that's sensitive for a year, and a year of planting dates.
printf 'first_day,last_day,dry_days\n0,30,15\n31,365,60\n' > cassava.csv
dates='--from 2028-01-01 --to 2028-12-31'
two_centuries cassava.csv > out
test "$(grep -c '^2028-.*%$' out)" = 366

# With --history, each date counts all 200 seasons, and the rest of the report is the same.
two_centuries cassava.csv --history > history
test "$(sed -n '/^Past years by/,/^$/p' history | awk '$2 + $3 + $4 == 200' | wc -l)" -eq 366
sed '/^Past years/,/^$/d' history | cmp - out

# A century of dates has a stretch for each rainy season, with the first and the last cut short. The
# rest of the report is the same as without --max-chance.
printf 'first_day,last_day,dry_days\n0,9,7\n' > seedling.csv
dates='--from 2000-01-01 --to 2099-12-31'
two_centuries seedling.csv > out
two_centuries seedling.csv --max-chance 30 > stretches
test "$(sed -n '/^Recommended dates/,/^$/p' stretches | grep -c '%$')" = 101
sed '/^Recommended dates/,/^$/d' stretches | cmp - out
