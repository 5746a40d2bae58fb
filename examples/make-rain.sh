#!/bin/sh
# Prints a made-up gauge record with a summer rainy season and a few missing readings. It's the same
# every time. Usage: make-rain.sh [FIRST_YEAR [LAST_YEAR]]
set -e
awk -v first="${1:-1991}" -v last="${2:-2021}" '
function draw(limit) { seed = seed * 16807 % 2147483647; return int(seed / 2147483647 * limit) }
BEGIN {
  seed = 20270108
  split("31 28 31 30 31 30 31 31 30 31 30 31", days)
  split("38 36 34 18 8 3 2 4 12 26 44 50", percent_wet_after_dry)
  split("74 72 68 52 36 24 20 26 42 58 72 78", percent_wet_after_wet)
  print "date,rain_mm"
  for (year = first; year <= last; year++) {
    days[2] = year % 4 == 0 && (year % 100 != 0 || year % 400 == 0) ? 29 : 28
    for (month = 1; month <= 12; month++) for (day = 1; day <= days[month]; day++) {
      wet = draw(100) < (wet ? percent_wet_after_wet[month] : percent_wet_after_dry[month])
      tenths = wet ? 10 + draw(240) : 0
      reading = draw(100) < 2 ? "" : sprintf("%d.%d", tenths / 10, tenths % 10)
      printf "%04d-%02d-%02d,%s\n", year, month, day, reading
    }
  }
}'
