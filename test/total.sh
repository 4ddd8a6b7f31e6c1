#!/bin/sh
# Prints a total to a file with the built program, PROGRAM: 1,000 gauges for ten years.
set -eu

"$PROGRAM" --help | grep -q -- '--total GAUGE'

# Each gauge is on its own creek, with a spring gauge above it. Dry creeks join the river too.
awk 'BEGIN {
  print "reach,river,flows_into,area_km2\nmain,Long River,,5000" > "reaches.csv"
  print "gauge,name,reach,area_km2" > "gauges.csv"
  print "gauge,date,flow_m3s" > "flows.csv"
  for (at = 1; at <= 1000; at++) {
    print "creek" at ",Mill Creek,main,2" > "reaches.csv"
    for (dry = 0; dry < 200; dry++) print "dry" at "-" dry ",Dry Creek,main,0.01" > "reaches.csv"
    print "g" at ",,creek" at ",\ns" at ",,creek" at ",0.5" > "gauges.csv"
  }

  # No gauge has a row after the 28th of a month. On the other days, four have stand-ins.
  for (year = 2016; year <= 2025; year++) for (month = 1; month <= 12; month++) {
    for (day = 1; day <= 28; day++) {
      date = sprintf("%d-%02d-%02d", year, month, day)
      for (at = 1; at <= 1000; at++) {
        print (at % 250 == day ? "s" at "," date ",0.1" : "g" at "," date ",2") > "flows.csv"
      }
    }
  }
}'

set -- $(awk 'BEGIN { for (at = 1; at <= 1000; at++) print "--total g" at }')
"$PROGRAM" reaches.csv gauges.csv flows.csv "$@" > rows.csv 2> errors < /dev/null
test ! -s errors
test "$(wc -l < rows.csv)" -eq 3651
test "$(grep -c '^[0-9-]*,1992\.4,1994,4,' rows.csv)" -eq 3360
grep -qxF '2020-02-10,1992.4,1994,4,s10 for g10; s260 for g260; s510 for g510; s760 for g760' rows.csv
grep -qxF '2020-02-29,,0,1000,' rows.csv
