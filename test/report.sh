#!/bin/sh
# Prints a history to a file with the built program, PROGRAM: 1,000 nearest gauges for ten years.
set -eu

awk 'BEGIN {
  print "reach,river,flows_into,area_km2\nmain,Long River,,4000" > "reaches.csv"
  print "gauge,name,reach,area_km2\nlast,Estuary,main," > "gauges.csv"
  print "gauge,date,flow_m3s" > "flows.csv"
  for (at = 1; at <= 1000; at++) {
    print "creek" at ",Mill Creek,main,2" > "reaches.csv"
    print "g" at ",,creek" at ",\ns" at ",,creek" at ",1" > "gauges.csv"
  }

  # No gauge has a row after the 28th of a month. On the other days, one has a stand-in.
  for (year = 2016; year <= 2025; year++) for (month = 1; month <= 12; month++) {
    for (day = 1; day <= 28; day++) {
      date = sprintf("%d-%02d-%02d", year, month, day)
      print "last," date "," (date == "2020-02-10" ? 100 : 4000) > "flows.csv"
      for (at = 1; at <= 1000; at++) {
        print (at == day ? "s" at "," date ",1" : "g" at "," date ",2") > "flows.csv"
      }
    }
  }
}'

"$PROGRAM" reaches.csv gauges.csv flows.csv --history last > rows.csv 2> errors < /dev/null
test ! -s errors
test "$(wc -l < rows.csv)" -eq 3651
test "$(grep -c ',1\.000,no$' rows.csv)" -eq 3359
grep -qxF '2020-02-10,100,1999,-1899,50.0,1,s10 for g10,0.025,low' rows.csv
grep -qxF '2020-02-29,,,,100.0,1000,,,' rows.csv
