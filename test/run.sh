#!/bin/sh
# Runs the built program on a large tracing, and on input that it has to refuse.
set -e

# A wall of 200 by 200 cells, each 10 units wide. The rows are traced whole. Each upright is traced
# by itself, and its ends miss by up to 0.4. Every cell has a closed flake and a speck in it.
awk 'BEGIN {
  print "stroke,x1,y1,x2,y2"
  for (row = 0; row <= 200; row++) {
    y = 10 * row
    print "row" row ",0," y ",2000," y
    for (column = 0; row < 200 && column <= 200; column++) {
      x = 10 * column
      id = row "-" column
      miss = ((row * 7 + column * 3) % 9 - 4) / 10
      if (column == 0 || column == 200) miss = 0
      print "up" id "," x "," y + miss "," x "," y + 10 + miss / 2
      if (column == 200) continue
      print "flake" id "," x + 2 "," y + 2 "," x + 6 "," y + 2
      print "flake" id "," x + 6 "," y + 2 "," x + 2 "," y + 5
      print "flake" id "," x + 2 "," y + 5 "," x + 2 "," y + 2
      print "speck" id "," x + 7 "," y + 7 "," x + 7.5 "," y + 7
    }
  }
}' > wall.csv

"$PROGRAM" wall.csv --scale 0.1 --snap 1 > report
grep -q '^Crack length: 130400.000 mm ' report
grep -qx 'Junctions: 40397 (796 with 3 branches, 39601 with 4 branches)' report
grep -qx 'Islands: 80000 (40000.000000 mm² in all)' report
grep -qx 'Places left open: 0' report
[ "$(grep -c ': 0.940000 mm²$' report)" = 40000 ]
[ "$(grep -c ': 0.060000 mm²$' report)" = 40000 ]

# The same segments, reversed and in another order, give the same report.
{
  echo 'stroke,x2,y2,x1,y1'
  tail -n +2 wall.csv | sort -r
} | "$PROGRAM" - --scale 0.1 --snap 1 | cmp - report

# A meet at each of the 39,601 crossings gives the same figures. Only the top and bottom rows need joins.
awk 'BEGIN {
  print "ruling,x,y,radius"
  for (x = 10; x < 2000; x += 10) for (y = 10; y < 2000; y += 10) print "meet," x "," y ",1.5"
}' > meets.csv

timeout 60 "$PROGRAM" wall.csv --scale 0.1 --snap 1 --rulings meets.csv > ruled
grep -qx 'Meetings ruled: 39601' ruled
grep -qx 'Joins made: 332' ruled
grep -v '^Joins made' report > expected
grep -v -e '^Joins made' -e '^Meetings ruled' -e '^Places accepted' ruled | cmp - expected

# An apart at each crossing stops all the other joins. It's as quick when every circle holds every end.
joins=$(sed -n 's/^Joins made: //p' report)
sed 's/^meet/apart/' meets.csv > aparts.csv
timeout 60 "$PROGRAM" wall.csv --scale 0.1 --snap 1 --rulings aparts.csv > ruled
grep -qx 'Joins made: 332' ruled
grep -qx "Joins stopped: $((joins - 332))" ruled
grep -qx 'Places left open: 0' ruled
sed 's/,1.5$/,3000/' aparts.csv | timeout 60 "$PROGRAM" wall.csv --scale 0.1 --snap 1 --rulings - > ruled
grep -qx "Joins stopped: $joins" ruled
grep -qx 'Crack length: \(.*\) mm (\1 mm as traced)' ruled

# A snapping distance that's far too large joins nothing, and still finishes.
"$PROGRAM" wall.csv --scale 0.1 --snap 100000 > report
grep -qx 'Joins made: 0' report

# A crack with thousands of points in reach of one end is joined. Quadratic work would take minutes.
awk 'BEGIN {
  print "stroke,x1,y1,x2,y2"
  for (x = 0; x < 300000; x++) print "long," x ",0," x + 1 ",0"
  print "stem,150000,100,150000,200000"
}' > dense.csv

timeout 60 "$PROGRAM" dense.csv --scale 1 --snap 30000 > report
grep -qx '  (150000, 0): 3 branches' report

# So it is when each of those points is a corner. The joined end excuses its crack for them all.
awk 'BEGIN {
  print "stroke,x1,y1,x2,y2"
  for (x = 0; x < 300000; x++) print "zig" x "," x "," x % 2 "," x + 1 "," (x + 1) % 2
  print "stem,150000,100,150000,200000"
}' > zigzag.csv

timeout 60 "$PROGRAM" zigzag.csv --scale 1 --snap 30000 > report
grep -qx 'Joins made: 1' report
grep -qx 'Places left open: 0' report

# A honeycomb that's traced from junction to junction has a corner at each. It's quick even when they're
# all in reach of each other. Only a flake that lies apart is another crack to them.
awk 'BEGIN {
  print "stroke,x1,y1,x2,y2"
  for (row = 0; row < 301; row++) for (column = 0; column < 301; column++) {
    up = (row + column) % 2
    x = 9 * column
    y = 15 * row + 5 * up
    id = row "-" column
    if (column < 300) print "across" id "," x "," y "," x + 9 "," 15 * row + 5 * (1 - up)
    if (up && row < 300) print "up" id "," x "," y "," x "," y + 10
  }
}' > honeycomb.csv

timeout 60 "$PROGRAM" honeycomb.csv --scale 1 --snap 1 > report
grep -qx 'Places left open: 0' report
timeout 60 "$PROGRAM" honeycomb.csv --scale 1 --snap 100000 > report
[ "$(grep -c 'a corner is close' report)" = 0 ]
printf 'flake,-20,0,-10,0\nflake,-10,0,-10,9\nflake,-10,9,-20,0\n' >> honeycomb.csv
timeout 60 "$PROGRAM" honeycomb.csv --scale 1 --snap 100000 > report
[ "$(grep -c 'a corner is close' report)" = 90599 ]

# Each circle of that worksheet holds every place. Comparing them all would take minutes.
places=$(sed -n 's/^Places left open: //p' report)
timeout 60 "$PROGRAM" honeycomb.csv --scale 1 --snap 100000 --worksheet | sed 's/^,/accept,/' > accepts.csv
timeout 60 "$PROGRAM" honeycomb.csv --scale 1 --snap 100000 --rulings accepts.csv > report
grep -qx 'Places left open: 0' report
grep -qx "Places accepted: $places" report

code=0
printf 'stroke,x1,y1,x2,y2\na,0,0,1\n' | "$PROGRAM" - --scale 1 --snap 1 > report 2> error || code=$?
[ "$code" = 1 ]
[ ! -s report ]
grep -q 'on line 2' error
