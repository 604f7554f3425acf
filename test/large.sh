#!/bin/sh
# Runs the built program on a log as large as a very active station's, whose answer is known.
set -eu

# There are 338 territories, and a contact each minute. Of every ten contacts, six are confirmed
# with a small clock difference, and one has a confirmation that's three hours off.
awk -v contacts=300000 '
  function prefix(n) { return sprintf("%c%c", 66 + int(n / 26), 65 + n % 26) }
  function put(file, call, minute, band, mode,   day) {
    day = int(minute / 1440)
    printf "<CALL:%d>%s<QSO_DATE:8>%04d%02d%02d<TIME_ON:4>%02d%02d<BAND:3>%s<MODE:%d>%s%s<EOR>\n",
      length(call), call, 2000 + int(day / 336), 1 + int(day / 28) % 12, 1 + day % 28,
      int(minute / 60) % 24, minute % 60, band, length(mode), mode,
      (file == "qsl.adi" ? "<QSL_RCVD:1>Y" : "") > file
  }
  BEGIN {
    split("80m 40m 20m 15m 10m 17m 12m", bands); split("CW SSB FT8", modes)
    print "match,territory,from,to" > "t.csv"
    for (n = 0; n < 338; n++) print prefix(n) ",Place " n ",," > "t.csv"
    for (n = 0; n < 30000; n++) print "=BA" n "X,Place " n % 338 ",1990-01-01," > "t.csv"
    for (i = 0; i < contacts; i++) {
      call = prefix(int(i / 10) % 338) i % 10 prefix(i % 499) (i % 13 ? "" : "/P")
      band = bands[1 + i % 7]; mode = modes[1 + i % 3]
      put("log.adi", call, i, band, mode)
      if (i % 10 < 6) put("qsl.adi", call, i - i % 60 + 30, band, mode)
      if (i % 10 == 6) put("qsl.adi", call, i - i % 360 + (i + 180) % 360, band, mode)
    }
    printf "[{\"name\": \"All\", \"categories\": [{\"name\": \"Mixed\", \"needed\": 338}]}" > "a.json"
    for (n = 0; n < 35; n++)
      printf ",{\"name\": \"Band %d\", \"categories\": [{\"name\": \"One\", \"needed\": 339, " \
        "\"bands\": [\"%s\"]}]}", n, bands[1 + n % 7] > "a.json"
    print "]" > "a.json"
  }'

"$PROGRAM" report -l log.adi -c qsl.adi -t t.csv -a a.json > out
test "$(head -n 1 out)" = '300,000 contacts, 180,000 confirmed. 30,000 confirmations left over.'
grep -q '^  All: EARNED$' out
test "$(grep -c '^    One: 338 of 339$' out)" = 35
test "$(grep -c ': the confirmation is for 20' out)" = 30000

# The same places, by prefixes with wildcards: BA0 to BA9 are now found by B?, and the other
# call signs by their first three characters and two letters. The report is the same.
awk -F , '
  NR == 1 || /^=/ { print; next }
  $1 == "BA" { print "B?," $2 ",,"; next }
  { for (n = 0; n < 10; n++) print $1 n "??," $2 ",,\n" $1 n "?,,,\n" $1 n "???,,," }
' t.csv > wildcards.csv
"$PROGRAM" report -l log.adi -c qsl.adi -t wildcards.csv -a a.json | diff out -

# The hardest case for pairing: one station, over and over within the tolerance.
awk 'BEGIN {
  for (i = 0; i < 5400; i++)
    printf "<CALL:4>BA1A<QSO_DATE:8>20240301<TIME_ON:6>12%02d%02d<BAND:3>20m<MODE:2>CW" \
      "<QSL_RCVD:1>Y<EOR>\n",
      i / 60 % 30 + (i < 1800 ? 30 : 0), i % 60 > (i < 1800 ? "qsl.adi" : "log.adi")
}'
"$PROGRAM" report -l log.adi -c qsl.adi -t t.csv -a a.json > out
test "$(head -n 1 out)" = '3,600 contacts, 1,800 confirmed. 0 confirmations left over.'

# Any of these could be text in a header, until the file ends with no <EOH>.
awk 'BEGIN { for (i = 0; i < 300000; i++) print "<COMMENT:15>sked at <14:30><EOR>" }' >> qsl.adi
"$PROGRAM" report -l log.adi -c qsl.adi -t t.csv -a a.json | diff out -

# Every grid square there is, ten times over. A third of them are confirmed in two copies, a third
# are confirmed with no grid, and the rest are unconfirmed.
awk '
  function grid(n) { return sprintf("%c%c%02d", 65 + int(n / 1800), 65 + int(n / 100) % 18, n % 100) }
  function put(file, fields) {
    printf "<CALL:%d>%s<QSO_DATE:8>20240301<TIME_ON:4>%02d%02d<BAND:3>20m<MODE:2>CW%s<EOR>\n",
      length(call), call, int(i / 60) % 24, i % 60, fields > file
  }
  BEGIN {
    for (i = 0; i < 324000; i++) {
      call = "BB" i "A"; square = "<GRIDSQUARE:4>" grid(i % 32400)
      others = sprintf("<STATE:2>%02d<CQZ:2>%02d", i % 50, 1 + i % 40)
      put("log.adi", square others)
      if (i % 3 == 0) put("qsl.adi", square "<QSL_RCVD:1>Y")
      if (i % 3 < 2) put("qsl.adi", others "<QSL_RCVD:1>Y")
    }
    needs = "\"categories\": [{\"name\": \"Mixed\", \"needed\": %d}]}"
    printf "[{\"name\": \"States\", \"counts\": \"states\", \"territories\": [\"Place 1\"], " needs,
      50 > "a.json"
    printf ",{\"name\": \"Zones\", \"counts\": \"zones\", " needs, 40 > "a.json"
    printf ",{\"name\": \"Grids\", \"counts\": \"grids\", \"places\": [\"AA00\"" > "a.json"
    for (n = 1; n < 32400; n++) printf ",\"%s\"", grid(n) > "a.json"
    printf "], " needs "]", 32400 > "a.json"
  }'
"$PROGRAM" report -l log.adi -c qsl.adi -t t.csv -a a.json --places > out
test "$(head -n 1 out)" = '324,000 contacts, 216,000 confirmed. 0 confirmations left over.'
grep -q '^    Mixed: 50 of 50$' out
grep -q '^    Mixed: 40 of 40$' out
grep -q '^    Mixed: 10800 of 32400$' out
test "$(grep '^      Missing: AA01, AA02, AA04, ' out | wc -w)" -eq 21601
test "$(grep -c 'but the confirmation gives none$' out)" = 108000
grep -q '^  and 10790 more, which --top shows$' out
