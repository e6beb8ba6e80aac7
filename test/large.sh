#!/bin/sh
# Runs a guide of half a million ranges, half of them on one street, through a batch that changes
# every one. A step that compared each range with each other would never finish.
# Run it by `stet test --thorough --scripts`, since an unoptimized build takes over ten minutes.
set -e

awk 'function range(file, letter, street, low, high, zone) {
  printf "%s %-48s %06d %06d B %05d\n", letter, street, low, high, zone > file
}
BEGIN {
  printf "Z 00001 CITY\nZ 00002 COUNTY\nC %-28s 000000\n", "ASHBY" > "guide"
  printf "H %-28s 000001\n", "ASHBY" > "batch"
  for (low = 999996; low >= 0; low -= 4) {
    range("guide", "R", "LONG RD", low, low + 3, 1)
    range("batch", "D", "Long Road", low, low + 3, 1)
    range("batch", "I", "Long Road", low, low + 3, 2)
  }
  for (street = 0; street < 50000; street++) {
    for (low = 0; low < 500; low += 100) range("guide", "R", "OLD" street " ST", low, low + 99, 1)
    printf "N %-48s NEW%d Street\n", "OLD" street " Street", street > "batch"
  }
  print "T 000001 550000" > "batch"
}'

"$PROGRAM" guide batch accepted
test "$(head -n 1 accepted/guide.txt)" = 'G 000500000 000000001'
test "$(grep -c '^R LONG RD .* B 00002$' accepted/guide.txt)" = 250000
test "$(grep -c '^R NEW.* B 00001$' accepted/guide.txt)" = 250000
grep -qx 'Change answering center: 1,000,000 addresses' accepted/account.txt
grep -qx 'Change street name only: 25,000,000 addresses' accepted/account.txt
test "$(grep -c '^New street in ASHBY: NEW' accepted/account.txt)" = 50000

# With one new name for all of the streets, every renaming is at fault.
sed 's/ NEW[0-9]* Street$/ New Street/' batch > merging
code=0
"$PROGRAM" guide merging merged || code=$?
test "$code" = 1
test "$(grep -c '^E42' merged/rejections.txt)" = 50000

# Without its deletions, every insertion clashes.
sed -e '/^D/d' -e 's/^T .*/T 000001 300000/' batch > clashing
code=0
"$PROGRAM" guide clashing rejected || code=$?
test "$code" = 1
test "$(grep -c '^E40' rejected/rejections.txt)" = 250000

# Every range moves. The long street's go in reverse order, and each other street to a town of its own.
awk 'function move(street, low, high, first, town) {
  printf "M %-48s %06d %06d B 00001 %-48s %06d 00001 %s\n", street, low, high, street, first, town > "moves"
}
BEGIN {
  printf "H %-28s 000001\n", "ASHBY" > "moves"
  for (low = 0; low <= 999996; low += 4) move("Long Road", low, low + 3, 999996 - low, "")
  for (street = 0; street < 50000; street++) {
    printf "C %-28s 000000\n", "TOWN" street >> "guide"
    for (low = 0; low < 500; low += 100) move("OLD" street " Street", low, low + 99, low + 1, "Town" street)
  }
  print "T 000001 500000" > "moves"
}'

"$PROGRAM" guide moves moved
test "$(head -n 1 moved/guide.txt)" = 'G 000500000 000050001'
grep -qx 'Change address only: 26,000,000 addresses' moved/account.txt
test "$(grep -c '^New street in TOWN' moved/account.txt)" = 50000

# With one new number for them all, every move is at fault.
awk '/^M/ { $0 = substr($0, 1, 122) "000001" substr($0, 129) } { print }' moves > crowded
code=0
"$PROGRAM" guide crowded shared || code=$?
test "$code" = 1
test "$(grep -c '^E42' shared/rejections.txt)" = 500000

# Every zone that there can be is listed and used, from the highest down.
awk 'BEGIN {
  printf "H %-28s 000001\n", "ASHBY"
  for (zone = 99999; zone >= 0; zone--) {
    printf "I %-48s %06d %06d B %05d\n", "New Road", zone, zone, zone
    printf "Z %05d %s\n", zone, zone == 1 ? "City" : "County"
  }
  print "T 000001 200000"
}' > zones

"$PROGRAM" guide zones zoned
test "$(grep -c '^Z' zoned/guide.txt)" = 100000
grep '^Z' zoned/guide.txt | sort -cu
test "$(grep -c '^New zone' zoned/account.txt)" = 99998

# With nine lines for each zone, eight are at fault.
awk '/^Z/ { for (i = 0; i < 9; i++) print } /^H/ { print } END { print "T 000001 900000" }' zones > repeated
code=0
"$PROGRAM" guide repeated relisted || code=$?
test "$code" = 1
test "$(grep -c '^E39' relisted/rejections.txt)" = 800000
