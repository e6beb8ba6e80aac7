#!/bin/sh
# Runs a guide of half a million ranges, half of them on one street, through a batch that changes
# every one. A step that compared each range with each other would never finish.
# Run it by `stet test --thorough --scripts`, since an unoptimized build takes over ten minutes.
set -e

awk 'function range(file, letter, street, low, high, zone) {
  printf "%s %-48s %06d %06d B %05d\n", letter, street, low, high, zone > file
}
BEGIN {
  printf "Z 00001 CITY\nZ 00002 COUNTY\nC %-28s 000000\n", "ASHBY" > "guide"
  printf "H %-28s 000001\n", "ASHBY" > "batch"
  for (low = 999996; low >= 0; low -= 4) {
    range("guide", "R", "LONG RD", low, low + 3, 1)
    range("batch", "D", "Long Road", low, low + 3, 1)
    range("batch", "I", "Long Road", low, low + 3, 2)
  }
  for (street = 0; street < 50000; street++) {
    for (low = 0; low < 500; low += 100) range("guide", "R", "OLD" street " ST", low, low + 99, 1)
    printf "N %-48s NEW%d Street\n", "OLD" street " Street", street > "batch"
  }
  print "T 000001 550000" > "batch"
}'

"$PROGRAM" guide batch accepted
test "$(head -n 1 accepted/guide.txt)" = 'G 000500000'
test "$(grep -c '^R LONG RD .* B 00002$' accepted/guide.txt)" = 250000
test "$(grep -c '^R NEW.* B 00001$' accepted/guide.txt)" = 250000
grep -qx 'Change answering center: 1,000,000 addresses' accepted/account.txt
grep -qx 'Change street name only: 25,000,000 addresses' accepted/account.txt

# Without its deletions, every insertion clashes.
sed -e '/^D/d' -e 's/^T .*/T 000001 300000/' batch > clashing
code=0
"$PROGRAM" guide clashing rejected || code=$?
test "$code" = 1
test "$(grep -c '^E40' rejected/rejections.txt)" = 250000
