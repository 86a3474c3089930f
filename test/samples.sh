#!/bin/sh
# Runs the built program, $PROGRAM, on the samples, and then on a long list and a long template.
. "$(dirname "$0")"/helpers.sh
cp "$(dirname "$0")"/../samples/* .

expect_exit 1 "$PROGRAM" check products.csv shelf.lbl bin.lbl
diff - out <<'END'
100377 (line 4) on shelf.lbl: REFUSED
  text "Extra Mature West Country Cheddar" (template line 2) crosses the right edge by 77 dots
100412 (line 5) on shelf.lbl: REFUSED
  text "15 bar, brushed steel" (template line 3) collides with text "£1249.00" (template line 4)
BULK-00731 (line 6) on bin.lbl: REFUSED
  text "Aisle 7" (template line 5) enters the blank margin of Code 128 "BULK-00731" (template line 3)
100590 (line 7) on shelf.lbl: REFUSED
  EAN-13 "5012345678901" (template line 5) has the wrong check digit
6 products checked, 4 won't print cleanly
END

expect_exit 0 "$PROGRAM" preview products.csv shelf.lbl bin.lbl --only 100318
test "$(grep -c 'Crème.*Fraîche' out)" = 2

expect_exit 1 "$PROGRAM" plan products.csv shelf.lbl --shorten words.csv --out lists
diff - out <<'END'
100377 (line 4) on shelf.lbl: SHORTENED
  name is now "Ex Mat West Country Cheddar"
100412 (line 5) on shelf.lbl: SHORTENED
  size is now "15 bar, steel"
100590 (line 7) on shelf.lbl: REFUSED
  EAN-13 "5012345678901" (template line 5) has the wrong check digit
list 1 (shelf.lbl): 5 products
6 products checked, 2 shortened, 1 won't print cleanly
END
test "$(echo lists/*)" = "lists/1.csv lists/refused.csv"
test "$("$PROGRAM" check lists/1.csv shelf.lbl)" = "5 products checked, 0 won't print cleanly"
sed -n '1p; 7p' products.csv | diff - lists/refused.csv

expect_exit 0 "$PROGRAM" plan products.csv shelf.lbl bin.lbl
diff - out <<'END'
100590 (line 7) on shelf.lbl: BAD BARCODE
  EAN-13 "5012345678901" (template line 5) has the wrong check digit
list 1 (shelf.lbl): 3 products
list 2 (bin.lbl): 3 products
6 products checked, 0 shortened, 0 won't print cleanly
END

# The same six products, 50,000 times over.
awk 'NR == 1 { print; next } { for (i = 0; i < 50000; i++) print }' products.csv > long.csv
expect_exit 1 "$PROGRAM" check long.csv shelf.lbl bin.lbl
test "$(grep -c REFUSED out)" = 200000
test "$(tail -n 1 out)" = "300,000 products checked, 200,000 won't print cleanly"

expect_exit 1 "$PROGRAM" plan long.csv shelf.lbl --shorten words.csv --out long
test "$(tail -n 1 out)" = "300,000 products checked, 100,000 shortened, 50,000 won't print cleanly"
test "$("$PROGRAM" check long/1.csv shelf.lbl)" = "250,000 products checked, 0 won't print cleanly"
test "$(grep -c '^100590,' long/refused.csv)" = 50000
mv out long.out

expect_exit 0 "$PROGRAM" plan long.csv shelf.lbl bin.lbl
test "$(grep -c 'BAD BARCODE' out)" = 50000

# With two columns added and then omitted, the report and the numbered list are as they were.
awk 'NR == 1 { sub(",", ",cost,"); print $0 ",supplier"; next }
  { sub(",", ",0.40,"); print $0 ",\"Leaf, Bud & Co\"" }' long.csv > costs.csv
expect_exit 1 "$PROGRAM" plan costs.csv shelf.lbl --shorten words.csv --out shop \
  --omit cost --omit supplier
cmp long.out out
cmp long/1.csv shop/1.csv
grep -e '^sku,' -e '^100590,' costs.csv | cmp - shop/refused.csv

awk 'BEGIN {
  print "L300,9999,9999"
  for (i = 0; i < 100000; i++) printf "R%d J%d,%d T\"a\"\n", i % 4 * 90, i % 97, i % 89
}' > long.lbl
expect_exit 0 "$PROGRAM" compare long.lbl
test "$(grep -c '^  same     line' out)" = 100000
