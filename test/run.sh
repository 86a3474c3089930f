#!/bin/sh
# Tests the output and exit codes of the built program, $PROGRAM. It runs in an empty folder.
. "$(dirname "$0")"/helpers.sh

cat > shelf.lbl <<'END'
L203,580,400
M30,20 T"{name}"
END
expect_exit 0 "$PROGRAM" compare shelf.lbl
expect_text out 'same     line 2: text at 24,16, turned 0'

printf 'name\nTea\nExtra Mature West Country Cheddar Cheese\n' > products.csv
expect_exit 1 "$PROGRAM" check products.csv shelf.lbl
expect_text out 'Cheddar Cheese (line 3) on shelf.lbl: REFUSED'

# A report that's lost mustn't look like an ordinary refusal.
if [ -w /dev/full ]; then
  expect_exit 4 sh -c '"$PROGRAM" check products.csv shelf.lbl > /dev/full'
  expect_text err 'the output is incomplete'
  expect_exit 4 sh -c '"$PROGRAM" --help > /dev/full'
fi

# plan makes a new folder or nothing, and leaves alone whatever has the name.
mkdir empty
ln -s nowhere link
cp products.csv products.before
for taken in empty link products.csv .; do
  expect_exit 2 "$PROGRAM" plan products.csv shelf.lbl --out "$taken"
  expect_text err "$taken: it already exists"
  test ! -s out
done
rmdir empty
test ! -e nowhere
cmp products.csv products.before

expect_exit 4 "$PROGRAM" plan products.csv shelf.lbl --out missing/lists
expect_text err "missing/lists: the lists can't be written"
test ! -s out
test ! -e missing

expect_exit 2 "$PROGRAM" compare missing
expect_text err 'no such file or folder'

expect_exit 0 "$PROGRAM" --help
expect_text out usage
