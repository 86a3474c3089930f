#!/bin/sh
# Runs README.md's examples on the built program, $PROGRAM, and checks that they print what's shown.
. "$(dirname "$0")"/helpers.sh
project="$(dirname "$0")"/..
cp -R "$project"/samples .
mkdir tmp
ln -s "$PROGRAM" tmp/main

awk '/^```/ { is_example = $0 == "```console"; next } is_example' "$project"/README.md > shown
expect_text shown '$ tmp/main check '

# Most of the examples refuse a label, and so exit with 1.
sed -n 's/^\$ //p' shown | while read -r command; do
  echo "\$ $command"
  sh -c "$command" 2>&1 || test $? = 1 || echo "and it stopped early"
done > printed
diff shown printed
