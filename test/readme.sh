#!/bin/sh
set -e
# Runs the commands in README.md's worked example, and checks that they print what it shows.
project=$(cd "$(dirname "$0")/.." && pwd)
mkdir tmp
ln -s "$PROGRAM" tmp/rangeprof
ln -s "$project/examples" examples

awk '/^```/ { is_inside = $0 == "```console"; next } is_inside' "$project/README.md" > shown
grep -q '^\$ ' shown
sed -n 's/^\$ //p' shown | while read -r command; do
  echo "\$ $command"
  sh -c "$command" < /dev/null 2>&1 || [ $? = 1 ]  # That only means that an output was wrong.
done > printed
diff shown printed
