#!/bin/sh
# Runs each of the README's examples, and compares what it prints with the text that's shown after it.
set -e

rm -rf tmp/readme
mkdir -p tmp/readme
awk '
  /^```stet/ { number++; file = "tmp/readme/example_" number ".stet"; next }
  /^```text/ { file = "tmp/readme/example_" number ".txt"; next }
  /^```/ { file = "" }
  file { sub("local/gridpoints", "gridpoints"); print > file }
' README.md

for example in tmp/readme/*.stet; do
  stet run "$example" > tmp/readme/printed.txt
  diff "${example%.stet}.txt" tmp/readme/printed.txt
done
