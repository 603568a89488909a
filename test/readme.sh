#!/bin/sh
# Runs each example in README.md as a new user would, and expects the text that's shown below it.
set -eu
. test/make_importer.sh

awk '
  /^```stet$/ { file = "example" ++count ".code"; next }
  /^```text$/ { file = "example" count ".expected"; next }
  /^```$/ { file = "" }
  file != "" { print > file }
' "$package/README.md"

for code in example*.code; do
  cp "$code" src/main.stet
  stet run src/main.stet > printed.txt
  diff "${code%.code}.expected" printed.txt
done
