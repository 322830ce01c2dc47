#!/bin/sh
# Runs each example in README.md from a program that imports the package, and compares what it prints
# with the text below it.
set -e
. test/setup/importer.sh
awk -v folder="$user" '
  /^```stet$/ { n++; file = folder "/" n ".example"; next }
  /^```text$/ { file = folder "/" n ".output"; next }
  /^```$/ { file = "" }
  file { print > file }
' "$package/README.md"
for example in "$user"/*.example; do
  cp "$example" src/main.stet
  stet run src/main.stet > "$user/printed"
  diff "${example%.example}.output" "$user/printed"
done
