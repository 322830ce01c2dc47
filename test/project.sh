#!/bin/sh
# Runs the benchmark's whole project through a built program. The checksums of its answers are those
# of the table before it was tuned, which had a different design.
set -e
stet build bench/compile.stet -o tmp/compile_check
answers=$(tmp/compile_check 1)
echo "$answers"
echo "$answers" | grep -q 'ordinary files.*(1c0a8fe5121f7224)'
echo "$answers" | grep -q '100,000 names.*(41b71812bac24f25)'
