#!/bin/sh
# Runs the programs in timing/. A .stet script here would get a development build, which takes more
# than twice as long on long numbers as the optimized one that README.md's promise is about.
set -e
out=$(mktemp -d)
trap 'rm -r "$out"' EXIT
for name in long_sums long_loads; do
  stet build "timing/$name.stet" -o "$out/$name"
  "$out/$name"
done
