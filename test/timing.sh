#!/bin/sh
# Runs the timing tests in timing/, one at a time so that they don't slow each other.
set -e
out=$(mktemp -d)
trap 'rm -r "$out"' EXIT

run() {
  name=$1
  shift
  stet build "timing/$name.stet" "$@" -o "$out/$name"
  "$out/$name"
}

# Short loads have to be quick even in a development build. That takes more than twice as long on
# long numbers as the optimized build that README.md's promise is about.
run short_loads --dev
run long_loads
run long_sums
