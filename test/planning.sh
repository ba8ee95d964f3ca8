#!/bin/sh
# Holds planning to its limits of time. A .stet script would be built without optimizing, which makes
# parts of a plan ten times as slow, so this builds the programs as a user would.
set -e
for name in pockets figures; do
  stet build "bench/$name.stet" -o "tmp/$name"
  "tmp/$name"
done
