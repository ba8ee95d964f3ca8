#!/bin/sh
# Runs the checks in speed/, which fail if planning or a show is too slow. A .stet script would
# be built without optimizing, which makes parts of a plan ten times as slow, so this builds them as
# a user would. To run only some, give their names.
set -e
for name in ${*:-pockets figures orders fences slopes crowds}; do
  stet build "speed/$name.stet" -o "tmp/$name"
  "tmp/$name"
done
