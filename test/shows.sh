#!/bin/sh
# Holds whole shows to their limits of time, in programs that are built as a user would build them.
set -e
for name in orders fences slopes crowds; do
  stet build "bench/$name.stet" -o "tmp/$name"
  "tmp/$name"
done
