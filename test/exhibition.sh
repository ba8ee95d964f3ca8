#!/bin/sh
# Checks the exhibition's answers with no limit on the picture's wait, and its gaps with one.
set -e
stet build bench/exhibition.stet -o tmp/exhibition

free=$(tmp/exhibition)
echo "$free"
echo "$free" | grep -qx "4166 deliveries, checksum 900f4bfdc075bdb4"
echo "$free" | grep -qx "16985 ticks in the longest gap between frames"
echo "$free" | grep -qx "77 deliveries, checksum fa8a2c0b47c1eb05"

limited=$(tmp/exhibition small 64)
echo "$limited"
echo "$limited" | grep -q "^1968 deliveries,"
echo "$limited" | grep -qx "147 ticks in the longest gap between frames"
