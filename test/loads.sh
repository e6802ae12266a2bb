#!/bin/sh
# Runs the two large loads as they're really built, with vector instructions, which the tests only
# imitate. What they have to print is what the plain grid printed, before it was tuned.
set -eu
folder=$(mktemp -d)
trap 'rm -rf "$folder"' EXIT

stet build bench/flock.stet -o "$folder/flock"
stet build bench/warehouse.stet -o "$folder/warehouse"
{ "$folder/flock"; "$folder/flock" in-turn; "$folder/warehouse"; } > "$folder/printed"

diff - "$folder/printed" <<'END'
frame 1: 965958 sightings, in 30924 cells
frame 20: 2165144 sightings, in 15138 cells
frame 40: 3139934 sightings, in 10770 cells
frame 60: 3495918 sightings, in 9569 cells
frame 80: 3709316 sightings, in 9256 cells
frame 100: 3878346 sightings, in 8679 cells
frame 1: 968835 sightings, in 30920 cells
frame 20: 2235050 sightings, in 14635 cells
frame 40: 3253310 sightings, in 10351 cells
frame 60: 3773703 sightings, in 8626 cells
frame 80: 4324854 sightings, in 7586 cells
frame 100: 4992822 sightings, in 6533 cells
34417808 names listed, with checksum 1806841639, in 4569 cells
END
