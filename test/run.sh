#!/bin/sh
# Runs the built program, $PROGRAM, on each ground that comes with it.
set -e

for ground in "$(dirname "$0")"/../grounds/*.lace; do
  "$PROGRAM" "$ground" out > sheet
  grep -q 'stitches' sheet
  test -s out/pins.svg
done
