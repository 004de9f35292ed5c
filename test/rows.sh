#!/bin/sh
# Works the largest strip in both orders with the built program, $PROGRAM, and compares the laces.
set -e

torchon="$(dirname "$0")/../grounds/torchon.lace"

for order in diagonal rows; do
  "$PROGRAM" "$torchon" $order --pairs 99 --length 10000 --order $order > sheet
  sed -n '/^Thread/,$p' sheet > $order/threads

  # Each pin's y and x, in working order.
  sed -nE "s/^<circle cx='([^']*)' cy='([^']*)'.*[0-9]<\/text>/\2 \1/p" $order/pins.svg > $order/places
done

cmp diagonal/preview.svg rows/preview.svg
grep -q 'Wind cm' rows/threads
cmp diagonal/threads rows/threads
test "$(wc -l < rows/places)" -eq 100000
sort -k1,1n -k2,2n diagonal/places | cmp - rows/places
