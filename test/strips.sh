#!/bin/sh
# Runs the built program, $PROGRAM, on each ground that comes with it, on the largest strip, and on
# a large diagram.
set -e

grounds="$(dirname "$0")/../grounds"

# Checks that the pictures in out/ are well-formed, and that they and the sheet agree on the counts.
check_outputs() {
  python3 - <<'END'
import xml.etree.ElementTree as tree

svg = "{http://www.w3.org/2000/svg}"
_, pins, threads, *totals = [part.splitlines()[1:] for part in open("sheet").read().split("\n\n")]
assert len(totals) == open("sheet").read().count(" mm long\n")
assert [int(row.split()[0]) for row in pins] == list(range(1, len(pins) + 1))
assert sorted(int(row.split()[1]) for row in threads) == list(range(1, len(threads) + 1))

numbered = tree.parse("out/pins.svg").find(f".//{svg}g[@fill='#4a5563']")
assert len(numbered.findall(f"{svg}circle")) == len(pins)
assert len(tree.parse("out/preview.svg").findall(f".//{svg}g/{svg}title")) == len(threads)
END
}

for ground in "$grounds"/*.lace; do
  "$PROGRAM" "$ground" out > sheet
  check_outputs
done

"$PROGRAM" "$grounds/torchon.lace" out --pairs 99 --repeats 1000 > sheet
grep -qx '99 pairs, 1,000 repeats, 98,000 stitches, 2,000 turns' sheet
check_outputs

# The same strip by its length, on 123 pages that have each of its pins.
"$PROGRAM" "$grounds/torchon.lace" out --pairs 99 --length 10000 --paper a4 > sheet
grep -qx '10,000 mm long' sheet
check_outputs
test "$(grep -c '<section>' out/pin-pages.html)" = 123
grep '^<circle.*[0-9]</text>' out/pins.svg | sort > pins
test "$(wc -l < pins)" -eq 100000
grep '^<circle.*[0-9]</text>' out/pin-pages.html | sort -u | cmp - pins

# Plaits on the rose mesh tangle as they settle, so this is the diagram at a large size.
sed -E 's/ (CTCT |CTpCT) to / CTCTCTCT to /' "$grounds/rose.lace" > plaits.lace
"$PROGRAM" plaits.lace out --pairs 60 --repeats 60 > sheet
test "$(grep -c ' CTCTCTCTp ' sheet)" = 10680
check_outputs
