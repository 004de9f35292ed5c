#!/bin/sh
# Runs the built program, $PROGRAM, on each ground that comes with it, and on the largest strip.
set -e

grounds="$(dirname "$0")/../grounds"

# Checks that the pictures in out/ are well-formed, and that they and the sheet agree on the counts.
check_outputs() {
  python3 - <<'END'
import xml.etree.ElementTree as tree

svg = "{http://www.w3.org/2000/svg}"
_, pins, threads, *totals = [part.splitlines()[1:] for part in open("sheet").read().split("\n\n")]
assert len(totals) == open("sheet").read().count(" mm long\n")
assert [int(row.split()[0]) for row in pins] == list(range(1, len(pins) + 1))
assert sorted(int(row.split()[1]) for row in threads) == list(range(1, len(threads) + 1))

numbered = tree.parse("out/pins.svg").find(f".//{svg}g[@fill='#4a5563']")
assert len(numbered.findall(f"{svg}circle")) == len(pins)
assert len(tree.parse("out/preview.svg").findall(f".//{svg}g/{svg}title")) == len(threads)
END
}

for ground in "$grounds"/*.lace; do
  "$PROGRAM" "$ground" out > sheet
  check_outputs
done

"$PROGRAM" "$grounds/torchon.lace" out --pairs 99 --repeats 1000 > sheet
grep -qx '99 pairs, 1,000 repeats, 98,000 stitches, 2,000 turns' sheet
check_outputs

# The same strip by its length, on 123 pages that have each of its pins.
"$PROGRAM" "$grounds/torchon.lace" out --pairs 99 --length 10000 --paper a4 > sheet
grep -qx '10,000 mm long' sheet
check_outputs
test "$(grep -c '<section>' out/pin-pages.html)" = 123
grep '^<circle.*[0-9]</text>' out/pins.svg | sort > pins
test "$(wc -l < pins)" -eq 100000
grep '^<circle.*[0-9]</text>' out/pin-pages.html | sort -u | cmp - pins

# Plaits on the rose mesh tangle as they settle, so this is the diagram at a large size.
sed -E 's/ (CTCT |CTpCT) to / CTCTCTCT to /' "$grounds/rose.lace" > plaits.lace
"$PROGRAM" plaits.lace out --pairs 60 --repeats 60 > sheet
test "$(grep -c ' CTCTCTCTp ' sheet)" = 10680
check_outputs

# Refusing the largest size takes under a second of the processor's time.
python3 - "$PROGRAM" "$grounds"/*.lace <<'END'
import os, resource, subprocess, sys

for ground in sys.argv[2:]:
    run = subprocess.run(
        [sys.argv[1], ground, "huge", "--pairs", "1000000", "--repeats", "1000000"],
        capture_output=True,
        preexec_fn=lambda: resource.setrlimit(resource.RLIMIT_CPU, (1, 1)),
    )
    assert run.returncode == 1 and run.stderr.endswith(b"the most is 100,000\n")
    assert not run.stdout and not os.path.exists("huge")
END

# Refusing the most pins for plaits of 100,000 moves takes under three seconds and 1 GB.
python3 - "$PROGRAM" "$grounds/torchon.lace" <<'END'
import os, pathlib, resource, subprocess, sys

pathlib.Path("plaits.lace").write_text(open(sys.argv[2]).read().replace("CTpCT", "CT" * 50_000))
run = subprocess.run(
    [sys.argv[1], "plaits.lace", "huge", "--pairs", "99", "--repeats", "1000"],
    capture_output=True,
    preexec_fn=lambda: resource.setrlimit(resource.RLIMIT_CPU, (3, 3)),
)
assert run.returncode == 1 and b" 9,800,004,000 moves" in run.stderr
assert not run.stdout and not os.path.exists("huge")
assert resource.getrusage(resource.RUSAGE_CHILDREN).ru_maxrss < 1_000_000  # In kilobytes.
END

# The runtime adds no line of its own to the refusal of a link.
mkdir linked
for target in missing ../sheet "$grounds/torchon.lace"; do
  ln -sfn "$target" linked/preview.svg
  said=$("$PROGRAM" "$grounds/torchon.lace" linked 2>&1 || echo "exit $?")
  test "$said" = "lace: \"linked/preview.svg\": it's a link, and won't be replaced
exit 3"
done
