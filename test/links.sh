#!/bin/sh
# Checks that the built program, $PROGRAM, refuses a link in one line, to which the runtime adds none.
set -e

torchon="$(dirname "$0")/../grounds/torchon.lace"

mkdir linked
echo kept > outside
for target in missing ../outside "$torchon"; do
  ln -sfn "$target" linked/preview.svg
  said=$("$PROGRAM" "$torchon" linked 2>&1 || echo "exit $?")
  test "$said" = "lace: \"linked/preview.svg\": it's a link, and won't be replaced
exit 3"
done
