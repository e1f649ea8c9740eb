#!/bin/sh
# Starts the built server, opens its first screen in Chromium, and saves a picture in tmp/frames.png.
# It fails on a 500, or if the page is blank, or logs or throws an error.
# It's skipped if Chromium doesn't start. To have it fail instead, as in CI, remove --skip-without-chromium.
cd "$(dirname "$0")/.." || exit

# This takes turns with largest_drill.py. Under that script's load, Chromium can still be writing to
# its profile as that's being deleted, which fails the run.
exec 9<test
if command -v flock >/dev/null; then flock 9; fi

# That still happens now and then, so that one error, and no other, gets the whole check run again.
for _ in 1 2 3 4; do
  output=$(node "$STET_ROOT/web/browser/screenshots.mjs" --skip-without-chromium "$PROGRAM" tmp/frames.png 2>&1)
  status=$?
  printf '%s\n' "$output"
  case $output in
    *"ENOTEMPTY: directory not empty, rmdir"*/browser-*) ;;
    *) break ;;
  esac
done
exit $status
