#!/bin/sh
# Runs the lab's tests again with other seeds, to find any that only pass by luck.
# From the project's top: slow/other-luck.sh [FIRST_ROUND LAST_ROUND]
set -eu
copy=$(mktemp -d)
trap 'rm -rf "$copy"' EXIT
git ls-files --cached --others --exclude-standard | while read -r file; do
  mkdir -p "$copy/$(dirname "$file")"
  cp "$file" "$copy/$file"
done

samples=site/src/lab/samples.tests
status=0
for round in $(seq "${1:-1}" "${2:-10}"); do
  line="const first_seed = $((round * 1000000))"
  sed "s/^const first_seed = 0$/$line/" "$samples" > "$copy/$samples"
  grep -qx "$line" "$copy/$samples"
  if (cd "$copy" && stet test site/src/lab/*.tests) > "$copy/log" 2>&1; then
    echo "Round $round passed."
  else
    echo "Round $round failed:"
    cat "$copy/log"
    status=1
  fi
done

exit $status
