#!/bin/sh
# Runs the lab's tests again with other seeds, to find any that only pass by luck. With --page it
# runs those that open the page, which take far longer.
# From the project's top: slow/other-luck.sh [--page] [FIRST_ROUND LAST_ROUND]
set -eu
if [ "${1:-}" = --page ]; then
  shift
  tests='site/src/*.tests' seeds=site/src/page/bench.stet seeding='Random.below(1 << 40)'
else
  tests='site/src/lab/*.tests' seeds=site/src/lab/samples.tests seeding='const first_seed = 0'
fi

copy=$(mktemp -d)
trap 'rm -rf "$copy"' EXIT
git ls-files --cached --others --exclude-standard | while read -r file; do
  mkdir -p "$copy/$(dirname "$file")"
  cp "$file" "$copy/$file"
done

status=0
for round in $(seq "${1:-1}" "${2:-10}"); do
  shifted="$seeding + $((round * 1000000))"
  sed "s/$seeding/$shifted/" "$seeds" > "$copy/$seeds"
  grep -qF "$shifted" "$copy/$seeds"
  if (cd "$copy" && stet test $tests) > "$copy/log" 2>&1; then
    echo "Round $round passed."
  else
    echo "Round $round failed:"
    cat "$copy/log"
    status=1
  fi
done

exit $status
