#!/bin/sh
# The package has to write the same bytes and show the same pixels on any number of cores.
set -eu
work=$(mktemp -d)
trap 'rm -rf "$work"' EXIT
stet build tests/helpers/answers.stet -o "$work/answers"

for cores in 1 2 3 4 16; do
  STET_CORES=$cores "$work/answers" > "$work/printed"
  if [ "$(head -n 1 "$work/printed")" != "$cores cores" ]; then
    echo "the run didn't get $cores cores" >&2
    exit 1
  fi

  tail -n +2 "$work/printed" > "$work/on_$cores"
  diff "$work/on_1" "$work/on_$cores"
done
