#!/bin/sh
# Runs the request search from seeds 64 to 127, which the gate leaves out. `stet test` runs every
# test that git tracks, so this changes the seeds in a copy of the project.
set -eu
cd "$(dirname "$0")/.."
copy=$(mktemp -d)
trap 'rm -rf "$copy"' EXIT
cp -R package.stet saved src "$copy"

seeds='type SearchSeed = request_search.Seed where it'
sed "s/^$seeds < 64\$/$seeds >= 64/" src/main.tests > "$copy/src/main.tests"
if cmp -s src/main.tests "$copy/src/main.tests"; then
  echo "src/main.tests no longer has the line: $seeds < 64" >&2
  exit 1
fi

cd "$copy"
stet test --thorough --only 'no sequence of requests breaks a rule'
